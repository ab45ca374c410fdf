// The words that make a date a correction. They're read in two ways, which give different answers.
//
// `may_correct` is for a date with no label, in a later sentence than a role's label. roles.stet
// makes it a second date for that role, even if the row has it for another. The label is already
// some evidence, so loose words will do, such as "the later date is" or "amended on".
//
// `plainly_corrects` is for a date anywhere, even in a subject or in boilerplate, where the words
// are the only evidence. So it takes "the new date is" or "amended to". It also knows a few
// wordings that `may_correct` doesn't, such as "we meant" and "March 8, not March 5".
//
// A new wording belongs in `plainly_corrects`, which is enough to keep the old date from its row.
part of corrections

// What a notice does to a date that it gave before
const rescheduling_verbs: [Str] = [
  "changed", "moved", "revised", "amended", "corrected", "rescheduled", "deferred", "delayed",
]

// Whether a date between these words may correct the last role that was named. A "date" that isn't
// a label is part of a phrase such as "new date".
pub fn may_correct(before: [Token], after: [Token]) -> Bool {
  near = before.last_items(5)
  clause = near[near.find_last_where(token => token.kind is :stop) else 0..]
  last = clause.size - if has_at(clause, clause.size - 1, ["the", "on"]) { 2 } else { 1 }
  near.last_items(4).any(token => token.is_one_of(rescheduling_verbs))
    or clause.any(token => token.is_one_of(["date", "dt"]))
    or has_at(clause, last, ["now", "read"])
    or (has_at(clause, last - 1, ["should"]) and has_at(clause, last, ["be"]))
    or has_at(after, 0, ["instead"])
    or is_only_it_is(before, after)
}

const new_words: [Str] = ["new", "revised", "amended", "corrected", "correct", "updated"]

// "should be", "is now", "has been changed to", "the new date is" or "instead"
fn Place.plainly_corrects(self) -> Bool {
  lead = @lead()
  near = @before(lead + 1, 6)
  is_renewed = near.find_last_where(word => word.text is "date" | "dt") is some(at)
    and has_at(near, at - 1, new_words)
  is_meant =
    @has(lead, ["be", "been", "said"]) and near.last_items(4).any(word => word.text == "should")
  is_renewed
    or is_meant
    or @has(lead, ["now", "read", "meant"])
    or @follows_rescheduling_verb(lead)
    or @replaces_next()
    or is_only_it_is(@tokens[..@start], @tokens[@end..])
}

// "changed to" or "moved from March 5 to", but not "moved to Ohio on" or "last revised:"
fn Place.follows_rescheduling_verb(self, lead: Int) -> Bool {
  if @has(lead, [":", "-"]) {
    return @has(lead - 1, rescheduling_verbs) and not @has(lead - 2, ["last"])
  }

  is_after_old_date = @last_end == lead and @before(lead, 8).any(word => word.text == "from")
  @has(lead, ["to", "for", "until"])
    and @before(lead, if is_after_old_date { 12 } else { 3 })
      .any(word => word.is_one_of(rescheduling_verbs))
}

// "March 8 instead" or "March 8, not March 5"
fn Place.replaces_next(self) -> Bool {
  next = if @has(@end, [","]) { @end + 1 } else { @end }
  @has(next, ["instead"])
    or (@has(next, ["not"]) and dates.find_all(@tokens[next + 1..].first_items(4), none).size > 0)
}

// Whether the date between these words is in a sentence that's only "It is" and the date.
fn is_only_it_is(before: [Token], after: [Token]) -> Bool {
  ends_sentence = after.is_empty() or after[0].starts_line() or after[0].is_one_of([".", "!"])
  if not ends_sentence { return false }

  var end = before.size
  while before.size - end < 3
      and (has_at(before, end - 1, ["the", ","]) or has_at(before, end - 1, weekdays)) {
    end -= 1
  }

  it_at = if has_at(before, end - 2, ["'"]) { end - 3 } else { end - 2 }
  has_at(before, it_at, ["it"])
    and has_at(before, end - 1, ["is", "s"])
    and (before[it_at].starts_line() or has_at(before, it_at - 1, [".", "!", "?", "\""]))
}
