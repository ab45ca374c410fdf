// Tells where the numbers that were read are only part of what the notice gives, as one end of a
// range is.
part of ratio_wording

fn Wording.partial_mention(self, start: Int, end: Int, topic: Topic) -> RatioMention {
  spelling = spell(@tokens[start..end])
  RatioMention { ratio: :partial, form: :new_for_old, spelling, topic }
}

// Whether another count or a limit goes with `tokens[start..end]`.
fn Wording.is_partial(self, start: Int, end: Int) -> Bool {
  @follows_limit(start)
    or @follows_other_count(start)
    or @precedes_other_count(start, end)
    or @is_scaled(start, end)
}

// "50% of one share", "50% of 1%" or "1-for-5m"
fn Wording.is_scaled(self, start: Int, end: Int) -> Bool {
  follows_percent = @has(start - 2, ["%", "percent", "cent"]) and @has(start - 1, ["of"])
  precedes_percent =
    @has(end, ["of"]) and @number_at(end + 1) is some(next) and @percent_end(next) is not none
  (follows_percent and @number_at(start) is not none)
    or precedes_percent
    or (@has(end, ["m"]) and @is_suffix(end))
}

fn Wording.follows_limit(self, start: Int) -> Bool {
  @has(start - 1, ["least", "than"]) or (@has(start - 2, ["up"]) and @has(start - 1, ["to"]))
}

// Returns the number that ends at `end`, unless it's money.
fn Wording.count_before(self, end: Int) -> Number? {
  number = try @numbers.get(@numbers.partition_point(each => each.end < end))
  if number.end == end and not @is_money(number) { number } else { none }
}

// Whether `tokens[at]` makes a range, a choice or a fraction of the numbers on its two sides.
fn Wording.joins_counts(self, at: Int, first_start: Int) -> Bool {
  @has(at, ["to", "or", "/"])
    or (@has(at, ["-"]) and is_joined_at(@tokens, at) and is_joined_at(@tokens, at + 1))
    or (@has(at, ["and"]) and @has(first_start - 1, ["between"]))
}

fn Wording.follows_other_count(self, start: Int) -> Bool {
  if @number_at(start) is none { return false }
  link_at = start - 1
  other =
    @count_before(if @has(link_at - 1, ["%"]) { link_at - 1 } else { link_at }) else return false
  @joins_counts(link_at, other.start)
}

fn Wording.precedes_other_count(self, start: Int, end: Int) -> Bool {
  ends_with_count = @count_before(end) is not none or @has(end - 1, ["%"])
  begins_pair = @has(end, ["-"]) and @has(end + 1, ["for"])  // "2 to 5-for-1"
  ends_with_count
    and (begins_pair or (@joins_counts(end, start) and @count_at(end + 1) is not none))
}

const adding_words: [Str] = ["and", "or", "plus"]

// "0.5 shares of Bolt and 0.25 shares of Cole", where the count at `at` is either one, or the
// number in a name
fn Wording.is_one_of_several(self, at: Int, shares: Shares) -> Bool {
  follows_shares = @has(at - 1, adding_words) and @shares_before(at - 1) is not none
  follows_shares or @may_be_in_name(at) or @precedes_more_shares(shares.end)
}

// None of these comes between a count and the name of its shares.
const clause_words: [Str] = [
  "is", "are", "will", "be", "for", "to", "at", "into", "each", "every", "per", "day", "days",
  "holder", "holders", "shareholders", "receive", "receives", "get", "gets", "issue", "issues",
  "distribute", "distributes", "offer", "offers", "give", "gives", "ratio", "basis", "rate",
  "being", "representing", "means", "which", "that", "approved", "declared", "announced",
]

// Whether the number at `at` may be in the name of shares that an earlier one counts, as in "2 new
// Phillips 66 shares".
fn Wording.may_be_in_name(self, at: Int) -> Bool {
  for end in reverse max(at - 10, 0)..at {
    is_only_word = end == at - 1 and @count_before(end) is not none
    is_break = (@has(end, clause_words) and not is_only_word)
      or @has(end, adding_words)
      or @has(end, [":", ";", "|", "=", "%"])
      or @meaning_at(end) is some(:event(_) | :share_dividend)
      or starts_sentence(@tokens, end + 1)
    if is_break { return false }

    other = @count_before(end) else continue
    ends_word = is_joined_at(@tokens, other.start) and not @has(other.start - 1, ["(", "[", "\""])
    is_count = not is_large(other.value) and not ends_word and not @is_label(other)
    return is_count and @is_start_of_name(end, at)
  }

  false
}

// Whether `tokens[start..end]` may begin a name that goes on at `end`. Only one that's plainly of
// shares can take two lines, or a comma.
fn Wording.is_start_of_name(self, start: Int, end: Int) -> Bool {
  is_plain = @has(start, share_nouns) or @has(start, ["new", "newly", "ordinary", "common"])
  is_broken = @tokens[start..end + 1].any(token => token.starts_line() or token.text == ",")
  is_open = @tokens[end - 1].kind is :word or @has(end - 1, ["-"])
  @tokens[start].kind is :word
    and is_open
    and not @has(end - 1, share_nouns)
    and (is_plain or not is_broken)
}

fn Wording.precedes_more_shares(self, start: Int) -> Bool {
  name = @words_after(start).first_items(8)
  offset = name.find_where(word => word.is_one_of(adding_words) or word.is_one_of(["for", "per"]))
    else return false
  number = @count_at(start + offset + 1) else return false
  name[offset].is_one_of(adding_words) and @shares(number.value, number.end) is not none
}

// "3 Bolt : 2 Acme" or "3 new shares per 2 old"
fn Wording.has_second_count(self, first: Number) -> Bool {
  for offset, token in @words_after(first.end) {
    if token.starts_line() or token.is_one_of([",", ";", "|"]) { return false }
    is_link = token.is_one_of([":", "=", "/", "to", "per"])
    if is_link and @count_at(first.end + offset + 1) is not none { return true }
  }

  false
}
