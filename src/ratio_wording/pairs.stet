// Ratios that are written as two numbers with a link between them.
part of ratio_wording

// "3-for-2", "3 for 2", "1 new for 10 old", "10 old for 1 new", "3:2" or "3-to-2"
fn Wording.pair(self, first: Number) -> RatioMention? {
  link_at = @skip(@skip(first.end, ["new", "old"]), ["-"])
  if not @has(link_at, ["for", "to", ":"]) { return none }
  second = try @number_at(@skip(link_at + 1, ["-"]))
  if not @is_ratio(first, link_at, second) { return none }

  if @may_be_year(first, second) {
    spelling = spell(@tokens[first.start..second.end])
    return RatioMention { ratio: :may_be_year, form: :new_for_old, spelling }
  }

  topic = @topic_of_pair(first, link_at, second)
  if @has(first.end, ["old"]) or (@is_new(second.end) and not @is_new(first.end)) {
    return @mention(second.value, first.value, :new_for_old, first.start, second.end, topic)
  }

  form: Form = if @has(link_at, ["for"]) { :new_for_old } else { :bare }
  @mention(first.value, second.value, form, first.start, second.end, topic)
}

// "Dividend 2 for 2027" is the second one of that year.
fn Wording.may_be_year(self, first: Number, second: Number) -> Bool {
  @has(first.end, ["for"])
    and second.start == first.end + 1
    and second.end == second.start + 1
    and @tokens[second.start].text.to_int() is some(2001..=2099)
}

// Two numbers can also be a time, a range or "No. 4 for 2027", so most need a word that says
// they're a ratio.
fn Wording.is_ratio(self, first: Number, link_at: Int, second: Number) -> Bool {
  intro = @introduction(first.start)
  next = @skip(second.end, [")"])
  is_called_ratio = @has(intro, ["ratio", "basis", "terms"]) or @has(next, ["ratio", "basis"])
  is_beside_event =
    @is_share_event(intro) or @is_share_event(next) or @is_beside_share_issue(first, second)
  match @tokens[link_at].text {
    "for" => is_called_ratio
      or is_beside_event
      or @has(link_at - 1, ["-", "new", "old"])
      or @has(link_at + 1, ["-"])
      or @is_share_event(next + 1)  // "2 for 7 fully underwritten rights issue"
    "to" => is_called_ratio or (@is_share_event(next) and not @is_money(second))
    else => (is_called_ratio or is_beside_event)
      and is_joined_at(@tokens, link_at) == is_joined_at(@tokens, second.start)  // not a caption
      and not @is_time(first, second)
  }
}
