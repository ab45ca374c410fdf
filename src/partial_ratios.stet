// Tells where the numbers that were read are only part of what the notice gives, as one end of a
// range is.
part of ratio_wording

fn Wording.partial_mention(self, start: Int, end: Int, topic: Topic) -> RatioMention {
  spelling = spell(@tokens[start..end])
  RatioMention { ratio: none, form: :new_for_old, spelling, topic, is_partial: true }
}

// Whether another count or a limit goes with `tokens[start..end]`.
fn Wording.is_partial(self, start: Int, end: Int) -> Bool {
  @follows_limit(start) or @follows_other_count(start) or @precedes_other_count(start, end)
}

fn Wording.follows_limit(self, start: Int) -> Bool {
  @has(start - 1, ["least", "than"]) or (@has(start - 2, ["up"]) and @has(start - 1, ["to"]))
}

// Returns the number that ends at `end`, unless it's money.
fn Wording.count_before(self, end: Int) -> Number? {
  number = try @numbers.get(@numbers.partition_point(each => each.end < end))
  if number.end == end and not @is_money(number) { number } else { none }
}

// Whether `tokens[at]` makes a range, a choice or a fraction of the numbers on its two sides.
fn Wording.joins_counts(self, at: Int, first_start: Int) -> Bool {
  @has(at, ["to", "or", "/"])
    or (@has(at, ["-"]) and is_joined_at(@tokens, at) and is_joined_at(@tokens, at + 1))
    or (@has(at, ["and"]) and @has(first_start - 1, ["between"]))
}

fn Wording.follows_other_count(self, start: Int) -> Bool {
  if @number_at(start) is none { return false }
  link_at = start - 1
  other =
    @count_before(if @has(link_at - 1, ["%"]) { link_at - 1 } else { link_at }) else return false
  @joins_counts(link_at, other.start)
}

fn Wording.precedes_other_count(self, start: Int, end: Int) -> Bool {
  ends_with_count = @count_before(end) is not none or @has(end - 1, ["%"])
  begins_pair = @has(end, ["-"]) and @has(end + 1, ["for"])  // "2 to 5-for-1"
  ends_with_count
    and (begins_pair or (@joins_counts(end, start) and @count_at(end + 1) is not none))
}

const adding_words: [Str] = ["and", "or", "plus"]

// "0.5 shares of Bolt and 0.25 shares of Cole", where the count at `at` is either one, or the name
// in "2 Century 21 shares"
fn Wording.is_one_of_several(self, at: Int, shares: Shares) -> Bool {
  follows_shares = @has(at - 1, adding_words) and @shares_before(at - 1) is not none
  is_in_name = @count_before(at - 1) is some(other)
    and not is_large(other.value)
    and not is_joined_at(@tokens, other.start)
    and @tokens[at - 1].kind is :word
    and not @tokens[at - 1].starts_line()
    and not @tokens[at].starts_line()
    and not @has(at - 1, adding_words)
  follows_shares or is_in_name or @precedes_more_shares(shares.end)
}

fn Wording.precedes_more_shares(self, start: Int) -> Bool {
  name = @words_after(start).first_items(8)
  offset = name.find_where(word => word.is_one_of(adding_words) or word.is_one_of(["for", "per"]))
    else return false
  number = @count_at(start + offset + 1) else return false
  name[offset].is_one_of(adding_words) and @shares(number.value, number.end) is not none
}

// "3 Bolt : 2 Acme" or "3 new shares per 2 old"
fn Wording.has_second_count(self, first: Number) -> Bool {
  for offset, token in @words_after(first.end) {
    if token.starts_line() or token.is_one_of([",", ";", "|"]) { return false }
    is_link = token.is_one_of([":", "=", "/", "to", "per"])
    if is_link and @count_at(first.end + offset + 1) is not none { return true }
  }

  false
}
