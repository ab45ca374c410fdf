// Ratios that are written as one number.
part of ratio_wording

// "a 5% stock dividend" or "a stock dividend of 5 percent"
fn Wording.percentage(self, number: Number) -> RatioMention? {
  end = try @percent_end(number)
  is_share_dividend = @meaning_at(end) == :share_dividend
    or @meaning_at(@introduction(number.start)) == :share_dividend
  is_other_rate = @words_after(end)
    .first_items(3)
    .any(word => word.is_one_of(["withholding", "increase"]) and not word.starts_line())
  if not is_share_dividend or is_other_rate or @is_rate_of_cash(number, end) { return none }
  @mention(number.value, whole(100), :additional, number.start, end, :shares_paid)
}

// "an exchange ratio of 0.75"
fn Wording.single(self, number: Number) -> RatioMention? {
  intro = @introduction(number.start)
  if not (@has(intro, ["ratio"]) and @has(intro - 1, ["exchange", "conversion", "distribution"])) {
    return none
  }

  // In "one share for every four", the first number isn't the whole ratio.
  has_more = @has(number.end, [":", "-", "to"])
    or @percent_end(number) is not none
    or @words_after(number.end).any(token => token.is_one_of(["for"]))
  if has_more { return none }
  if @has_second_count(number) { return @partial_mention(number.start, number.end, :unstated) }
  @mention(number.value, whole(1), :new_for_old, number.start, number.end)
}
