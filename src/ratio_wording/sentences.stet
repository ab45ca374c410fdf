// Ratios that are spelled out in a sentence, as in "one share for every four held".
part of ratio_wording

// A ratio that's spelled out around the "every" or "each" at `every_at`.
fn Wording.around_every(self, every_at: Int) -> RatioMention? {
  held = try @held_shares(every_at)
  if @has(every_at - 1, ["for"]) and @shares_before(every_at - 1) is some((start, new)) {
    return @exchange(new, held, start, start, held.end)
  }

  (new_at, new) = try @shares_received(held.end)
  @exchange(new, held, every_at, new_at, new.end)
}

// "3 new shares for 10 existing shares". Without the "new", either side could be the one that's
// held.
fn Wording.around_for(self, for_at: Int) -> RatioMention? {
  number = try @number_at(for_at + 1)
  second = try @shares(number.value, number.end)
  (start, first) = try @shares_before(for_at)
  if first.is_new == second.is_new { return none }
  @exchange(first, second, start, start, second.end)
}

// "1.25 shares of Globex per Acme share" or "50 shares per thousand held", but not "1 share at 200
// pence per share"
fn Wording.around_per(self, per_at: Int) -> RatioMention? {
  held = try @held_shares(per_at)
  (start, new) = try @shares_before(per_at)
  is_price = @tokens[new.end..per_at].any(
    token => token.kind is not :word or token.is_one_of(["at", "and", "with"])
  )
  if is_price or @has(per_at - 1, count_ending_words) { return none }
  @exchange(new, held, start, start, held.end)
}

// The ratio covers `tokens[start..end]`, and the count of `new` begins at `new_at`.
fn Wording.exchange(
  self,
  new: Shares,
  held: Shares,
  start: Int,
  new_at: Int,
  end: Int,
) -> RatioMention {
  topic = @topic_of_exchange(new, held, start, new_at, end)
  if new.is_name or held.is_name or @is_one_of_several(new_at, new) {
    return @partial_mention(start, end, topic)
  }

  // "10 old shares for every 1 new share" names them the other way around.
  if held.is_new and not new.is_new {
    return @mention(held.count, new.count, :new_for_old, start, end, topic)
  }

  is_additional = new.is_additional
    or @has(new_at - 1, ["additional", "extra", "further"])
    or @is_dividend_of(new_at)
    or @is_in_addition(end)
  form: Form = if is_additional { :additional } else { :new_for_old }
  @mention(new.count, held.count, form, start, end, topic)
}

// Whether the count at `at` follows "a dividend of".
fn Wording.is_dividend_of(self, at: Int) -> Bool {
  intro = @introduction(at)
  (@has(intro, ["dividend", "distribution"]) and @has(at - 1, ["of"]))
    or (@meaning_at(intro) == :share_dividend and @has(at - 1, ["of", ":"]))
}

// "in addition to those held", but not "in addition to cash"
fn Wording.is_in_addition(self, start: Int) -> Bool {
  at = @skip(@skip(start, ["held"]), [","])
  @has(at + 1, ["addition"]) and @has(at + 3, ["those", "their", "your", "existing"])
}

// "each share", "every ten shares" or "every 5 held"
fn Wording.held_shares(self, every_at: Int) -> Shares? {
  number = @number_at(every_at + 1) else return @shares(whole(1), every_at + 1)
  if @has(number.end, ["held", "owned"]) or @words_after(number.end).is_empty() {
    return Shares { count: number.value, end: number.end }
  }

  // "Each Thousand Oaks share" is one share.
  shares = try @shares(number.value, number.end)
  is_one_share = @has(shares.end - 1, ["share"]) and not @has(every_at, ["every"])
  is_in_name = is_one_share and number.value != whole(1) and shares.end > number.end + 1
  Shares { ..shares, is_name: shares.is_name or is_in_name }
}

// "0.5 shares and $10 in cash for", and where that begins
fn Wording.shares_before(self, for_at: Int) -> (Int, Shares)? {
  var has_price = false
  for at in reverse max(for_at - reach, 0)..for_at {
    // What comes before "will receive $10 for each share" isn't what's received.
    starts_clause = @has(at, [
      "receive", "receives", "get", "pay", "paid", "payable", "every", "each",
    ]) and not @has(at - 1, ["fully", "p"])
    if starts_clause or starts_sentence(@tokens, at + 1) { return none }

    number = @number_at(at) else continue
    if @is_money(number) {
      has_price = true
    } else if @shares(number.value, number.end) is some(shares) {
      is_label = @is_label(number) and not @may_be_in_name(at)
      return if is_label or (has_price and @is_total(number, shares)) { none } else { (at, shares) }
    }
  }

  none
}

// Whether shares are a holding or a company's total, so that a price after them is all that's
// given.
fn Wording.is_total(self, number: Number, shares: Shares) -> Bool {
  is_large(number.value)
    or @has(number.end - 1, ["million", "billion"])
    or @has(shares.end, ["outstanding"])
    or @has(@introduction(number.start), ["holder", "holders", "hold", "own"])
}

// "will be combined into one share", or "holders will receive $10 and 0.5 shares", and where the
// count begins
fn Wording.shares_received(self, start: Int) -> (Int, Shares)? {
  var has_verb = false
  for offset, token in @words_after(start) {
    at = start + offset
    if token.is_one_of(["into", "receive", "receives", "become", "becomes", "exchanged"]) {
      has_verb = true
    } else if has_verb and @number_at(at) is some(number) and not @is_money(number) {
      if @is_label(number) { return none }
      if @has(at - 1, ["into"]) and @words_after(number.end).is_empty() {
        return (at, Shares { count: number.value, end: number.end })
      }

      return (at, try @shares(number.value, number.end))
    }
  }

  none
}
