// Finds the ratios that a text states.
part ratio_wording/clock_times
part ratio_wording/factors
part ratio_wording/lone_numbers
part ratio_wording/old_and_new
part ratio_wording/pairs
part ratio_wording/partial
part ratio_wording/topics

import ./catalog { Meaning }
import ./money { currencies, money_units }
import ./numbers { Fraction, Number, is_numeral }
import ./phrases { Found, covering }
import ./ratio { Ratio }
import ./time_of_day { is_clock_part }
import ./tokens { Token, has_at, is_joined_at, spell, starts_sentence }

pub type Form =
  | new_for_old  // "3-for-2"
  | additional   // "one additional share for every two"
  | bare         // "3:2", which doesn't say which part is which

// A ratio's numbers as they're written, or why they can't be used.
pub type WrittenRatio =
  | exact(Ratio)
  | unreadable   // A part is zero, or can't be read.
  | partial      // one end of a range, or a number in a name
  | may_be_year  // "2 for 2027"

pub data RatioMention { ratio: WrittenRatio, form: Form, spelling: Text, topic: Topic = :unstated }

pub fn mentions(tokens: [Token], phrases: [Found], numbers: [Number]) -> List<RatioMention> {
  text = Wording { tokens, phrases, numbers }
  var found = List<RatioMention>()
  for number in numbers {
    if text.is_money(number) { continue }
    mention = text.with_legend(number)
      else text.pair(number)
      else text.percentage(number)
      else text.conversion(number)
      else text.single(number)
      else continue
    found.push(mention)
  }

  for at, token in tokens {
    spelled_out = match token.text {
      "every" | "each" => text.around_every(at)
      "for" => text.around_for(at)
      "per" => text.around_per(at)
      else => none
    }

    if spelled_out is some(mention) { found.push(mention) }
  }

  found + text.captioned()
}

// Returns `new` for every `held` in whole shares, or none if that can't be done.
fn quotient(new: Fraction, held: Fraction) -> Ratio? {
  claim if result is some(ratio) {
    ratio.new_shares * (new.denominator * held.numerator)
      == ratio.old_shares * (new.numerator * held.denominator)
  }

  Ratio.of(
    try new.numerator.checked_mul(held.denominator),
    try new.denominator.checked_mul(held.numerator),
  )
}

fn whole(value: Int) -> Fraction { Fraction { numerator: value, denominator: 1 } }

type Wording { tokens: [Token], phrases: [Found], numbers: [Number] }

fn Wording.mention(
  self,
  new: Fraction?,
  held: Fraction?,
  form: Form,
  start: Int,
  end: Int,
  topic: Topic = :unstated,
) -> RatioMention {
  if @is_partial(start, end) { return @partial_mention(start, end, topic) }

  ratio: WrittenRatio = if new is some(above)
      and held is some(below)
      and quotient(above, below) is some(reduced) {
    :exact(reduced)
  } else {
    :unreadable
  }

  RatioMention { ratio, form, spelling: spell(@tokens[start..end]), topic }
}

fn Wording.has(self, at: Int, texts: [Str]) -> Bool { has_at(@tokens, at, texts) }

fn Wording.skip(self, at: Int, texts: [Str]) -> Int {
  if @has(at, texts) { at + 1 } else { at }
}

fn Wording.number_at(self, at: Int) -> Number? {
  number = try @numbers.get(@numbers.partition_point(each => each.start < at))
  if number.start == at { number } else { none }
}

fn Wording.meaning_at(self, at: Int) -> Meaning? { covering(@phrases, at)?.meaning }

// A cash dividend has no ratio, so the numbers beside it are something else.
fn Wording.is_share_event(self, at: Int) -> Bool {
  match @meaning_at(at) {
    some(:event(event)) => event is not :dividend
    some(:share_dividend) => true
    else => false
  }
}

fn Wording.is_money(self, number: Number) -> Bool {
  is_rupees = @has(number.start - 2, ["rs"]) and @has(number.start - 1, ["."])

  // In "1 for 4 EUR 5 shares", the currency goes with the number after it.
  has_currency_after = @has(number.end, currencies)
    and not @tokens[number.end].starts_line()
    and @number_at(@skip(number.end + 1, ["."])) is none
  @has(number.start - 1, currencies)
    or is_rupees
    or @has(number.end, money_units)
    or has_currency_after
}

const openers: [Str] = [":", "(", "|", "-", "=", "of", "is", "at", "will", "be", "a"]

// Returns the position of the word that introduces the number at `start`, as "ratio" does in
// "a ratio of 3".
fn Wording.introduction(self, start: Int) -> Int {
  var at = start - 1
  while @has(at, openers) { at -= 1 }
  at
}

// Whether the word at `at` is the "new" of "new shares", and not that of a name such as New Gold.
fn Wording.is_new(self, at: Int) -> Bool {
  next = @words_after(min(at + 1, @tokens.size)).first()
  is_name = next is some(word)
    and word.kind is :word
    and not word.starts_line()
    and not word.is_one_of(share_nouns)
    and not word.is_one_of(["common", "ordinary"])
  @has(at, ["new"]) and not is_name and not @begins_caption(at)
}

// Whether a line such as "New shares: 10" begins at `at`.
fn Wording.begins_caption(self, at: Int) -> Bool {
  @tokens[at].starts_line() and @tokens[at + 1..].first_items(3).any(token => token.text == ":")
}

// Returns where the "%" or "per cent" after a number ends.
fn Wording.percent_end(self, number: Number) -> Int? {
  if @has(number.end, ["%", "percent", "pct"]) { return number.end + 1 }
  cent_at = @skip(number.end + 1, ["-"])
  if @has(number.end, ["per"]) and @has(cent_at, ["cent"]) { cent_at + 1 } else { none }
}

// The parts of a ratio are never further apart than this many tokens.
const reach = 30

// Returns the rest of the sentence from `start`, as far as it's within reach.
fn Wording.words_after(self, start: Int) -> [Token] {
  near = @tokens[start..].first_items(reach)
  near[..near.find_where(token => token.kind is :stop or token.gap is :paragraph) else near.size]
}

const share_nouns: [Str] = ["share", "shares", "unit", "units", "ads", "adss", "adr", "adrs"]

// If one of these comes first, a number doesn't count the shares that are named later.
const count_ending_words: [Str] = [
  "right", "rights", "warrant", "warrants", "holder", "holders", "vote", "votes", "day", "days",
  "cash", "per", "for", "each", "every", "%",
]

const additional_words: [Str] = ["additional", "extra", "further", "bonus", "more"]

// A count of shares, such as "three additional common shares", that ends at `end`.
type Shares {
  count: Fraction?,
  end: Int,
  is_additional: Bool = false,
  is_new: Bool = false,
  is_receipt: Bool = false,
  is_name: Bool = false,  // The count has letters joined to it, as in "3M shares".
}

// Reads the name of the shares that a number before `start` counts.
fn Wording.shares(self, count: Fraction?, start: Int) -> Shares? {
  var is_additional = false
  for offset, token in @words_after(start).first_items(10) {
    at = start + offset
    if token.is_one_of(share_nouns) {
      is_receipt = @tokens[start..at + 1].any(word => word.is_one_of(receipts))
      is_new = @is_new(start)
      is_name = at > start and @is_suffix(start)
      has_half = @has(at + 1, ["and"]) and @has(at + 2, ["a"]) and @has(at + 3, ["half"])
      return Shares {
        count: if has_half { none } else { count },
        end: at + 1,
        is_additional,
        is_new,
        is_receipt,
        is_name,
      }
    }

    is_rights_share = token.text == "rights" and @has(at + 1, share_nouns)
    if (token.is_one_of(count_ending_words) and not is_rights_share) or @number_at(at) is not none {
      return none
    }

    if token.is_one_of(additional_words) { is_additional = true }
  }

  none
}

// Whether `tokens[at]` is letters that are joined to digits.
fn Wording.is_suffix(self, at: Int) -> Bool {
  @tokens[at].kind is :word and is_joined_at(@tokens, at) and @tokens[at - 1].kind is :digits
}

// A ratio that's spelled out around the "every" or "each" at `every_at`.
fn Wording.around_every(self, every_at: Int) -> RatioMention? {
  held = try @held_shares(every_at)
  if @has(every_at - 1, ["for"]) and @shares_before(every_at - 1) is some((start, new)) {
    return @exchange(new, held, start, start, held.end)
  }

  (new_at, new) = try @shares_received(held.end)
  @exchange(new, held, every_at, new_at, new.end)
}

// "3 new shares for 10 existing shares". Without the "new", either side could be the one that's
// held.
fn Wording.around_for(self, for_at: Int) -> RatioMention? {
  number = try @number_at(for_at + 1)
  second = try @shares(number.value, number.end)
  (start, first) = try @shares_before(for_at)
  if first.is_new == second.is_new { return none }
  @exchange(first, second, start, start, second.end)
}

// "1.25 shares of Globex per Acme share" or "50 shares per thousand held", but not "1 share at 200
// pence per share"
fn Wording.around_per(self, per_at: Int) -> RatioMention? {
  held = try @held_shares(per_at)
  (start, new) = try @shares_before(per_at)
  is_price = @tokens[new.end..per_at].any(
    token => token.kind is not :word or token.is_one_of(["at", "and", "with"])
  )
  if is_price or @has(per_at - 1, count_ending_words) { return none }
  @exchange(new, held, start, start, held.end)
}

// The ratio covers `tokens[start..end]`, and the count of `new` begins at `new_at`.
fn Wording.exchange(
  self,
  new: Shares,
  held: Shares,
  start: Int,
  new_at: Int,
  end: Int,
) -> RatioMention {
  topic = @topic_of_exchange(new, held, start, new_at, end)
  if new.is_name or held.is_name or @is_one_of_several(new_at, new) {
    return @partial_mention(start, end, topic)
  }

  // "10 old shares for every 1 new share" names them the other way around.
  if held.is_new and not new.is_new {
    return @mention(held.count, new.count, :new_for_old, start, end, topic)
  }

  is_additional = new.is_additional
    or @has(new_at - 1, ["additional", "extra", "further"])
    or @is_dividend_of(new_at)
    or @is_in_addition(end)
  form: Form = if is_additional { :additional } else { :new_for_old }
  @mention(new.count, held.count, form, start, end, topic)
}

// Whether the count at `at` follows "a dividend of".
fn Wording.is_dividend_of(self, at: Int) -> Bool {
  intro = @introduction(at)
  (@has(intro, ["dividend", "distribution"]) and @has(at - 1, ["of"]))
    or (@meaning_at(intro) == :share_dividend and @has(at - 1, ["of", ":"]))
}

// "in addition to those held", but not "in addition to cash"
fn Wording.is_in_addition(self, start: Int) -> Bool {
  at = @skip(@skip(start, ["held"]), [","])
  @has(at + 1, ["addition"]) and @has(at + 3, ["those", "their", "your", "existing"])
}

// "each share", "every ten shares" or "every 5 held"
fn Wording.held_shares(self, every_at: Int) -> Shares? {
  number = @number_at(every_at + 1) else return @shares(whole(1), every_at + 1)
  if @has(number.end, ["held", "owned"]) or @words_after(number.end).is_empty() {
    return Shares { count: number.value, end: number.end }
  }

  // "Each Thousand Oaks share" is one share.
  shares = try @shares(number.value, number.end)
  is_one_share = @has(shares.end - 1, ["share"]) and not @has(every_at, ["every"])
  is_in_name = is_one_share and number.value != whole(1) and shares.end > number.end + 1
  Shares { ..shares, is_name: shares.is_name or is_in_name }
}

// "Series 3", "Class A-1", "No. 145" or "Q3"
fn Wording.is_label(self, number: Number) -> Bool {
  at = number.start
  if @tokens[at].gap is :paragraph { return false }
  if @has(at - 1, ["series", "class", "tranche"]) { return true }
  if @tokens[at].starts_line() { return false }

  word_at = if @has(at - 1, ["."]) { at - 2 } else { at - 1 }
  is_numbered = @has(word_at, ["no", "nr"]) and not @has(word_at - 1, [":"])  // not "Scrip: no"
  letter_at = if @has(at - 1, ["-"]) and is_joined_at(@tokens, at - 1) { at - 2 } else { at - 1 }
  follows_letter = is_joined_at(@tokens, at)
    and @tokens[letter_at].kind is :word
    and @tokens[letter_at].text.size == 1
  is_numbered or follows_letter or @has(at - 1, ["number", "#"])
}

// "0.5 shares and $10 in cash for", and where that begins
fn Wording.shares_before(self, for_at: Int) -> (Int, Shares)? {
  var has_price = false
  for at in reverse max(for_at - reach, 0)..for_at {
    // What comes before "will receive $10 for each share" isn't what's received.
    starts_clause = @has(at, [
      "receive", "receives", "get", "pay", "paid", "payable", "every", "each",
    ]) and not @has(at - 1, ["fully", "p"])
    if starts_clause or starts_sentence(@tokens, at + 1) { return none }

    number = @number_at(at) else continue
    if @is_money(number) {
      has_price = true
    } else if @shares(number.value, number.end) is some(shares) {
      is_label = @is_label(number) and not @may_be_in_name(at)
      return if is_label or (has_price and @is_total(number, shares)) { none } else { (at, shares) }
    }
  }

  none
}

// Whether shares are a holding or a company's total, so that a price after them is all that's
// given.
fn Wording.is_total(self, number: Number, shares: Shares) -> Bool {
  is_large(number.value)
    or @has(number.end - 1, ["million", "billion"])
    or @has(shares.end, ["outstanding"])
    or @has(@introduction(number.start), ["holder", "holders", "hold", "own"])
}

// "will be combined into one share", or "holders will receive $10 and 0.5 shares", and where the
// count begins
fn Wording.shares_received(self, start: Int) -> (Int, Shares)? {
  var has_verb = false
  for offset, token in @words_after(start) {
    at = start + offset
    if token.is_one_of(["into", "receive", "receives", "become", "becomes", "exchanged"]) {
      has_verb = true
    } else if has_verb and @number_at(at) is some(number) and not @is_money(number) {
      if @is_label(number) { return none }
      if @has(at - 1, ["into"]) and @words_after(number.end).is_empty() {
        return (at, Shares { count: number.value, end: number.end })
      }

      return (at, try @shares(number.value, number.end))
    }
  }

  none
}
