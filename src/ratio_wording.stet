// Finds the ratios that a text states. Each part reads one way to write a ratio, or answers one
// question about it, and this file has what they share.
part ratio_wording/clock_times
part ratio_wording/factors
part ratio_wording/lone_numbers
part ratio_wording/old_and_new
part ratio_wording/pairs
part ratio_wording/partial
part ratio_wording/sentences
part ratio_wording/shares
part ratio_wording/topics

import ./catalog { Meaning }
import ./money { currencies, money_units }
import ./numbers { Fraction, Number, is_numeral }
import ./phrases { Found, covering }
import ./ratio { Ratio }
import ./time_of_day { is_clock_part }
import ./tokens { Token, has_at, is_joined_at, spell, starts_sentence }

pub type Form =
  | new_for_old  // "3-for-2"
  | additional   // "one additional share for every two"
  | bare         // "3:2", which doesn't say which part is which

// A ratio's numbers as they're written, or why they can't be used.
pub type WrittenRatio =
  | exact(Ratio)
  | unreadable   // A part is zero, or can't be read.
  | partial      // one end of a range, or a number in a name
  | may_be_year  // "2 for 2027"

pub data RatioMention { ratio: WrittenRatio, form: Form, spelling: Text, topic: Topic = :unstated }

pub fn mentions(tokens: [Token], phrases: [Found], numbers: [Number]) -> List<RatioMention> {
  text = Wording { tokens, phrases, numbers }
  var found = List<RatioMention>()
  for number in numbers {
    if text.is_money(number) { continue }
    mention = text.with_legend(number)
      else text.pair(number)
      else text.percentage(number)
      else text.conversion(number)
      else text.single(number)
      else continue
    found.push(mention)
  }

  for at, token in tokens {
    spelled_out = match token.text {
      "every" | "each" => text.around_every(at)
      "for" => text.around_for(at)
      "per" => text.around_per(at)
      else => none
    }

    if spelled_out is some(mention) { found.push(mention) }
  }

  found + text.captioned()
}

// Returns `new` for every `held` in whole shares, or none if that can't be done.
fn quotient(new: Fraction, held: Fraction) -> Ratio? {
  claim if result is some(ratio) {
    ratio.new_shares * (new.denominator * held.numerator)
      == ratio.old_shares * (new.numerator * held.denominator)
  }

  Ratio.of(
    try new.numerator.checked_mul(held.denominator),
    try new.denominator.checked_mul(held.numerator),
  )
}

fn whole(value: Int) -> Fraction { Fraction { numerator: value, denominator: 1 } }

type Wording { tokens: [Token], phrases: [Found], numbers: [Number] }

fn Wording.mention(
  self,
  new: Fraction?,
  held: Fraction?,
  form: Form,
  start: Int,
  end: Int,
  topic: Topic = :unstated,
) -> RatioMention {
  if @is_partial(start, end) { return @partial_mention(start, end, topic) }

  ratio: WrittenRatio = if new is some(above)
      and held is some(below)
      and quotient(above, below) is some(reduced) {
    :exact(reduced)
  } else {
    :unreadable
  }

  RatioMention { ratio, form, spelling: spell(@tokens[start..end]), topic }
}

fn Wording.has(self, at: Int, texts: [Str]) -> Bool { has_at(@tokens, at, texts) }

fn Wording.skip(self, at: Int, texts: [Str]) -> Int {
  if @has(at, texts) { at + 1 } else { at }
}

fn Wording.number_at(self, at: Int) -> Number? {
  number = try @numbers.get(@numbers.partition_point(each => each.start < at))
  if number.start == at { number } else { none }
}

fn Wording.meaning_at(self, at: Int) -> Meaning? { covering(@phrases, at)?.meaning }

// A cash dividend has no ratio, so the numbers beside it are something else.
fn Wording.is_share_event(self, at: Int) -> Bool {
  match @meaning_at(at) {
    some(:event(event)) => event is not :dividend
    some(:share_dividend) => true
    else => false
  }
}

fn Wording.is_money(self, number: Number) -> Bool {
  is_rupees = @has(number.start - 2, ["rs"]) and @has(number.start - 1, ["."])

  // In "1 for 4 EUR 5 shares", the currency goes with the number after it.
  has_currency_after = @has(number.end, currencies)
    and not @tokens[number.end].starts_line()
    and @number_at(@skip(number.end + 1, ["."])) is none
  @has(number.start - 1, currencies)
    or is_rupees
    or @has(number.end, money_units)
    or has_currency_after
}

const openers: [Str] = [":", "(", "|", "-", "=", "of", "is", "at", "will", "be", "a"]

// Returns the position of the word that introduces the number at `start`, as "ratio" does in
// "a ratio of 3".
fn Wording.introduction(self, start: Int) -> Int {
  var at = start - 1
  while @has(at, openers) { at -= 1 }
  at
}

// Whether a line such as "New shares: 10" begins at `at`.
fn Wording.begins_caption(self, at: Int) -> Bool {
  @tokens[at].starts_line() and @tokens[at + 1..].first_items(3).any(token => token.text == ":")
}

// Returns where the "%" or "per cent" after a number ends.
fn Wording.percent_end(self, number: Number) -> Int? {
  if @has(number.end, ["%", "percent", "pct"]) { return number.end + 1 }
  cent_at = @skip(number.end + 1, ["-"])
  if @has(number.end, ["per"]) and @has(cent_at, ["cent"]) { cent_at + 1 } else { none }
}

// The parts of a ratio are never further apart than this many tokens.
const reach = 30

// Returns the rest of the sentence from `start`, as far as it's within reach.
fn Wording.words_after(self, start: Int) -> [Token] {
  near = @tokens[start..].first_items(reach)
  near[..near.find_where(token => token.kind is :stop or token.gap is :paragraph) else near.size]
}
