// Finds the signs of what a dividend is paid in. payout.stet says what they lead to.
import ./money { currencies, money_units }
import ./phrases { Found }
import ./tokens { Token, has_at, starts_sentence }

// "cash", "USD 1", "12p" or "2.50 per share"
pub fn mentions_cash(tokens: [Token]) -> Bool {
  for at, token in tokens {
    if token.text is "cash" | "dvca" { return true }
    if token.kind is not :digits { continue }

    sign_at = if has_at(tokens, at - 1, ["."]) { at - 2 } else { at - 1 }  // "Rs. 10"
    is_amount = has_at(tokens, sign_at, currencies)
      or has_at(tokens, at + 1, currencies)
      or (has_at(tokens, at + 1, money_units) and not has_at(tokens, at + 3, ["m"]))
      or (has_at(tokens, at + 1, ["per"]) and not has_at(tokens, at + 2, ["cent"]))
    if is_amount { return true }
  }

  false
}

pub fn offers_shares(tokens: [Token], phrases: [Found]) -> Bool {
  for at in 0..tokens.size {
    if begins_offer(tokens, at) and is_real_offer(tokens, at) { return true }
  }

  phrases.any(phrase => {
    phrase.meaning is :share_dividend
      and is_real_offer(tokens, phrase.start)
      and not is_cash_on_a_class(tokens, phrase)
  })
}

// "Class A stock dividend of $0.21"
fn is_cash_on_a_class(tokens: [Token], phrase: Found) -> Bool {
  amount = tokens[phrase.end..].first_items(5)
  has_at(tokens, phrase.start - 2, ["class", "series"])
    and amount.first_where(word => word.is_one_of(currencies) or word.text is "and" | "plus" | ".")
      is some(first)
    and first.is_one_of(currencies)
}

// Shares aren't on offer in "no scrip" or "Scrip: no", or through a plan that reinvests the cash.
fn is_real_offer(tokens: [Token], at: Int) -> Bool {
  var start = at
  while at - start < 30 and not starts_sentence(tokens, start) { start -= 1 }
  before = tokens[start..at]
  follows_denial = before.last_items(3).any(word => word.is_one_of(["no", "not", "without"]))
  is_denied = (follows_denial and not tokens[at].starts_line())
    or (has_at(tokens, at + 1, [":"]) and has_at(tokens, at + 2, ["no", "none", "n"]))
  not is_denied and not before.any(word => word.text.starts_with("reinvest") or word.text == "drip")
}

fn begins_offer(tokens: [Token], at: Int) -> Bool {
  match tokens[at].text {
    "scrip" | "dvop" | "dvsc" | "fractions" => true
    "cash" =>
      has_at(tokens, at + 1, ["or", "and", "plus"]) and begins_payment_in_shares(tokens, at + 2)
    "optional" | "elective" => has_at(tokens, at + 1, ["dividend"])
    "in" | "new" | "additional" | "fractional" => begins_payment_in_shares(tokens, at + 1)
    else => false
  }
}

// "shares", "common stock" or the "kind" of "in kind"
fn begins_payment_in_shares(tokens: [Token], at: Int) -> Bool {
  noun_at = if has_at(tokens, at, ["common", "ordinary"]) { at + 1 } else { at }
  has_at(tokens, noun_at, ["share", "shares", "stock", "units", "kind", "specie"])
}
