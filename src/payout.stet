// Finds the signs of what a dividend is paid in.
import ./phrases { Found, covering }
import ./tokens { Token, has_at, starts_sentence }

pub const currencies: [Str] = [
  "$", "£", "€", "¥", "₹", "usd", "eur", "gbp", "cad", "aud", "chf", "jpy", "sek", "rs",
]

pub const money_units: [Str] = ["p", "pence", "cent", "cents", "dollar", "dollars", "euro", "euros"]

// "cash", "USD", "12p" or "2.50 per share"
pub fn mentions_cash(tokens: [Token]) -> Bool {
  for at, token in tokens {
    is_amount = token.kind is :digits
      and ((has_at(tokens, at + 1, money_units) and not has_at(tokens, at + 3, ["m"]))
        or (has_at(tokens, at + 1, ["per"]) and not has_at(tokens, at + 2, ["cent"])))
    if is_amount or token.text is "cash" | "dvca" or token.is_one_of(currencies) { return true }
  }

  false
}

// Whether the text offers shares, other than through a plan that reinvests the cash.
pub fn offers_shares(tokens: [Token], phrases: [Found]) -> Bool {
  var is_reinvested = false
  for at, token in tokens {
    if starts_sentence(tokens, at) { is_reinvested = false }
    if token.text.starts_with("reinvest") or token.text == "drip" { is_reinvested = true }
    if is_reinvested or not begins_offer(tokens, phrases, at) { continue }

    is_denied = tokens[..at].last_items(3).any(word => word.is_one_of(["no", "not", "without"]))
      or (has_at(tokens, at + 1, [":"]) and has_at(tokens, at + 2, ["no", "none", "n"]))
    if not is_denied { return true }
  }

  false
}

fn begins_offer(tokens: [Token], phrases: [Found], at: Int) -> Bool {
  match tokens[at].text {
    "scrip" | "dvop" | "dvsc" | "fractions" => true
    "cash" => has_at(tokens, at + 1, ["or", "and", "plus"]) and names_shares(tokens, at + 2)
    "optional" | "elective" => has_at(tokens, at + 1, ["dividend"])
    "in" | "new" | "additional" | "fractional" => names_shares(tokens, at + 1)
    else =>
      covering(phrases, at) is some(Found { start, meaning: :share_dividend, .. }) and start == at
  }
}

fn names_shares(tokens: [Token], at: Int) -> Bool {
  noun_at = if has_at(tokens, at, ["common", "ordinary"]) { at + 1 } else { at }
  has_at(tokens, noun_at, ["share", "shares", "stock", "units", "kind", "specie"])
}
