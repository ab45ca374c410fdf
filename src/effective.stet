// Finds the dates on which a notice says that its event takes effect. They aren't a role's dates,
// so they can't send a notice to review.
import time { Date }
import ./between { Between }
import ./dates { FoundDate }
import ./doubts { first_year, last_year }
import ./time_of_day
import ./tokens { Token, has_at }

pub fn find_all(tokens: [Token], dates: [FoundDate]) -> List<Date> {
  claim every date in result { 2000 <= date.year <= 2099 }

  var effective = List<Date>(), from = 0
  for found in dates {
    if found.date is :exact(date)
        and first_year <= date.year <= last_year
        and follows_effective(tokens, from, found.start) {
      effective.push(date)
    }

    from = found.end
  }

  effective
}

// Whether `tokens[from..date]` ends with "effective" or "effective date", and then only a lead-in.
fn follows_effective(tokens: [Token], from: Int, date: Int) -> Bool {
  label = from
    + (tokens[from..date].find_last_where(token => token.text == "effective") else return false)
  noun = if has_at(tokens, label + 1, ["-", "_"]) { label + 2 } else { label + 1 }
  is_noun = has_at(tokens, noun, ["date", "dt"])
  text = Between.of(tokens, if is_noun { noun + 1 } else { label + 1 }, date)
  if text.ends_sentence() { return false }

  var rest = List<Token>()
  for at, token in text.tokens {
    is_first_comma = at == 0 and token.text == ","
    if not is_first_comma and not is_part_of_time(text.tokens, at) { rest.push(token) }
  }

  Between { ..text, tokens: rest }.is_lead_in(follows_noun: is_noun)
}

const moment_words: [Str] = ["approximately", "upon", "with", "closes", "closing"]
const trading_times: [Str] = ["market", "markets", "open", "opening", "close", "trading"]

// An effective time is worded in more ways than `is_lead_in` knows for a role's date.
fn is_part_of_time(tokens: [Token], at: Int) -> Bool {
  token = tokens[at]
  time_of_day.may_precede_effective_date(tokens, at)
    or token.is_one_of(moment_words)
    or (token.is_one_of(["before", "after"])  // the close, but not the date itself
      and tokens[at + 1..].first_items(2).any(next => next.is_one_of(trading_times)))
}
