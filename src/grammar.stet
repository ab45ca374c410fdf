// The small words of English, and what they show about where a name or a line begins.
import ./money { currencies, money_units }
import ./tokens { Token, has_at, is_joined_at }

pub const prepositions: [Str] = [
  "of", "for", "to", "on", "per", "in", "at", "by", "with", "from", "under", "upon", "as", "after",
  "before", "following", "during", "until", "ahead", "prior", "between", "than", "when", "while",
  "because", "if", "which",
]

pub const auxiliaries: [Str] = ["is", "are", "was", "were", "will", "shall", "has", "have"]

const determiners: [Str] = [
  "the", "a", "an", "its", "their", "our", "your", "this", "each", "every", "all", "any",
]

// Whether `tokens[at]` is a word such as "the", which begins a name.
pub fn is_determiner(tokens: [Token], at: Int) -> Bool {
  has_at(tokens, at, determiners) and not is_letter_a(tokens, at) and not means_per(tokens, at)
}

// "Class A stock", "its A shares" or "Acme S.A."
pub fn is_letter_a(tokens: [Token], at: Int) -> Bool {
  noun_at = if has_at(tokens, at + 1, share_class_words) { at + 2 } else { at + 1 }
  tokens[at].text == "a"
    and (has_at(tokens, at - 1, ["class", "series", "tranche", "the", "its"])
      or is_joined_at(tokens, at + 1)
      or has_at(tokens, noun_at, ["shares", "units"]))
}

// These begin the name of a class of shares.
pub const share_class_words: [Str] = [
  "class", "series", "common", "ordinary", "preferred", "preference",
]

// "per", or the "a" of "$0.24 a share"
pub fn means_per(tokens: [Token], at: Int) -> Bool {
  if not has_at(tokens, at, ["a", "an", "each"]) { return has_at(tokens, at, ["per"]) }

  ends_sum = has_at(tokens, at - 2, currencies)
    or (has_at(tokens, at - 2, [".", ","]) and is_joined_at(tokens, at - 1))
  follows_amount = has_at(tokens, at - 1, money_units)
    or has_at(tokens, at - 1, currencies)
    or (tokens.get(at - 1)?.kind == :digits and ends_sum)
  follows_amount
    and not (tokens[at].text == "each" and tokens[at].starts_line())
    and tokens[at + 1..].first_items(3).any(word => word.is_one_of(["share", "unit", "ads", "adr"]))
}

// Whether a line begins at `at`, and the one above doesn't break off at a word such as "the".
pub fn follows_whole_line(tokens: [Token], at: Int) -> Bool {
  tokens[at].starts_line()
    and not is_determiner(tokens, at - 1)
    and not has_at(tokens, at - 1, [",", "that", "unless", "whether", "be", "been"])
    and not is_link(tokens, at - 1)
}

// Whether a line begins at `at`, and nothing shows that it only goes on from the one above.
pub fn starts_new_line(tokens: [Token], at: Int) -> Bool {
  follows_whole_line(tokens, at) and not is_link(tokens, at)
}

// Whether `tokens[at]` is a word that joins others, so that no statement begins or ends with it.
pub fn is_link(tokens: [Token], at: Int) -> Bool {
  has_at(tokens, at, prepositions)
    or has_at(tokens, at, auxiliaries)
    or has_at(tokens, at, ["and", "or"])
}
