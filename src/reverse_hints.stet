// Finds wordings that may mean a reverse split, but are too loose for the catalog, and those that
// deny one. reverse_splits.stet says what they lead to.
import ./numbers { is_numeral }
import ./phrases { Found, covering }
import ./tokens { Token, has_at, is_joined_at }

// `tokens` are those of `folded`.
pub fn has_any(folded: Str, tokens: [Token]) -> Bool {
  claim if folded.contains("reverse") or folded.contains("consolidation") { result }

  has_word(folded) or has_wording(tokens)
}

// Whether folded text has a word for a reverse split, whatever marks or breaks are inside it. This
// catches wordings that no phrase can list, such as "reverse (1:10) split".
fn has_word(folded: Str) -> Bool {
  claim if folded.contains("reverse") or folded.contains("consolidation") { result }

  letters = folded.bytes.filter(byte => byte.is_letter())
  proof letters_keep_word(folded, "reverse")
  proof letters_keep_word(folded, "consolidation")
  letters.contains("reverse") or letters.contains("consolidation")
}

proof fn letters_keep_word(text: [u8], word: [u8]) {
  require every byte in word { byte.is_letter() }
  claim if text.contains(word) { text.filter(byte => byte.is_letter()).contains(word) }

  if text.find_bytes(word) is some(at) {
    (before, after) = (text[..at], text[at + word.size..])
    prove text == before + word + after
  }
}

// A verb for gathering shares, as in "is combining its shares", or a short form such as "R-S"
fn has_wording(tokens: [Token]) -> Bool {
  for at, token in tokens {
    is_hint = match token.text {
      "consolidate" | "consolidates" | "consolidating" | "combine" | "combines" | "combining"
        | "regroup" | "regroups" | "regrouping" | "merge" | "merges" | "merging" =>
          has_share_noun(words_after(tokens, at))
      "consolidated" | "combined" | "regrouped" | "merged" => gathered_shares(tokens, at)
      "rev" | "rvs" | "revers" | "reversal" | "reversing" =>
        words_after(tokens, at).any(word => word.text == "split")
      "rs" => has_at(tokens, at + 1, ["split", "stock"])
      "r" => is_r_s(tokens, at)
      else => false
    }

    if is_hint { return true }
  }

  false
}

// A verb and its shares are never further apart than this many tokens.
const reach = 8

fn words_after(tokens: [Token], at: Int) -> [Token] {
  near = tokens[at + 1..].first_items(reach)
  near[..near.find_where(token => token.kind is :stop) else near.size]
}

fn words_before(tokens: [Token], at: Int) -> [Token] {
  near = tokens[..at].last_items(reach)
  near[near.find_last_where(token => token.kind is :stop) else 0..]
}

fn has_share_noun(words: [Token]) -> Bool {
  words.any(word => word.is_one_of(["share", "shares", "stock", "units", "adss", "adrs"]))
}

// "shares are combined" or "combined its shares", but not "the combined value of your shares"
fn gathered_shares(tokens: [Token], at: Int) -> Bool {
  is_verb = has_at(tokens, at - 1, [
    "is", "are", "was", "were", "be", "been", "being", "has", "have",
  ]) or has_at(tokens, at + 1, ["its", "the", "their", "our", "all", "every", "into", "shares"])
  is_verb and (has_share_noun(words_before(tokens, at)) or has_share_noun(words_after(tokens, at)))
}

// "R-S" or "R.S. split", but not the end of "I-R-S"
fn is_r_s(tokens: [Token], at: Int) -> Bool {
  is_inside_name = has_at(tokens, at - 1, ["-", "."]) and is_joined_at(tokens, at)
  is_named = has_at(tokens, at + 1, ["-"])
    or (has_at(tokens, at + 1, ["."]) and words_after(tokens, at).any(word => word.text == "split"))
  is_named and has_at(tokens, at + 2, ["s"]) and not is_inside_name
}

// Whether the text has "not a", or the like, before any name for a reverse split.
pub fn has_denial(tokens: [Token], phrases: [Found]) -> Bool {
  for at, token in tokens {
    is_denial = match token.text {
      "a" | "an" => has_at(tokens, at - 1, ["not", "t", "nor", "never"])
        or (has_at(tokens, at - 1, ["than"]) and has_at(tokens, at - 2, ["rather"]))
      "no" => true
      else => false
    }

    if not is_denial { continue }
    end = name_end(tokens, phrases, at + 1) else continue

    // "No post-consolidation fractions" doesn't deny the consolidation.
    next = tokens.get(end) else return true
    if token.text != "no" or next.is_punctuation() or next.starts_line() { return true }
  }

  false
}

// Returns where a name for a reverse split ends, if one begins at `start`, or after a ratio there.
fn name_end(tokens: [Token], phrases: [Found], start: Int) -> Int? {
  at = start + try words_after(tokens, start - 1).find_where(
    word => word.kind is :word and not is_numeral(word) and not word.is_one_of(["for", "to"])
  )
  if covering(phrases, at) is some(phrase) and phrase.meaning is :event(event) {
    return if event is :reverse_split { phrase.end } else { none }
  }

  is_name = tokens[at].is_one_of(["reverse", "consolidation", "rev", "rvs", "rs"])
    or (tokens[at].text == "r" and is_r_s(tokens, at))
  if not is_name { return none }

  // The name goes on in "reverse 2:1 split" and "R-S".
  offset = words_after(tokens, at).find_where(word => word.is_one_of(["split", "s"]))
  if offset is some(more) { at + 2 + more } else { at + 1 }
}
