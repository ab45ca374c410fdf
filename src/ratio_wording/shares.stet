// Reads a count of shares, such as "three additional common shares".
part of ratio_wording

const share_nouns: [Str] = ["share", "shares", "unit", "units", "ads", "adss", "adr", "adrs"]

// If one of these comes first, a number doesn't count the shares that are named later.
const count_ending_words: [Str] = [
  "right", "rights", "warrant", "warrants", "holder", "holders", "vote", "votes", "day", "days",
  "cash", "per", "for", "each", "every", "%",
]

const additional_words: [Str] = ["additional", "extra", "further", "bonus", "more"]

// A count of shares, such as "three additional common shares", that ends at `end`.
type Shares {
  count: Fraction?,
  end: Int,
  is_additional: Bool = false,
  is_new: Bool = false,
  is_receipt: Bool = false,
  is_name: Bool = false,  // The count has letters joined to it, as in "3M shares".
}

// Reads the name of the shares that a number before `start` counts.
fn Wording.shares(self, count: Fraction?, start: Int) -> Shares? {
  var is_additional = false
  for offset, token in @words_after(start).first_items(10) {
    at = start + offset
    if token.is_one_of(share_nouns) {
      is_receipt = @tokens[start..at + 1].any(word => word.is_one_of(receipts))
      is_new = @is_new(start)
      is_name = at > start and @is_suffix(start)
      has_half = @has(at + 1, ["and"]) and @has(at + 2, ["a"]) and @has(at + 3, ["half"])
      return Shares {
        count: if has_half { none } else { count },
        end: at + 1,
        is_additional,
        is_new,
        is_receipt,
        is_name,
      }
    }

    is_rights_share = token.text == "rights" and @has(at + 1, share_nouns)
    if (token.is_one_of(count_ending_words) and not is_rights_share) or @number_at(at) is not none {
      return none
    }

    if token.is_one_of(additional_words) { is_additional = true }
  }

  none
}

// Whether `tokens[at]` is letters that are joined to digits.
fn Wording.is_suffix(self, at: Int) -> Bool {
  @tokens[at].kind is :word and is_joined_at(@tokens, at) and @tokens[at - 1].kind is :digits
}

// Whether the word at `at` is the "new" of "new shares", and not that of a name such as New Gold.
fn Wording.is_new(self, at: Int) -> Bool {
  next = @words_after(min(at + 1, @tokens.size)).first()
  is_name = next is some(word)
    and word.kind is :word
    and not word.starts_line()
    and not word.is_one_of(share_nouns)
    and not word.is_one_of(["common", "ordinary"])
  @has(at, ["new"]) and not is_name and not @begins_caption(at)
}

// "Series 3", "Class A-1", "No. 145" or "Q3"
fn Wording.is_label(self, number: Number) -> Bool {
  at = number.start
  if @tokens[at].gap is :paragraph { return false }
  if @has(at - 1, ["series", "class", "tranche"]) { return true }
  if @tokens[at].starts_line() { return false }

  word_at = if @has(at - 1, ["."]) { at - 2 } else { at - 1 }
  is_numbered = @has(word_at, ["no", "nr"]) and not @has(word_at - 1, [":"])  // not "Scrip: no"
  letter_at = if @has(at - 1, ["-"]) and is_joined_at(@tokens, at - 1) { at - 2 } else { at - 1 }
  follows_letter = is_joined_at(@tokens, at)
    and @tokens[letter_at].kind is :word
    and @tokens[letter_at].text.size == 1
  is_numbered or follows_letter or @has(at - 1, ["number", "#"])
}
