// Reads what each ratio is of, to tell the shares that a dividend pays from the other numbers that
// stand beside cash. payout.stet then decides which ratios a dividend keeps.
part of ratio_wording

// What the wording says that a ratio is of.
pub type Topic =
  | shares_paid  // "a dividend of one share for every 20"
  | equivalence  // "five shares per ADS", which says what a holding stands for or turns into
  | unstated     // "ratio 1:20"

const receipts: [Str] = [
  "ads", "adss", "adr", "adrs", "gdr", "gdrs", "dr", "depositary", "depository", "unit", "units",
]

fn Wording.is_receipt_ratio(self, at: Int) -> Bool {
  @has(at, receipts) and @has(at + 1, ["ratio"])
}

// The topic of two numbers that are joined at `link_at`, as in "1-for-20"
fn Wording.topic_of_pair(self, first: Number, link_at: Int, second: Number) -> Topic {
  intro = @introduction(first.start)
  is_receipt_ratio = (@is_receipt_ratio(intro - 1) and not @tokens[intro].starts_line())
    or (@is_receipt_ratio(second.end) and not @tokens[second.end].starts_line())
  if is_receipt_ratio { return :equivalence }

  is_beside_dividend = @has(intro, ["dividend"])
    or (@has(second.end, ["dividend", "distribution"]) and not @tokens[second.end].starts_line())
  is_paid = (is_beside_dividend and @has(link_at, ["for"])) or @is_beside_share_issue(first, second)
  if is_paid { :shares_paid } else { :unstated }
}

// These describe shares that are handed out, as in "issue of free shares".
const issued_share_words: [Str] = ["common", "ordinary", "new", "free", "additional"]

const issuing_nouns: [Str] = ["distribution", "issue", "issuance", "allotment", "bonus"]

// Returns where "share distribution", "distribution of new shares" or "bonus" ends.
fn Wording.share_issue_end(self, start: Int) -> Int? {
  if @has(start - 1, ["per"]) or start >= @tokens.size or @begins_caption(start) { return none }
  if @has(start, ["bonus"]) { return start + 1 }

  if @has(start, issuing_nouns) and @has(start + 1, ["of"]) {
    noun_at = @skip(start + 2, issued_share_words)
    return if @has(noun_at, ["shares", "stock"]) { noun_at + 1 } else { none }
  }

  noun_at =
    @skip(if @has(start, ["class", "series"]) { start + 2 } else { start }, issued_share_words)
  if @has(noun_at, ["share", "stock"]) and @has(noun_at + 1, issuing_nouns) {
    noun_at + 2
  } else {
    none
  }
}

// "a 1-for-20 share distribution" or "a share distribution at a ratio of 1:20"
fn Wording.is_beside_share_issue(self, first: Number, second: Number) -> Bool {
  if @share_issue_end(@skip(second.end, [")"])) is not none { return true }

  var intro = @introduction(first.start)
  while @has(intro, ["ratio", "basis", "on", "in", "the"]) { intro = @introduction(intro) }
  for start in max(intro - 3, 0)..=intro {
    if @share_issue_end(start) == intro + 1 { return true }
  }

  false
}

const converting_words: [Str] = [
  "represent", "represents", "representing", "convertible", "conversion", "into", "exchanged",
  "surrender",
]

// The topic of a ratio that's spelled out, as in "one share for every 20"
fn Wording.topic_of_exchange(
  self,
  new: Shares,
  held: Shares,
  start: Int,
  new_at: Int,
  end: Int,
) -> Topic {
  if @is_dividend_of(new_at) { return :shares_paid }

  word_at = new_at - 1
  intro = @introduction(new_at)
  var from = start
  while start - from < 8 and not starts_sentence(@tokens, from) { from -= 1 }
  is_conversion = @tokens[from..end].any(word => word.is_one_of(converting_words))
  if new.is_receipt != held.is_receipt {
    is_given = new.is_additional
      or new.is_new
      or @has(word_at, ["receive", "receives", "get", "gets"])
      or @tokens[start..end].any(word => word.is_one_of(["issued", "distributed"]))
      or (new_at == start and @has(end, ["held"]))
    return if is_given and not is_conversion { :shares_paid } else { :equivalence }
  }

  // "Holders of 100 shares are entitled to $1 for each share"
  is_holding =
    @has(word_at, ["on", "its", "the", "hold", "own"]) or @has(intro, ["holder", "holders"])
  is_unpaid = is_conversion or is_holding or @earns_cash(new_at, new, held)
  if is_unpaid { :unstated } else { :shares_paid }
}

// Whether the shares that are counted at `at` are only what cash is paid on, as in "for 6 months on
// ordinary shares" or "on Phillips 66 shares of $1 for each share".
fn Wording.earns_cash(self, at: Int, shares: Shares, held: Shares) -> Bool {
  if @tokens[at..shares.end].any(word => word.text == "on") { return true }

  is_given = shares.is_new
    or shares.is_additional
    or @tokens[at].starts_line()
    or @tokens[at - 1].kind is not :word
    or @has(at - 1, openers)
    or (@has(at - 1, clause_words) and not @has(at - 1, ["for"]))
    or @has(at - 1, adding_words)
  if is_given or held.count != whole(1) { return false }

  for next in shares.end..held.end {
    if @has(next, adding_words) or @has(next, ["par", "nominal"]) { return false }
    if @is_money_at(next) { return true }
  }

  false
}

// Whether an amount begins at `at`, with or without its currency in front.
fn Wording.is_money_at(self, at: Int) -> Bool {
  @number_at(@skip(at, currencies)) is some(number) and @is_money(number)
}

// What a company does to the size of its dividend
const raising_or_cutting_verbs: [Str] = [
  "raise", "raises", "raised", "raising", "increase", "increases", "increased", "increasing",
  "boosts", "boosted", "hikes", "hiked", "lifts", "lifted", "cut", "cuts", "cutting", "reduces",
  "reduced", "lowers", "lowered",
]

const changes: [Str] = ["higher", "lower", "rise", "hike", "raise", "cut", "reduction", "decrease"]

// A "Class A stock dividend" may be paid in cash. Then a percentage, which ends at `end`, is how
// much it changes or yields.
fn Wording.is_rate_of_cash(self, number: Number, end: Int) -> Bool {
  after_name = if @meaning_at(end) == :share_dividend { covering(@phrases, end)?.end } else { none }
  next = @skip(@skip(after_name else end, [")"]), [","])
  is_change = (@has(next, changes) and not @tokens[next].starts_line())
    or (@has(next, ["to", "from"]) and @is_money_at(@skip(next + 1, ["us", "c", "a"])))
  is_in_cash = @has(next, ["payable", "paid"])
    and @has(next + 1, ["in"])
    and @has(next + 2, ["cash"])
    and not @has(next + 3, adding_words)
    and not @has(next + 3, ["in", "for"])  // "in lieu of fractions"
  is_range = @number_at(next + 1) is some(other) and @percent_end(other) is not none
  is_change or is_in_cash or (@follows_changed_dividend(number.start) and not is_range)
}

// "raises its Class A stock dividend"
fn Wording.follows_changed_dividend(self, at: Int) -> Bool {
  if @meaning_at(at - 1) != :share_dividend { return false }

  for verb_at in reverse max(at - 10, 0)..at {
    if @has(verb_at, raising_or_cutting_verbs) { return true }
    if @has(verb_at, ["and", ",", ";", "."]) or @tokens[verb_at].starts_line() { break }
  }

  false
}
