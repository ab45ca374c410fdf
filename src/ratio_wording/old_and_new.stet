// Ratios that are given as a count of old shares and a count of new ones.
part of ratio_wording

const side_words: [Str] = ["old", "existing", "new"]

// These may finish a caption, as in "Old ordinary share(s):" or "old/new ratio is".
const caption_words: [Str] = ["ordinary", "common", "s", "rate", "quantity", "ratio", "is", "of"]

// Returns the position of the "old" or "new" of a caption that ends at `end`.
fn Wording.side_before(self, end: Int) -> Int? {
  for at in reverse max(end - reach, 0)..end {
    if @has(at, side_words) { return at }
    if not (@tokens[at].kind is :mark or @has(at, share_nouns) or @has(at, caption_words)) { break }
  }

  none
}

// Returns the position of the first word of a legend such as "old:new" that ends at `end`.
fn Wording.legend_before(self, end: Int) -> Int? {
  second = try @side_before(end)
  link_at = if @has(second - 1, ["-"]) { second - 2 } else { second - 1 }
  has_word_link = @has(link_at, ["to", "for"])
  first = try @side_before(if has_word_link { link_at } else { second })

  // "We exchange old shares for new shares: 1 for 10" has no legend.
  is_set_apart = @has(first - 1, ["(", "ratio", "of"]) or @tokens[first].starts_line()
  if @has(first, ["new"]) == @has(second, ["new"]) or (has_word_link and not is_set_apart) {
    return none
  }

  first
}

// "Ratio (old:new) 10:1", "10/1 (old/new)", or two numbers below two headings
fn Wording.with_legend(self, first: Number) -> RatioMention? {
  (left, right, end) = try @two_counts(first)
  legend = try (@legend_before(first.start) else @legend_after(end))
  (new, held) = if @has(legend, ["new"]) { (left, right) } else { (right, left) }
  @counted(new, held, first.start, end)
}

// Returns the counts of "10:1", "10 to 1" or "10/1", and where they end.
fn Wording.two_counts(self, first: Number) -> (Fraction?, Fraction?, Int)? {
  fraction = first.value else return (none, none, first.end)  // "100 200" is taken for one number.
  if first.end - first.start > 2 and @has(first.end - 2, ["/"]) {
    return (whole(fraction.numerator), whole(fraction.denominator), first.end)
  }

  var at = first.end
  while at < first.end + 3 and @has(at, [":", "/", "|", "-", "to", "for"]) { at += 1 }
  second = try @number_at(at)
  (first.value, second.value, second.end)
}

// Returns the position of a legend that's in brackets from `start`, or fills the rest of the line.
fn Wording.legend_after(self, start: Int) -> Int? {
  rest = @words_after(start)
  size = rest.find_where(token => token.text == ")" or token.starts_line()) else rest.size
  legend = try @legend_before(start + size)
  if legend == @skip(start, ["(", "["]) { legend } else { none }
}

// "Old shares: 10" and "New shares: 1", in either order. A caption that's left over is paired with
// the last of the other kind, since it may contradict it.
fn Wording.captioned(self) -> List<RatioMention> {
  var olds = List<Number>(), news = List<Number>(), last_end = 0
  for number in @numbers {
    side = @caption_of(number) else continue

    // In "10 old : 1 new", the word belongs to the number before it.
    has_own_count = side > last_end and is_numeral(@tokens[side - 1])
    if has_own_count and not @tokens[side].starts_line() { continue }

    if @has(side, ["new"]) { news.push(number) } else { olds.push(number) }
    last_end = number.end
  }

  var found = List<RatioMention>()
  if olds.is_empty() or news.is_empty() { return found }
  for at in 0..max(olds.size, news.size) {
    held = olds[min(at, olds.size - 1)]
    new = news[min(at, news.size - 1)]
    mention = @counted(new.value, held.value, new.start, new.end) else continue
    spelling = "{mention.spelling} for {spell(@tokens[held.start..held.end])}"
    found.push(RatioMention { ..mention, spelling })
  }

  found
}

// Returns the position of the "old" or "new" that a count is captioned with.
fn Wording.caption_of(self, number: Number) -> Int? {
  side = try @side_before(number.start)
  is_caption = @has(number.start - 1, [":", "|", "=", "."]) or @tokens[side].starts_line()
  is_code = is_joined_at(@tokens, number.end) and @tokens[number.end].kind is :word
  is_shares_in_issue = @has(side, ["existing"]) and is_large(number.value)
  is_count = not (is_code or is_shares_in_issue or @is_money(number))
  if is_caption and is_count and @legend_before(number.start) is none { side } else { none }
}

const turning_verbs: [Str] = ["become", "becomes", "into", "exchanged", "replaced"]

// These don't say which shares are given up, so one count has to be called old and the other new.
const linking_words: [Str] = [
  "receive", "receives", "replace", "replaces", "equal", "equals", "=", ":", "to",
]

// "Ten old shares will become one new share". With "every" in front, `around_every` reads it.
fn Wording.conversion(self, first: Number) -> RatioMention? {
  if @has(first.start - 1, ["each", "every"]) { return none }
  before = try @named_shares(first)
  if @caption_of(first) is not none { return none }

  for offset, token in @words_after(before.end) {
    if token.is_one_of([";", "convertible", "exercisable"]) { return none }
    second = @count_at(before.end + offset) else continue
    verb_at = second.start - if @has(second.start - 1, ["for", "by", "with"]) { 2 } else { 1 }
    is_turned = @has(verb_at, turning_verbs)
    after = if is_turned and @words_after(second.end).is_empty() {
      Shares { count: second.value, end: second.end }
    } else {
      @named_shares(second) else continue
    }

    is_old_and_new = (@is_called(first, "old") and @is_called(second, "new"))
      or (@is_called(first, "new") and @is_called(second, "old"))
    is_linked = is_turned or (is_old_and_new and @has(verb_at, linking_words))
    if not is_linked or @has_for_every(after.end) { return none }

    is_new_first = @is_called(first, "new") and not @is_called(second, "new")
    (new, held) = if is_new_first { (before, after) } else { (after, before) }
    topic: Topic = if is_turned { :equivalence } else { :unstated }
    is_name = new.is_name or held.is_name or @names_one_share(first, before)
    if is_name { return @partial_mention(first.start, after.end, topic) }

    mention = try @counted(new.count, held.count, first.start, after.end)
    return RatioMention { ..mention, topic }
  }

  none
}

// "Each Phillips 66 share" is one share, and not 66.
fn Wording.names_one_share(self, number: Number, shares: Shares) -> Bool {
  @has(shares.end - 1, ["share", "unit"])
    and number.value != whole(1)
    and @tokens[..number.start].last_items(4).any(word => word.is_one_of(["each", "every"]))
}

// A number that isn't money, or "a single"
fn Wording.count_at(self, at: Int) -> Number? {
  if @has(at, ["a"]) and @has(at + 1, ["single"]) {
    return Number { start: at, end: at + 2, value: whole(1) }
  }

  number = try @number_at(at)
  if @is_money(number) { none } else { number }
}

fn Wording.is_called(self, number: Number, side: Str) -> Bool {
  at = @skip(number.end, ["("])
  if side == "new" { @is_new(at) } else { @has(at, [side]) }
}

// "ten ordinary shares", or just "10 old"
fn Wording.named_shares(self, number: Number) -> Shares? {
  if @shares(number.value, number.end) is some(shares) { return shares }
  if not (@is_called(number, "old") or @is_called(number, "new")) { return none }
  Shares { count: number.value, end: @skip(number.end, ["("]) + 1 }
}

// In "100 shares will become 3 shares for every 2", the ratio is what comes last.
fn Wording.has_for_every(self, start: Int) -> Bool {
  for offset, token in @words_after(start) {
    next = start + offset + 1
    if token.text == "for" and (@has(next, ["each", "every"]) or @number_at(next) is not none) {
      return true
    }
  }

  false
}

// Counts above this may be a company's totals, or codes such as CUSIPs.
const largest_plain_count = 1000

fn is_large(count: Fraction?) -> Bool {
  count is some(value) and value.denominator == 1 and value.numerator > largest_plain_count
}

// Large counts that don't reduce to a plain ratio have been rounded, or aren't counts at all.
fn Wording.counted(self, new: Fraction?, held: Fraction?, start: Int, end: Int) -> RatioMention? {
  mention = @mention(new, held, :new_for_old, start, end)
  stays_large =
    mention.ratio is :exact(ratio) and min(ratio.new_shares, ratio.old_shares) > largest_plain_count
  if stays_large and is_large(new) and is_large(held) { none } else { mention }
}
