// Works out whether a verb acts on the notice's event, as in "cancelled its stock split", or on
// something else, as in "each share will be cancelled".
import ./grammar {
  auxiliaries, follows_whole_line, is_determiner, is_letter_a, is_link, means_per, prepositions,
  share_class_words, starts_new_line,
}
import ./numbers
import ./phrases { Found, covering }
import ./tokens { Token, has_at, is_joined_at }

pub type Referent = dividend | other_event | something_else

pub fn Referent.is_event(self) -> Bool { self is not :something_else }

// The catalog's event phrases name an event too.
const event_nouns: [Str] = [
  "event", "action", "transaction", "transactions", "deal", "offer", "offering", "issue", "bid",
  "acquisition", "combination", "consolidation", "subdivision", "separation", "spin",
]

// These name the event only by themselves, and not in "share repurchase plan".
const vague_nouns: [Str] = [
  "plan", "plans", "program", "programme", "agreement", "proposal", "scheme", "arrangement",
  "payment", "payments", "status", "notice", "announcement",
]

// Things that can be cancelled or suspended while the event goes ahead
const non_event_nouns: [Str] = [
  "share", "shares", "stock", "unit", "units", "ads", "adss", "adr", "adrs", "securities", "right",
  "rights", "option", "options", "warrant", "warrants", "award", "awards", "fractions",
  "entitlement", "entitlements", "certificate", "certificates", "check", "checks", "cheque",
  "cheques", "order", "orders", "election", "elections", "instruction", "instructions", "mandate",
  "subscriptions", "trading", "dealings", "listing", "registration", "buyback", "repurchase",
  "reinvestment", "incentive", "credit", "loan", "deposit", "employment", "existence", "tax",
  "interest", "guidance", "forecast", "call", "webcast", "presentation", "cusip", "isin",
  "application", "applications", "acceptances", "proxy", "proxies",
]

// A run of nouns such as "rights offering", which ends at `end`. Its last noun says what it is.
type Name { referent: Referent, end: Int }

fn name_at(tokens: [Token], phrases: [Found], start: Int, limit: Int) -> Name? {
  if means_per(tokens, start - 1) { return none }

  var name: Name? = none
  for at in start..limit {
    token = tokens[at]
    phrase = covering(phrases, at)
    is_inside_phrase = phrase is some(found) and found.start < at
    if token.is_one_of(prepositions) or token.is_one_of(auxiliaries) { break }
    if at > start and token.starts_line() and not is_inside_phrase { break }

    referent: Referent = match phrase?.meaning {
      _ if token.is_one_of(non_event_nouns) => :something_else
      some(:nothing) => :something_else  // "dividend policy"
      some(:event(:dividend) | :share_dividend) => :dividend
      some(:event(_)) => :other_event
      _ if token.is_one_of(["dividends", "distribution", "distributions", "payout"]) => :dividend
      _ if token.is_one_of(event_nouns) => :other_event
      _ if token.is_one_of(vague_nouns) => name?.referent else :other_event
      else => break
    }

    name = Name { referent, end: at + 1 }
  }

  name
}

// Returns what the words of `start..end`, which follow a verb, begin by naming. In a list, an event
// outranks the rest.
pub fn object(tokens: [Token], phrases: [Found], start: Int, end: Int) -> Referent? {
  if has_at(tokens, start, prepositions) { return none }
  if has_at(tokens, start, ["it"]) { return :other_event }

  var at = start
  while at < end {
    if tokens[at].text == "payment" and has_at(tokens, at + 1, ["of"]) {
      at += 2
    } else if ends_object(tokens, at) and covering(phrases, at)?.meaning != :share_dividend {
      return none
    } else if name_at(tokens, phrases, at, end) is some(name) {
      if name.referent.is_event() or not has_at(tokens, name.end, ["and"]) { return name.referent }
      at = name.end
    } else {
      at += 1
    }
  }

  none
}

// An object goes on through "one for ten split", "$1 per share dividend" and "vote on the merger".
fn ends_object(tokens: [Token], at: Int) -> Bool {
  token = tokens[at]
  starts_clause = token.text == "and"
    and (has_at(tokens, at - 1, [","]) or is_determiner(tokens, at + 2))  // "and raised its"
  starts_clause
    or token.is_one_of([";", "but"])
    or token.is_one_of(auxiliaries)
    or (token.is_one_of(prepositions) and not token.is_one_of(["of", "for", "to", "on", "per"]))
}

// Returns what the words of `start..end`, which come before a verb, are about. A name that follows
// a preposition gives way to one that doesn't, so "each share in the merger" is a share.
pub fn subject(tokens: [Token], phrases: [Found], start: Int, end: Int) -> Referent? {
  (main, lesser) = subject_names(tokens, phrases, start, end)
  main?.referent
    else lesser
    else if has_at(tokens, end - 1, ["it", "this"]) { :other_event } else { none }
}

fn subject_names(tokens: [Token], phrases: [Found], start: Int, end: Int) -> (Name?, Referent?) {
  ends_with_aside = has_at(tokens, end - 1, [",", ")"])  // "the split, which doubles the shares,"
  is_singular = has_at(tokens, end, ["has", "is", "was"])
  var main: Name? = none, lesser: Referent? = none
  var follows_preposition = false, follows_name = false, has_verb = false, at = start
  while at < end {
    if tokens[at].is_one_of(auxiliaries) { has_verb = true }
    if not is_singular and begins_small_print(tokens, at) { follows_preposition = false }
    if name_at(tokens, phrases, at, end) is some(name) {
      // In "to holders of shares of Acme, Inc. Dividend", a sentence may have ended unseen.
      gives_way = follows_preposition and not (follows_name and name.referent.is_event())
      if gives_way { lesser = lesser else name.referent } else { main = name }
      has_more = has_at(tokens, name.end, ["and", "or", ","])
        or has_at(tokens, name.end, company_endings)  // "Acme Credit Corp. stock"
      if not ends_with_aside and not has_more { follows_preposition = false }

      at = name.end
      continue
    }

    goes_on = not has_verb and continues_subject(tokens, start, main, at)
    if (may_start_subject(tokens, at) and not goes_on) or (has_verb and tokens[at].text == "and") {
      follows_preposition = false
      lesser = none
    } else if tokens[at].is_one_of(prepositions) and not is_in_ratio(tokens, at) {
      follows_preposition = true
      follows_name = false
    } else if tokens[at].text is "," | ":" or is_letter_a(tokens, at) {
      follows_name = true
    }

    at += 1
  }

  (main, lesser)
}

fn may_start_subject(tokens: [Token], at: Int) -> Bool {
  is_article = is_determiner(tokens, at)
    and not has_at(tokens, at - 1, prepositions)
    and not has_at(tokens, at - 1, ["all", "both"])
  is_article
    or parts_clauses(tokens, at)
    or has_at(tokens, at, [";", "|", "that", "because", "time"])
    or (has_at(tokens, at, ["as", "when"]) and has_at(tokens, at - 1, [","]))
}

const company_endings: [Str] = [
  "inc", "incorporated", "corp", "co", "ltd", "llc", "llp", "lp", "plc", "ag", "nv", "sa", "se",
]

// Whether `tokens[at]` is a comma or a colon, other than one in a name, as in "Acme, Inc.",
// "Acme, L.P.", "1,000 shares" or "Acme (NYSE: ACM)".
pub fn parts_clauses(tokens: [Token], at: Int) -> Bool {
  if has_at(tokens, at, [":"]) {
    return tokens[..at].last_items(5).last_where(token => token.is_one_of(["(", ")"]))?.text != "("
  }

  if not has_at(tokens, at, [","]) { return false }
  next = tokens.get(at + 1) else return true
  is_initial = next.kind is :word and next.text.size == 1 and has_at(tokens, at + 2, ["."])
  is_thousands = next.kind is :digits and next.gap is :joined and next.text.size == 3
  not (next.is_one_of(company_endings) or is_initial or is_thousands)
}

// Whether the subject that begins at `start` goes on through `tokens[at]`, as "the dividend on the
// cumulative, redeemable stock" does through its comma.
fn continues_subject(tokens: [Token], start: Int, main: Name?, at: Int) -> Bool {
  opens_sentence = is_determiner(tokens, start)
  if is_in_list_of_shares(tokens, at) { return opens_sentence or main is not none }

  is_qualified_event =
    main is some(name) and name.referent.is_event() and has_at(tokens, name.end, ["of", "on"])
  is_bare_comma = tokens[at].text == ","
    and tokens.get(at + 1)?.kind == :word
    and not has_at(tokens, at + 1, ["and", "but", "so", "whereupon", "then"])
  opens_sentence and is_qualified_event and is_bare_comma
}

// Whether `tokens[at]` leads from one class of shares to the next, as in "Class A, Class B" or "the
// common stock and the preferred stock".
fn is_in_list_of_shares(tokens: [Token], at: Int) -> Bool {
  link = if tokens[at].text == "," { at } else { at - 1 }
  follows_class = has_at(tokens, link - 1, ["shares", "stock", "units"])
    or has_at(tokens, link - 2, ["class", "series"])
  follows_class
    and has_at(tokens, link, [",", "and", "or"])
    and has_at(
      tokens,
      if is_determiner(tokens, at + 1) { at + 2 } else { at + 1 },
      share_class_words,
    )
}

// No stop need come before "Fractional shares", if it's below a headline or follows "Acme, Inc."
fn begins_small_print(tokens: [Token], at: Int) -> Bool {
  has_at(tokens, at, [
    "fractional", "fractions", "treasury", "old", "unclaimed", "unexercised", "unvested",
    "certificates",
  ]) and (follows_whole_line(tokens, at) or has_at(tokens, at - 1, ["."]))
}

// The "for" of "1-for-10 split" and the "per" of "$1 per share dividend" are part of a name.
fn is_in_ratio(tokens: [Token], at: Int) -> Bool {
  tokens[at].text == "per"
    or has_at(tokens, at - 1, ["-"])
    or (0 < at < tokens.size - 1
      and numbers.is_numeral(tokens[at - 1])
      and numbers.is_numeral(tokens[at + 1]))
}

// Whether the verb at `end` is plainly about something else. It isn't in "the record date for the
// shares", "the share exchange" or "shares rose, and the vote".
pub fn is_other_subject(tokens: [Token], phrases: [Found], start: Int, end: Int) -> Bool {
  name = subject_names(tokens, phrases, start, end).0 else return false
  if not is_other_name(phrases, name) { return false }
  if name.end + 1 == end and tokens[name.end].text == ":" { return true }

  has_verb = has_at(tokens, end, auxiliaries) or has_at(tokens, end, ["being"])
  may_be_list = has_at(tokens, end, ["have", "are", "were"])
    and tokens[start..name.end].any(token => token.text == "and")
  if may_be_list or (not has_verb and name.end < end) { return false }

  for at in name.end..end {
    is_new_subject = may_start_subject(tokens, at) or tokens[at].text is "and" | "but"
    if is_new_subject or starts_new_line(tokens, at) { return false }
  }

  not starts_new_line(tokens, end) and (name.end == end or is_qualifier(tokens, name.end))
}

// Whether the words of `start..end`, which follow a verb, plainly name something else.
pub fn is_other_object(tokens: [Token], phrases: [Found], start: Int, end: Int) -> Bool {
  for at in start..end {
    is_in_number = tokens[at].text == "," and is_joined_at(tokens, at + 1)
    is_break = (tokens[at].is_punctuation() and not is_in_number) or is_link(tokens, at)
    if is_break or starts_new_line(tokens, at) { return false }

    name = name_at(tokens, phrases, at, end) else continue
    is_complete = name.end == end
      or tokens[name.end].kind is :stop
      or is_qualifier(tokens, name.end)
      or (tokens[name.end].text == "and" and ends_object(tokens, name.end))
    return is_complete and is_other_name(phrases, name)
  }

  false
}

// "Bonus shares" are the event.
fn is_other_name(phrases: [Found], name: Name) -> Bool {
  name.referent is :something_else and covering(phrases, name.end - 1)?.meaning != :share_dividend
}

// Whether the word at `at` says more about the name before it, and isn't part of a longer name.
fn is_qualifier(tokens: [Token], at: Int) -> Bool {
  has_at(tokens, at, prepositions) or has_at(tokens, at, ["not", "held", "received", "tendered"])
}
