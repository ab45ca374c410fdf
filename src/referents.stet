// Works out whether a verb acts on the notice's event, as in "cancelled its stock split", or on
// something else, as in "each share will be cancelled".
import ./numbers
import ./phrases { Found, covering }
import ./tokens { Token, has_at, is_joined_at }

pub type Referent = dividend | other_event | something_else

pub fn Referent.is_event(self) -> Bool { self is not :something_else }

// The catalog's event phrases name an event too.
const event_nouns: [Str] = [
  "event", "action", "transaction", "transactions", "deal", "offer", "offering", "issue", "bid",
  "acquisition", "combination", "consolidation", "subdivision", "separation", "spin",
]

// These name the event only by themselves, and not in "share repurchase plan".
const vague_nouns: [Str] = [
  "plan", "plans", "program", "programme", "agreement", "proposal", "scheme", "arrangement",
  "payment", "payments", "status", "notice", "announcement",
]

const other_nouns: [Str] = [
  "share", "shares", "stock", "unit", "units", "ads", "adss", "adr", "adrs", "securities", "right",
  "rights", "option", "options", "warrant", "warrants", "award", "awards", "fractions",
  "entitlement", "entitlements", "certificate", "certificates", "check", "checks", "cheque",
  "cheques", "order", "orders", "election", "elections", "instruction", "instructions", "mandate",
  "subscriptions", "trading", "dealings", "listing", "registration", "buyback", "repurchase",
  "reinvestment", "incentive", "credit", "loan", "deposit", "employment", "existence", "tax",
  "interest", "guidance", "forecast", "call", "webcast", "presentation", "cusip", "isin",
  "application", "applications", "acceptances", "proxy", "proxies",
]

pub const prepositions: [Str] = [
  "of", "for", "to", "on", "per", "in", "at", "by", "with", "from", "under", "upon", "as", "after",
  "before", "following", "during", "until", "ahead", "prior", "between", "than", "when", "while",
  "because", "if", "which",
]

pub const determiners: [Str] = [
  "the", "a", "an", "its", "their", "our", "your", "this", "each", "every", "all", "any",
]

const auxiliaries: [Str] = ["is", "are", "was", "were", "will", "shall", "has", "have"]

// A run of nouns such as "rights offering", which ends at `end`. Its last noun says what it is.
type Name { referent: Referent, end: Int }

fn name_at(tokens: [Token], phrases: [Found], start: Int, limit: Int) -> Name? {
  if has_at(tokens, start - 1, ["per"]) { return none }

  var name: Name? = none
  for at in start..limit {
    token = tokens[at]
    phrase = covering(phrases, at)
    is_inside_phrase = phrase is some(found) and found.start < at
    if token.is_one_of(prepositions) or token.is_one_of(auxiliaries) { break }
    if at > start and token.starts_line() and not is_inside_phrase { break }

    referent: Referent = match phrase?.meaning {
      _ if token.is_one_of(other_nouns) => :something_else
      some(:nothing) => :something_else  // "dividend policy"
      some(:event(:dividend) | :share_dividend) => :dividend
      some(:event(_)) => :other_event
      _ if token.is_one_of(["dividends", "distribution", "distributions", "payout"]) => :dividend
      _ if token.is_one_of(event_nouns) => :other_event
      _ if token.is_one_of(vague_nouns) => name?.referent else :other_event
      else => break
    }

    name = Name { referent, end: at + 1 }
  }

  name
}

// Returns what the words of `start..end`, which follow a verb, begin by naming. In a list, an event
// outranks the rest.
pub fn object(tokens: [Token], phrases: [Found], start: Int, end: Int) -> Referent? {
  if has_at(tokens, start, prepositions) { return none }
  if has_at(tokens, start, ["it"]) { return :other_event }

  var at = start
  while at < end {
    if tokens[at].text == "payment" and has_at(tokens, at + 1, ["of"]) {
      at += 2
    } else if ends_object(tokens, at) and covering(phrases, at)?.meaning != :share_dividend {
      return none
    } else if name_at(tokens, phrases, at, end) is some(name) {
      if name.referent.is_event() or not has_at(tokens, name.end, ["and"]) { return name.referent }
      at = name.end
    } else {
      at += 1
    }
  }

  none
}

// An object goes on through "one for ten split", "$1 per share dividend" and "vote on the merger".
fn ends_object(tokens: [Token], at: Int) -> Bool {
  token = tokens[at]
  starts_clause = token.text == "and"
    and (has_at(tokens, at - 1, [","]) or has_at(tokens, at + 2, determiners))  // "and raised its"
  starts_clause
    or token.is_one_of([";", "but"])
    or token.is_one_of(auxiliaries)
    or (token.is_one_of(prepositions) and not token.is_one_of(["of", "for", "to", "on", "per"]))
}

// Returns what the words of `start..end`, which come before a verb, are about. A name that follows
// a preposition gives way to one that doesn't, so "each share in the merger" is a share.
pub fn subject(tokens: [Token], phrases: [Found], start: Int, end: Int) -> Referent? {
  (main, lesser) = subject_names(tokens, phrases, start, end)
  main?.referent
    else lesser
    else if has_at(tokens, end - 1, ["it", "this"]) { :other_event } else { none }
}

fn subject_names(tokens: [Token], phrases: [Found], start: Int, end: Int) -> (Name?, Referent?) {
  ends_with_aside = has_at(tokens, end - 1, [",", ")"])  // "the split, which doubles the shares,"
  var main: Name? = none, lesser: Referent? = none
  var follows_preposition = false, has_verb = false, at = start
  while at < end {
    if tokens[at].is_one_of(auxiliaries) { has_verb = true }
    if name_at(tokens, phrases, at, end) is some(name) {
      if follows_preposition { lesser = lesser else name.referent } else { main = name }
      if not ends_with_aside and not has_at(tokens, name.end, ["and", "or"]) {
        follows_preposition = false
      }

      at = name.end
      continue
    }

    if may_start_subject(tokens, at) or (has_verb and tokens[at].text == "and") {
      follows_preposition = false
      lesser = none
    } else if tokens[at].is_one_of(prepositions) and not is_in_ratio(tokens, at) {
      follows_preposition = true
    }

    at += 1
  }

  (main, lesser)
}

fn may_start_subject(tokens: [Token], at: Int) -> Bool {
  is_article = has_at(tokens, at, determiners)
    and not has_at(tokens, at - 1, prepositions)
    and not has_at(tokens, at - 1, ["all"])
  is_article
    or has_at(tokens, at, [",", ";", ":", "|", "that", "because", "time"])
    or (has_at(tokens, at, ["as", "when"]) and has_at(tokens, at - 1, [","]))
}

// The "for" of "1-for-10 split" and the "per" of "$1 per share dividend" are part of a name.
fn is_in_ratio(tokens: [Token], at: Int) -> Bool {
  tokens[at].text == "per"
    or has_at(tokens, at - 1, ["-"])
    or (0 < at < tokens.size - 1
      and numbers.is_numeral(tokens[at - 1])
      and numbers.is_numeral(tokens[at + 1]))
}

// Whether the verb at `end` is plainly about something else. It isn't in "the record date for the
// shares", "the share exchange" or "shares rose, and the vote".
pub fn is_other_subject(tokens: [Token], phrases: [Found], start: Int, end: Int) -> Bool {
  name = subject_names(tokens, phrases, start, end).0 else return false
  if not is_other_name(phrases, name) { return false }
  if name.end + 1 == end and tokens[name.end].text == ":" { return true }

  has_verb = has_at(tokens, end, auxiliaries) or has_at(tokens, end, ["being"])
  may_be_list = has_at(tokens, end, ["have", "are", "were"])
    and tokens[start..name.end].any(token => token.text == "and")
  if may_be_list or (not has_verb and name.end < end) { return false }

  for at in name.end..end {
    is_new_subject = may_start_subject(tokens, at) or tokens[at].text is "and" | "but"
    if is_new_subject or starts_new_line(tokens, at) { return false }
  }

  not starts_new_line(tokens, end) and (name.end == end or is_qualifier(tokens, name.end))
}

// Whether the words of `start..end`, which follow a verb, plainly name something else.
pub fn is_other_object(tokens: [Token], phrases: [Found], start: Int, end: Int) -> Bool {
  for at in start..end {
    is_in_number = tokens[at].text == "," and is_joined_at(tokens, at + 1)
    is_break = (tokens[at].is_punctuation() and not is_in_number) or is_link(tokens, at)
    if is_break or starts_new_line(tokens, at) { return false }

    name = name_at(tokens, phrases, at, end) else continue
    is_complete = name.end == end
      or tokens[name.end].kind is :stop
      or is_qualifier(tokens, name.end)
      or (tokens[name.end].text == "and" and ends_object(tokens, name.end))
    return is_complete and is_other_name(phrases, name)
  }

  false
}

// "Bonus shares" are the event.
fn is_other_name(phrases: [Found], name: Name) -> Bool {
  name.referent is :something_else and covering(phrases, name.end - 1)?.meaning != :share_dividend
}

// Whether the word at `at` says more about the name before it, and isn't part of a longer name.
fn is_qualifier(tokens: [Token], at: Int) -> Bool {
  has_at(tokens, at, prepositions) or has_at(tokens, at, ["not", "held", "received", "tendered"])
}

// Whether a line begins at `at`, and the one above doesn't break off at a word such as "the".
pub fn follows_whole_line(tokens: [Token], at: Int) -> Bool {
  tokens[at].starts_line()
    and not has_at(tokens, at - 1, determiners)
    and not has_at(tokens, at - 1, [",", "that", "unless", "whether", "be", "been"])
    and not is_link(tokens, at - 1)
}

// Whether a line begins at `at`, and nothing shows that it only goes on from the one above.
pub fn starts_new_line(tokens: [Token], at: Int) -> Bool {
  follows_whole_line(tokens, at) and not is_link(tokens, at)
}

fn is_link(tokens: [Token], at: Int) -> Bool {
  has_at(tokens, at, prepositions)
    or has_at(tokens, at, auxiliaries)
    or has_at(tokens, at, ["and", "or"])
}
