// Finds where a text says that its event is stopped, as opposed to small print that says it may be.
part small_print

import ./grammar { prepositions }
import ./phrases { Found }
import ./referents { Referent }
import ./tokens { Token, has_at, is_joined_at, starts_sentence }

type Form = base | present | past | gerund | noun

// Returns the form of the stopping word that begins at `at`. Some are two words, as "call off" is.
fn stopping_form(tokens: [Token], at: Int) -> Form? {
  form = try form_of_word(tokens[at].text)
  var end = at + 1
  if second_word(tokens[at].text) is some(second) {
    if not has_at(tokens, end, [second]) { return none }
    end += 1
  }

  if form is :base | :gerund and has_at(tokens, end, ["of"]) { :noun } else { form }  // "lapse of"
}

fn second_word(verb: Str) -> Str? {
  if verb.starts_with("call") {
    "off"
  } else if verb.starts_with("decid") {
    "against"
  } else {
    none
  }
}

fn form_of_word(word: Str) -> Form? {
  match word {
    "cancel" | "withdraw" | "terminate" | "suspend" | "abandon" | "rescind" | "postpone" => :base
    "reject" | "lapse" | "scrap" | "revoke" | "call" | "decide" => :base
    "cancels" | "withdraws" | "terminates" | "suspends" | "abandons" => :present
    "rescinds" | "postpones" | "rejects" | "lapses" | "scraps" | "revokes" => :present
    "calls" | "decides" => :present
    "cancelled" | "canceled" | "withdrew" | "withdrawn" | "terminated" | "suspended" => :past
    "abandoned" | "rescinded" | "postponed" | "rejected" | "lapsed" | "scrapped" => :past
    "revoked" | "called" | "decided" => :past
    "cancelling" | "canceling" | "withdrawing" | "terminating" | "suspending" => :gerund
    "abandoning" | "rescinding" | "postponing" => :gerund
    "rejecting" | "lapsing" | "scrapping" | "revoking" | "calling" | "deciding" => :gerund
    "cancellation" | "cancellations" | "cancelation" | "cancelations" => :noun
    "withdrawal" | "withdrawals" | "termination" | "terminations" => :noun
    "suspension" | "suspensions" | "abandonment" | "abandonments" => :noun
    "rescission" | "rescissions" | "recission" | "rescindment" => :noun
    "postponement" | "postponements" => :noun
    "rejection" | "rejections" | "revocation" | "revocations" => :noun
    else => none
  }
}

// In a subject, or one that's quoted, any stopping word or phrase is enough.
pub fn calls_off(tokens: [Token], phrases: [Found], is_subject: Bool) -> Bool {
  var is_quoted_subject = false, unread = phrases
  for at, token in tokens {
    if token.starts_line() {
      is_quoted_subject = token.text == "subject" and has_at(tokens, at + 1, [":"])
    }

    if unread.first() is some(phrase) and phrase.start == at {
      unread = unread[1..]
      if phrase.meaning is :stop_phrase
          and (is_subject or is_quoted_subject or not is_small_print(tokens, phrases, phrase)) {
        return true
      }
    }

    if stopping_form(tokens, at) is some(form) {
      if is_subject or is_quoted_subject { return true }
      if Clause.around(tokens, phrases, at).stops_event(form) { return true }
    } else if is_denial(tokens, at) {
      clause = Clause.around(tokens, phrases, at)
      if clause.declines_dividend() or clause.withholds_dividend() { return true }
    } else if token.text == "no" {
      if Clause.around(tokens, phrases, at).pays_no_dividend() { return true }
    } else if is_swift_cancellation(tokens, at) {
      return true
    }
  }

  false
}

// The last word of ":23G:CANC", or of ":23G:WITH", which is for an event that's withdrawn
fn is_swift_cancellation(tokens: [Token], at: Int) -> Bool {
  tokens[at].text is "canc" | "with"
    and has_at(tokens, at - 3, ["23"])
    and has_at(tokens, at - 2, ["g"])
    and has_at(tokens, at - 1, [":"])
}

// The last word of "not", "won't", "cannot" or "no longer"
fn is_denial(tokens: [Token], at: Int) -> Bool {
  tokens[at].text is "not" | "t" | "cannot"
    or (tokens[at].text == "longer" and has_at(tokens, at - 1, ["no"]))
}

// The sentence `tokens[start..end]`, as it bears on the word at `at`.
type Clause { tokens: [Token], phrases: [Found], start: Int, at: Int, end: Int }

// A sentence is read this many tokens to each side, so that a long one doesn't take quadratic time.
const reach = 80

fn Clause.around(tokens: [Token], phrases: [Found], at: Int) -> Clause {
  var start = at, end = at + 1
  while at - start < reach and not starts_sentence(tokens, start) { start -= 1 }
  while end - at < reach and end < tokens.size and not starts_sentence(tokens, end) { end += 1 }
  Clause { tokens, phrases, start, at, end }
}

fn Clause.has(self, at: Int, texts: [Str]) -> Bool {
  @start <= at < @end and @tokens[at].is_one_of(texts)
}

fn Clause.has_determiner(self, at: Int) -> Bool {
  @start <= at < @end and grammar.is_determiner(@tokens, at)
}

fn Clause.has_any(self, start: Int, end: Int, texts: [Str]) -> Bool {
  @tokens[start..end].any(token => token.is_one_of(texts))
}

fn Clause.find_first(self, start: Int, texts: [Str]) -> Int? {
  start + try @tokens[start..@end].find_where(token => token.is_one_of(texts))
}

fn Clause.find_last(self, end: Int, texts: [Str]) -> Int? {
  @start + try @tokens[@start..end].find_last_where(token => token.is_one_of(texts))
}

// Returns where the stopping word at `at` ends.
fn Clause.word_end(self) -> Int {
  min(@at + if second_word(@tokens[@at].text) is none { 1 } else { 2 }, @end)
}

fn Clause.has_event_at(self, at: Int) -> Bool {
  referents.object(@tokens, @phrases, at, @end) is some(referent) and referent.is_event()
}

fn Clause.has_event_before(self, end: Int) -> Bool {
  referents.subject(@tokens, @phrases, @start, end) is some(referent) and referent.is_event()
}

fn Clause.follows_event(self, at: Int) -> Bool {
  at > @start and not @has(at - 1, ["it"]) and Clause { ..self, start: at - 1 }.has_event_before(at)
}

const be_verbs: [Str] = ["is", "are", "was", "were", "be", "been", "being"]

fn Clause.stops_event(self, form: Form) -> Bool {
  if @is_status(form) { return true }

  verbs_at = @verbs_start()
  is_of_event = match form {
    _ if @lapsing_subject(form) is some(referent) => referent.is_event()
    :past if @has(verbs_at, ["being"]) => @follows_event(verbs_at)
    :past if @has_any(verbs_at, @at, be_verbs) => @has_event_before(verbs_at)
    :past if @follows_event(@at) => @has_event_before(@at)  // "Rights offering withdrawn"
    :noun => @has_any(max(@at - 3, @start), @at, confirming_verbs)
      and @has(@word_end(), ["of"])
      and @has_event_at(@word_end() + 1)
    :base if @is_decided() and not @has_word_after() => true  // "agreed to terminate."
    else => @has_event_at(@object_start())
  }

  is_of_event and @is_asserted(form)
}

// Unlike the other verbs, "lapse" is mostly said of its subject. Returns none where it isn't.
fn Clause.lapsing_subject(self, form: Form) -> Referent? {
  if not @tokens[@at].text.starts_with("laps") or form is :noun { return none }

  verbs_at = @verbs_start()
  is_passive = form is :past and @has_any(verbs_at, @at, be_verbs)
  is_adjective = verbs_at == @at and @has(@at + 1, ["rights", "entitlements", "shares"])
  has_object = @has_determiner(@at + 1) and not @tokens[@at + 1].starts_line()
  if is_passive or is_adjective or has_object { return none }

  // "Unclaimed dividends" and "any offer not accepted" are only part of an event.
  start = @find_last(verbs_at, [",", ";", ":", "that", "and", "so"]) else @start
  is_part = @has_any(start, verbs_at, ["unclaimed", "unexercised", "not"])
    and (@has(start + 1, be_verbs) or not @has_any(start, verbs_at, stating_verbs))
  if is_part { :something_else } else { referents.subject(@tokens, @phrases, @start, verbs_at) }
}

// The object is further on in "has withdrawn from the merger", "has cancelled, at once, its bid"
// and "decided against proceeding with the split".
fn Clause.object_start(self) -> Int {
  next = @word_end()
  if @has(next, ["from"]) and @verbs_start() < @at { return next + 1 }
  if @has(next, ["proceeding", "going"]) and @find_first(next, ["with"]) is some(at) {
    return at + 1
  }

  if @has(next, [","]) and @find_first(next + 1, [","]) is some(comma) { return comma + 1 }
  @adverbial_end(next) else next
}

// Returns where "until further notice" or "for now" ends, if the verb's object comes after it.
fn Clause.adverbial_end(self, start: Int) -> Int? {
  if not @has(start, ["until", "with", "for", "in", "on", "as", "without"]) { return none }

  for at in start + 2..min(start + 8, @end) {
    if @has(at, ["and", "or", "but", ";"]) or @has(at, stating_verbs) { break }
    follows_ending = @has(at - 1, ["notice", "effect", "being", "now", "future", "full"])
    is_object = (@has(at, ["its", "their", "our"]) and not @has(at - 1, prepositions))
      or (@has(at, ["the"]) and @tokens[at - 1].kind is :digits and not @tokens[at].starts_line())
      or (follows_ending and @tokens[at].kind is :word | :digits)
    if is_object { return at }
  }

  none
}

fn Clause.has_word_after(self) -> Bool {
  @word_end() < @end and not @has(@word_end(), [".", ",", ";", "!", "effective"])
}

// These make a fact of a noun, as in "confirms the cancellation of".
const confirming_verbs: [Str] = ["announce", "announces", "announced", "confirms", "approved"]

// "Status: CANCELLED", or a word that stands alone, as in "*** CANCELLED ***"
fn Clause.is_status(self, form: Form) -> Bool {
  var marks_at = @at
  while marks_at > @start and @tokens[marks_at - 1].kind is :mark { marks_at -= 1 }
  if @has(marks_at - 1, ["status"]) {
    return @tokens[marks_at - 1].starts_line() or not @has(marks_at - 2, ["trading", "listing"])
  }

  if form is not :past or not @ends_field() { return false }
  opens_line = marks_at == @start or @tokens[marks_at..@at + 1].any(token => token.starts_line())
  if opens_line and not @has_any(marks_at, @at, [":"]) { return @verbs_start() == @at }
  if not @has_any(marks_at, @at, [":", "|", "-", "(", "["]) { return false }

  // "Old certificates: cancelled" is about something else.
  line = @start + (@tokens[@start..marks_at].find_last_where(token => token.starts_line()) else 0)
  referents.subject(@tokens, @phrases, line, marks_at) != :something_else
}

// Whether no word goes on from the one at `at`, and it isn't the caption in "Cancelled: no".
fn Clause.ends_field(self) -> Bool {
  next = @tokens[@word_end()..@end].first() else return true
  value = @tokens[@word_end()..@end].first_where(token => token.kind is not :mark)
  is_denied =
    next.is_one_of([":", "|"]) and value is some(word) and word.is_one_of(["no", "n", "none"])
  (next.is_punctuation() or next.starts_line()) and not is_denied
}

const paying_verbs: [Str] = [
  "pay", "paying", "declare", "declaring", "declared", "recommend", "recommending", "recommended",
  "propose", "proposing", "proposed",
]

// Whether the "not" at `at` begins "not recommend a final dividend" or "not to pay any dividend".
fn Clause.declines_dividend(self) -> Bool {
  var verb_at = @at + 1
  while @has(verb_at, ["to", "be", "intend", "plan"]) { verb_at += 1 }
  if not @has(verb_at, paying_verbs) { return false }

  is_for_some_shares = @find_first(verb_at, ["treasury", "fractional", "and", ","]) is some(at)
    and @has(at, ["treasury", "fractional"])
  referents.object(@tokens, @phrases, verb_at + 1, @end) == :dividend
    and not is_for_some_shares
    and @at_denial().is_asserted(:base)
}

// Moves to the "no" of "no longer", which would otherwise be taken for a hedge before the denial.
fn Clause.at_denial(self) -> Clause {
  if @at > @start and @has(@at, ["longer"]) { Clause { ..self, at: @at - 1 } } else { self }
}

// With one of these, a sentence is about only some dividends, or later ones.
const limiting_words: [Str] = ["under", "below", "less", "unclaimed", "further", "other"]

// Whether `at` is the denial in "the dividend will not be paid".
fn Clause.withholds_dividend(self) -> Bool {
  denial = @at_denial()
  @ends_in_payment(@at + 1)
    and not @has_any(@start, @at, limiting_words)
    and referents.subject(@tokens, @phrases, @start, denial.verbs_start()) == :dividend
    and denial.is_asserted(:base)
}

// Whether `at` begins "no special dividend will be paid".
fn Clause.pays_no_dividend(self) -> Bool {
  verbs_at = @find_first(@at, stating_verbs) else return false
  is_one_name = not @has_any(@at + 1, verbs_at, ["on", "of", "to", "from", ",", ":", "."])
  is_one_name
    and not @has_any(@at, verbs_at, limiting_words)
    and @ends_in_payment(verbs_at + 1)
    and referents.object(@tokens, @phrases, @at + 1, verbs_at) == :dividend
    and @is_asserted(:base)
}

// Whether the words from `start` are "be paid" or the like, for all holders and in any case.
fn Clause.ends_in_payment(self, start: Int) -> Bool {
  var at = start
  while @has(at, be_verbs) { at += 1 }
  @has(at, ["paid", "declared", "recommended", "proposed"])
    and (at + 1 == @end or @has(at + 1, [".", ",", ";", "for", "this", "because"]))
}

// Each of these begins a group of verbs that states something, as in "has been cancelled".
const stating_verbs: [Str] = [
  "is", "are", "was", "were", "has", "had", "will", "shall", "does", "do", "doesn", "don", "won",
]

const inner_words: [Str] = [
  "be", "been", "being", "have", "now", "hereby", "also", "just", "since", "today", "therefore",
  "then", "not", "never", "t", "'", "may", "might", "can", "cannot", "could", "would",
]

// Returns where the verbs and adverbs before `at` begin, as in "may be amended or terminated".
fn Clause.verbs_start(self) -> Int {
  var at = @at
  while at > @start and not (at < @at and @has(at, stating_verbs)) {
    word = @tokens[at - 1]
    if @has(at - 1, ["and", "or", ","])
        and at - 2 >= @start
        and @tokens[at - 2].text.ends_with("ed") {
      at -= 2
    } else if word.is_one_of(stating_verbs)
        or word.is_one_of(inner_words)
        or word.text.ends_with("ly") {
      at -= 1
    } else {
      break
    }
  }

  at
}

const hedges: [Str] = [
  "not", "no", "never", "t", "without", "may", "might", "can", "cannot", "could", "would", "should",
  "right", "entitled", "option", "discretion", "ability", "able", "power", "authority",
  "authorized", "authorised", "permitted", "permits", "allowed", "allows", "free", "considering",
  "wish", "how",
]

fn Clause.is_hedge(self, at: Int) -> Bool {
  is_month = @has(at, ["may"])
    and (@has(at - 1, ["in", "on", "of", "th", "the", "its"])
      or @tokens.get(at - 1)?.kind == :digits
      or @tokens.get(at + 1)?.kind == :digits)
  is_choice = @has(at, ["accept", "approve"]) and @has(at + 1, ["or"])
  is_choice or (@has(at, hedges) and not is_month and not @has(at - 2, ["exercised"]))
}

fn Clause.has_hedge(self, start: Int) -> Bool {
  for at in start..@at {
    if @is_hedge(at) { return true }
  }

  false
}

const deciding_words: [Str] = [
  "agreed", "decided", "resolved", "voted", "elected", "determined", "exercised", "decision", "had",
  "but",
]

fn Clause.is_decided(self) -> Bool {
  @find_last(@at, deciding_words) is some(at) and not @has_hedge(at)
}

// Whether the sentence says that the thing happens, and not that it may, or that it doesn't.
fn Clause.is_asserted(self, form: Form) -> Bool {
  // In "may, at its option, cancel" or "the right to cancel", the hedge can be anywhere before.
  hedged_from = if @is_finite(form) {
    @verbs_start()
  } else {
    @find_last(@at, deciding_words) else @start
  }

  is_instruction = @at == @start + 1 and @has(@start, ["to"])
  not @has_hedge(hedged_from) and not is_instruction and not @is_conditional(@is_done(form))
}

fn Clause.is_finite(self, form: Form) -> Bool {
  verbs_at = @verbs_start()
  @has_any(verbs_at, @at, stating_verbs)
    or (form is :past | :present and not @has_any(verbs_at, @at, ["be", "being"]))
}

fn Clause.is_done(self, form: Form) -> Bool {
  if not @is_finite(form) { return @is_decided() }
  form is :gerund or (form is :past and not @has_any(@verbs_start(), @at, ["is", "are", "be"]))
}

// What's already done depends only on an "if" in its own clause, as in "if Acme cancelled it".
fn Clause.is_conditional(self, is_done: Bool) -> Bool {
  for at in reverse @start..@at {
    opens_condition = @has(at, ["if", "unless", "whether"])
      or (@has(at, ["that"]) and @has(at - 1, ["event", "risk", "possibility", "possible"]))
      or (@has(at, ["event", "case"])
        and (@has(at - 1, ["in"]) or @has(at - 2, ["in"]))
        and not (@has(at - 1, ["any"]) and @has(at + 1, [","])))
    if opens_condition { return true }
    if (@has(at, ["that"]) and not @is_inside_opening(at))
        or (is_done and (@has(at, [";"]) or referents.parts_clauses(@tokens, at))) {
      break
    }
  }

  not is_done and @has_condition_after()
}

fn Clause.has_condition_after(self) -> Bool {
  for at in @at..@end {
    is_in_date = @tokens.get(at - 1)?.kind == :digits and @tokens.get(at + 1)?.kind == :digits
    if @has(at, ["if", "unless"]) { return true }
    if @has(at, [",", ";", "but", "until", "will", "may"]) and not is_in_date { break }
  }

  false
}

// Whether `tokens[at]` is in an opening clause that ends before the verb, as the "that" is in "if
// it finds that costs rose, it will cancel".
fn Clause.is_inside_opening(self, at: Int) -> Bool {
  @find_first(@start, [","]) is some(comma) and at + 1 < comma < @at and @has(@start, ["if"])
}
