// Tells where one of the catalog's phrases for a stopped event is only small print. Such a phrase
// needs no event beside it, so it counts unless its sentence plainly excuses it.
part of cancellations

fn is_small_print(tokens: [Token], phrases: [Found], phrase: Found) -> Bool {
  at = key_word(tokens, phrase)
  sentence = Clause.around(tokens, phrases, at)
  statement = sentence.narrowed(phrase)
  if statement.is_supposed() or sentence.is_answered_no(phrase.end) { return true }

  match stopping_form(tokens, at) {
    some(:noun) => statement.noun_may_happen()
      or (sentence.has(at + 1, ["of"]) and sentence.has_other_object(at + 2))
    none if is_denial(tokens, at) or tokens[at].text == "no" => {
      is_limited = statement.is_for_some_shares() or sentence.denies_other(phrase.end)
      is_limited or statement.denial_may_happen(phrase.end)
    }
    form => statement.verb_may_happen(form else :past) or sentence.stops_other()
  }
}

// Returns the position of the phrase's stopping word or denial, or else of its last word.
fn key_word(tokens: [Token], phrase: Found) -> Int {
  for at in phrase.start..phrase.end {
    is_key = stopping_form(tokens, at) is not none or is_denial(tokens, at)
    if is_key or tokens[at].text == "no" { return at }
  }

  phrase.end - 1
}

// Leaves out the sentence's other statements, since an "if" or a "may" in them excuses nothing.
fn Clause.narrowed(self, phrase: Found) -> Clause {
  var start = max(phrase.start, @start), end = min(phrase.end, @end)
  while start > @start and not @opens_statement(start) { start -= 1 }
  while end < @end and not @closes_statement(end) { end += 1 }
  Clause { ..self, start, end }
}

fn Clause.opens_statement(self, at: Int) -> Bool {
  follows_comma = @has(at - 1, [","])
  @has(at, [";", "because", "but", "please"])
    or (@has(at, ["as", "since"]) and @has_determiner(at + 1))
    or (follows_comma and (@has(at, ["so"]) or @has(@start, ["even", "whether"])))
    or @is_dash(at)
    or (grammar.follows_whole_line(@tokens, at) and @line_opens_statement(at))
}

// Captions and headlines have no stops between them.
fn Clause.line_opens_statement(self, at: Int) -> Bool {
  if @has(at, stating_verbs) { return false }

  above = @tokens[@start..at]
  line = above[above.find_last_where(token => token.starts_line()) else 0..]
  line.any(token => token.is_one_of([":", "|"]))
    or (@has_determiner(at) and not @has_any(at, @at, [","]))
    or (@at - at <= 1 and @verbs_start() == @at and not is_denial(@tokens, @at))
}

fn Clause.closes_statement(self, at: Int) -> Bool {
  if @tokens[at].starts_line() and @has(at, ["if", "unless"]) {
    return @has_any(at, @end, [","])  // "If you have questions, call us."
  }

  @has(at, ["and", "so", "even", "because"]) or @is_dash(at) or grammar.starts_new_line(@tokens, at)
}

fn Clause.is_dash(self, at: Int) -> Bool { @has(at, ["-"]) and not is_joined_at(@tokens, at) }

// "any postponement", "any adjourned or postponed meeting" or "should it be postponed"
fn Clause.is_supposed(self) -> Bool {
  @has(@at - 1, ["any", "possible", "potential"])
    or (@has(@at - 1, ["or"]) and @has(@at - 3, ["any"]))
    or (@has(@start, ["should"]) and @has(@at - 1, ["be"]))
}

// "Postponed: no", but not "Postponed: no new date is set"
fn Clause.is_answered_no(self, end: Int) -> Bool {
  colon = if @has(end, [":", "|"]) { end } else { end + 1 }
  @has(colon, [":", "|"])
    and @has(colon + 1, ["no", "n", "none"])
    and Clause { ..self, at: colon + 1 }.ends_field()
}

// "may, at its option, decide", but not "as you may know," or "we can confirm"
fn Clause.follows_modal(self) -> Bool {
  decided_at = @find_last(@at, deciding_words) else @start
  for at in max(decided_at, @find_last(@at, ["that"]) else @start)..@at {
    is_modal = @has(at, ["may", "might"])
      or (@has(at, ["can", "could", "would"])
        and not @has(at + 1, ["not", "no", "'", "t", "like", "now", "confirm"]))
    is_in_reach =
      @has(at + 1, [","]) or @has(@at - 1, ["or"]) or not @has_any(at, @at, [",", "and"])
    if is_modal and is_in_reach and @is_hedge(at) { return true }
  }

  false
}

fn Clause.verb_may_happen(self, form: Form) -> Bool {
  needs_modal = not @is_finite(form) or @has(@at - 1, ["or"])  // "may be withdrawn or postponed"
  @has_hedge(@verbs_start())
    or (needs_modal and @follows_modal())
    or @is_conditional(@is_done(form))
}

fn Clause.denial_may_happen(self, end: Int) -> Bool {
  has_verb_after = @has(end, stating_verbs)  // "no dividend will be paid"
  verb = if has_verb_after { Clause { ..self, at: end + 1 } } else { self }
  is_stated = has_verb_after or @is_finite(:base)
  is_optional = @has(@at + 1, ["to"]) and @is_hedge(@at - 1)  // "the right not to"
  (not is_stated and (is_optional or @follows_modal()))
    or @has(end, ["without"])
    or verb.is_conditional(@is_done(:base))
}

// "The" takes it for a fact, as in "if you have questions about the postponement", unless it's
// named as what something leads to.
fn Clause.noun_may_happen(self) -> Bool {
  start = if @has(@at - 2, ["notice"]) { @at - 2 } else { @at }
  lead = if @has_determiner(start - 1) { start - 2 } else { start - 1 }
  if @has(start - 1, ["no"]) or (@has(lead, ["to"]) and @has(lead - 1, ["subject"])) { return true }
  if @has(lead, ["following", "after"]) { return false }
  if @has(lead, ["of"]) and @has(lead - 1, ["event", "case", "risk", "possibility"]) { return true }

  is_definite = @has_any(max(start - 2, @start), max(start, @start), ["the", "this", "its", "our"])
  is_outcome = @has(lead - 1, ["result", "results", "lead", "leads", "rise", "may", "could"])
  has_modal_after = @has(@at + 1, ["may", "might", "could"]) and @is_hedge(@at + 1)
  if is_definite and not is_outcome { return false }

  is_term = @has(lead, ["on", "upon"]) and @has_any(@start, @end, ["may", "would", "payable"])
  is_term or has_modal_after or @follows_modal() or @is_conditional(is_done: false)
}

fn Clause.has_other_object(self, start: Int) -> Bool {
  referents.is_other_object(@tokens, @phrases, start, @end)
}

fn Clause.has_other_subject(self) -> Bool {
  verbs_at = @verbs_start()
  start = if @has(verbs_at, ["being"]) { max(verbs_at - 1, @start) } else { @start }
  referents.is_other_subject(@tokens, @phrases, start, verbs_at)
}

// "Trading has been suspended", "Acme postpones its forecast" or "Old certificates: rescinded"
fn Clause.stops_other(self) -> Bool {
  verbs_at = @verbs_start()
  if @has_any(verbs_at, @at, be_verbs) { return @has_other_subject() }
  @has_other_object(@word_end()) or (verbs_at == @at and @has_other_subject())
}

// "Trading will not proceed", "will not proceed with the buyback" or "no dividend withholding tax"
fn Clause.denies_other(self, end: Int) -> Bool {
  if @has(end - 1, ["dividend"]) {
    return @has(end, ["withholding", "tax", "reinvestment", "equivalents", "rights", "entitlement"])
      and not @tokens[end].starts_line()
  }

  if @has(end, ["with"]) { @has_other_object(end + 1) } else { @has_other_subject() }
}

// "on treasury shares", "on shares held in treasury" or "to holders who sell"
fn Clause.is_for_some_shares(self) -> Bool {
  if @has_any(@at, @end, ["old", "existing", "including"]) { return false }

  start = @find_last(@at, [",", "and", "that"]) else @start
  for at in start..(@find_first(@at, [",", ";", "as"]) else @end) {
    precedes_shares = has_at(@tokens, at + 1, ["share", "shares", "stock", "units", "entitlements"])
    is_recipient =
      @has_any(max(at - 5, @start), at, ["on", "respect"]) or @has(at - 1, ["to", "for"])
    is_limit = match @tokens[at].text {
      "treasury" if @has(at - 1, ["in"]) => true
      "treasury" | "fractional" | "unvested" => precedes_shares and (at < @at or is_recipient)
      "own" | "new" => precedes_shares and at > @at and is_recipient
      "fractions" | "abroad" => @has(at - 1, ["on", "holders", "shareholders"])
      "bought" | "sold" | "buy" | "sell" => at > @at and @has(at - 1, ["shares", "who"])
      "by" => @has(at - 1, ["held", "owned"]) and @has(at + 2, ["company", "issuer"])
      else => false
    }

    if is_limit { return true }
  }

  false
}
