// Collects all that a notice says, without judging it.
import time { Date }
import ./cancellations
import ./catalog { Meaning }
import ./corrections { Correction }
import ./dates { DateOrder }
import ./effective
import ./mail { Passage }
import ./numbers
import ./payout_signs
import ./phrases { Finder }
import ./ratio_wording { RatioMention }
import ./reverse_hints
import ./roles { Mention }
import ./tokens

pub data Findings {
  meanings: List<Meaning> = [],
  names_event_in_full: Bool = false,
  hints_at_reverse: Bool = false,
  denies_reverse: Bool = false,
  has_factor: Bool = false,  // A number follows "factor" or "ratio".
  mentions_cash: Bool = false,
  offers_shares: Bool = false,
  dates: List<Mention> = [],
  corrections: List<Correction> = [],
  effective_dates: List<Date> = [],
  ratios: List<RatioMention> = [],
}

// These say what the readers find in one passage. The readers themselves are only tested.
pub spec fn meanings_in(passage: Passage, finder: Finder) -> [Meaning] {
  opaque
  all = tokens.tokenize(tokens.fold(passage.text))
  found = finder.find_all(all)
  is_called_off = cancellations.calls_off(all, found, passage.is_subject)
  found.map(phrase => phrase.meaning) + if is_called_off { [Meaning.called_off] } else { [] }
}

pub spec fn dates_in(passage: Passage, finder: Finder, order: DateOrder?) -> [Mention] {
  opaque
  all = tokens.tokenize(tokens.fold(passage.text))
  roles.mentions(all, finder.find_all(all), dates.find_all(all, order))
}

spec fn corrections_in(passage: Passage, finder: Finder, order: DateOrder?) -> [Correction] {
  opaque
  all = tokens.tokenize(tokens.fold(passage.text))
  corrections.find_all(all, finder.find_all(all), dates.find_all(all, order))
}

spec fn effective_dates_in(passage: Passage, order: DateOrder?) -> [Date] {
  opaque
  all = tokens.tokenize(tokens.fold(passage.text))
  effective.find_all(all, dates.find_all(all, order))
}

pub spec fn ratios_in(passage: Passage, finder: Finder, order: DateOrder?) -> [RatioMention] {
  opaque
  all = tokens.tokenize(tokens.fold(passage.text))
  written_numbers = numbers.find_all(all, dates.find_all(all, order))
  ratio_wording.mentions(all, finder.find_all(all), written_numbers)
}

spec fn names_event_in_full_in(passage: Passage, finder: Finder) -> Bool {
  all = tokens.tokenize(tokens.fold(passage.text))
  phrases.names_event_in_full(all, finder.find_all(all))
}

spec fn hints_at_reverse_in(passage: Passage) -> Bool {
  folded = tokens.fold(passage.text)
  reverse_hints.has_any(folded, tokens.tokenize(folded))
}

spec fn denies_reverse_in(passage: Passage, finder: Finder) -> Bool {
  all = tokens.tokenize(tokens.fold(passage.text))
  reverse_hints.has_denial(all, finder.find_all(all))
}

spec fn has_factor_in(passage: Passage, finder: Finder, order: DateOrder?) -> Bool {
  all = tokens.tokenize(tokens.fold(passage.text))
  written_numbers = numbers.find_all(all, dates.find_all(all, order))
  ratio_wording.has_factor(all, finder.find_all(all), written_numbers)
}

spec fn mentions_cash_in(passage: Passage) -> Bool {
  payout_signs.mentions_cash(tokens.tokenize(tokens.fold(passage.text)))
}

spec fn offers_shares_in(passage: Passage, finder: Finder) -> Bool {
  all = tokens.tokenize(tokens.fold(passage.text))
  payout_signs.offers_shares(all, finder.find_all(all))
}

pub spec fn Findings.includes(self, passage: Passage, finder: Finder, order: DateOrder?) -> Bool {
  meanings_in(passage, finder).all(meaning => @meanings.has(meaning))
    and dates_in(passage, finder, order).all(date => @dates.has(date))
    and ratios_in(passage, finder, order).all(ratio => @ratios.has(ratio))
}

// Each text is searched on its own, so nothing is pieced together from a subject and a body.
pub fn Findings.of(texts: [Passage], finder: Finder, order: DateOrder?) -> Findings {
  claim result.hints_at_reverse == texts.any(passage => hints_at_reverse_in(passage))

  // All that's found in any passage is kept, in order, and nothing is added.
  claim result.dates == texts.flat_map(passage => dates_in(passage, finder, order))
  claim result.corrections == texts.flat_map(passage => corrections_in(passage, finder, order))
  claim result.effective_dates == texts.flat_map(passage => effective_dates_in(passage, order))
  claim result.ratios == texts.flat_map(passage => ratios_in(passage, finder, order))
  claim result.meanings == texts.flat_map(passage => meanings_in(passage, finder))
  claim result.names_event_in_full == texts.any(passage => names_event_in_full_in(passage, finder))
  claim result.denies_reverse == texts.any(passage => denies_reverse_in(passage, finder))
  claim result.has_factor == texts.any(passage => has_factor_in(passage, finder, order))
  claim result.mentions_cash == texts.any(passage => mentions_cash_in(passage))
  claim result.offers_shares == texts.any(passage => offers_shares_in(passage, finder))

  claim every passage in texts { result.includes(passage, finder, order) }

  var findings = Findings {}
  for done, passage in texts {
    invariant findings.dates == texts[..done].flat_map(each => dates_in(each, finder, order))
    invariant findings.corrections
      == texts[..done].flat_map(each => corrections_in(each, finder, order))
    invariant findings.effective_dates
      == texts[..done].flat_map(each => effective_dates_in(each, order))
    invariant findings.ratios == texts[..done].flat_map(each => ratios_in(each, finder, order))
    invariant findings.meanings == texts[..done].flat_map(each => meanings_in(each, finder))

    folded = tokens.fold(passage.text)
    all = tokens.tokenize(folded)
    if reverse_hints.has_any(folded, all) { findings.hints_at_reverse = true }

    found = finder.find_all(all)
    findings.meanings.append(found.map(phrase => phrase.meaning))
    if cancellations.calls_off(all, found, passage.is_subject) {
      findings.meanings.push(:called_off)
    }

    if phrases.names_event_in_full(all, found) { findings.names_event_in_full = true }
    if reverse_hints.has_denial(all, found) { findings.denies_reverse = true }
    findings.mentions_cash = findings.mentions_cash or payout_signs.mentions_cash(all)
    findings.offers_shares = findings.offers_shares or payout_signs.offers_shares(all, found)

    written_dates = dates.find_all(all, order)
    findings.dates.append(roles.mentions(all, found, written_dates))
    findings.corrections.append(corrections.find_all(all, found, written_dates))
    findings.effective_dates.append(effective.find_all(all, written_dates))

    written_numbers = numbers.find_all(all, written_dates)
    findings.ratios.append(ratio_wording.mentions(all, found, written_numbers))
    if ratio_wording.has_factor(all, found, written_numbers) { findings.has_factor = true }
  }

  proof includes_every_passage(findings, texts, finder, order)
  findings
}

proof fn includes_every_passage(
  findings: Findings,
  texts: [Passage],
  finder: Finder,
  order: DateOrder?,
) {
  require findings.dates == texts.flat_map(passage => dates_in(passage, finder, order))
  require findings.ratios == texts.flat_map(passage => ratios_in(passage, finder, order))
  require findings.meanings == texts.flat_map(passage => meanings_in(passage, finder))
  claim every passage in texts { findings.includes(passage, finder, order) }
}
