// Follows the rules from each passage of a notice to its terms. The harm to avoid is a row that
// some part of its own notice contradicts.
import ./catalog { Meaning }
import ./dates { DateOrder }
import ./findings { Findings, dates_in, meanings_in, ratios_in }
import ./mail { Passage }
import ./phrases { Finder }
import ./ratio_wording { RatioMention }
import ./roles { Mention }
import ./share_ratio
import ./terms { Terms }
import ./tokens

spec fn respects_phrase(terms: Terms, meaning: Meaning) -> Bool {
  meaning is not :called_off and not (meaning is :event(:reverse_split) and terms.event is :split)
}

spec fn respects_date(terms: Terms, mention: Mention) -> Bool {
  if mention.date is :exact(date) { terms.schedule.date(mention.role) == date } else { true }
}

// A dividend's notice may have ratios that aren't its own.
spec fn respects_ratio(terms: Terms, mention: RatioMention) -> Bool {
  (terms.event is :dividend and mention.topic is not :shares_paid)
    or (terms.ratio is some(ratio) and share_ratio.stands_for(terms.event, mention, ratio))
}

pub proof fn no_passage_contradicts_its_terms(
  texts: [Passage],
  finder: Finder,
  order: DateOrder?,
  passage: Passage,
  terms: Terms,
) {
  require texts.has(passage), Terms.of(Findings.of(texts, finder, order)) returns terms

  claim meanings_in(passage, finder).all(meaning => respects_phrase(terms, meaning))
  claim dates_in(passage, finder, order).all(mention => respects_date(terms, mention))
  claim ratios_in(passage, finder, order).all(mention => respects_ratio(terms, mention))
  claim if terms.event is :split {
    folded = tokens.fold(passage.text)
    not folded.contains("reverse") and not folded.contains("consolidation")
  }

  findings = Findings.of(texts, finder, order)
  prove findings.includes(passage, finder, order)
  no_finding_contradicts_its_terms(findings, terms)
}

proof fn no_finding_contradicts_its_terms(findings: Findings, terms: Terms) {
  require Terms.of(findings) returns terms

  claim findings.meanings.all(meaning => respects_phrase(terms, meaning))
  claim findings.dates.all(mention => respects_date(terms, mention))
  claim findings.ratios.all(mention => respects_ratio(terms, mention))
}
