// Follows the rules from each passage of a notice to its row. The harm to avoid is a row that some
// part of its own notice contradicts. `Verdict.of` has the claims that cover boilerplate too, such
// as the one on reverse splits.
import ./boilerplate
import ./dates { DateOrder }
import ./findings { Findings, dates_in, meanings_in, ratios_in }
import ./mail { Passage }
import ./phrases { Finder }
import ./ratio_wording { RatioMention }
import ./roles { Mention }
import ./share_ratio
import ./terms { Terms }
import ./verdict { Verdict }

spec fn respects_date(terms: Terms, mention: Mention) -> Bool {
  if mention.date is :exact(date) { terms.schedule.date(mention.role) == date } else { true }
}

// A dividend's notice may have ratios that aren't its own.
spec fn respects_ratio(terms: Terms, mention: RatioMention) -> Bool {
  (terms.event is :dividend and mention.topic is not :shares_paid)
    or (terms.ratio is some(ratio) and share_ratio.stands_for(terms.event, mention, ratio))
}

// `passage` is any subject or text part of the notice, with its boilerplate cut out.
pub proof fn no_passage_contradicts_its_row(
  texts: [Passage],
  finder: Finder,
  order: DateOrder?,
  passage: Passage,
  row: Verdict,
) {
  require boilerplate.separate(texts, finder).rest.has(passage)
  require Verdict.of(texts, finder, order) returns row

  claim not meanings_in(passage, finder).has(:called_off)
  claim dates_in(passage, finder, order).all(mention => respects_date(row.terms, mention))
  claim ratios_in(passage, finder, order).all(mention => respects_ratio(row.terms, mention))

  findings = Findings.of(boilerplate.separate(texts, finder).rest, finder, order)
  prove findings.includes(passage, finder, order)
  no_finding_contradicts_its_terms(findings, row.terms)
}

proof fn no_finding_contradicts_its_terms(findings: Findings, terms: Terms) {
  require Terms.of(findings) returns terms

  claim not findings.meanings.has(:called_off)
  claim findings.dates.all(mention => respects_date(terms, mention))
  claim findings.ratios.all(mention => respects_ratio(terms, mention))
}
