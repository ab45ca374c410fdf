// Collects all that a notice says, without judging it.
import ./cancellations
import ./catalog { Meaning }
import ./classify
import ./dates { DateOrder }
import ./mail { Passage }
import ./numbers
import ./phrases { Finder }
import ./ratio_wording { RatioMention }
import ./roles { Mention }
import ./tokens

pub data Findings {
  meanings: List<Meaning> = [],
  hints_at_reverse: Bool = false,
  dates: List<Mention> = [],
  ratios: List<RatioMention> = [],
}

// Each text is searched on its own, so nothing is pieced together from a subject and a body.
pub fn Findings.of(texts: [Passage], finder: Finder, order: DateOrder?) -> Findings {
  claim result.hints_at_reverse
    == texts.any(passage => classify.hints_at_reverse(tokens.fold(passage.text)))

  var findings = Findings {}
  for passage in texts {
    folded = tokens.fold(passage.text)
    if classify.hints_at_reverse(folded) { findings.hints_at_reverse = true }

    all = tokens.tokenize(folded)
    found = finder.find_all(all)
    findings.meanings.append(found.map(phrase => phrase.meaning))
    if cancellations.calls_off(all, found, passage.is_subject) {
      findings.meanings.push(:called_off)
    }

    written_dates = dates.find_all(all, order)
    findings.dates.append(roles.mentions(all, found, written_dates))
    findings.ratios.append(ratio_wording.mentions(all, found, numbers.find_all(all, written_dates)))
  }

  findings
}
