// Settles a notice's terms from all but its boilerplate. Boilerplate adds nothing to a row, but it
// can still stop one that would break a rule that must always hold.
import time { Date }
import ./boilerplate
import ./cancellations
import ./catalog { Meaning }
import ./dates { DateOrder }
import ./doubts { Doubt }
import ./events { Event }
import ./findings { Findings }
import ./mail { Passage }
import ./phrases { Finder, Found }
import ./reverse_hints
import ./schedule
import ./terms { Terms }
import ./tokens

// `effective` is the earliest effective date.
pub data Verdict { terms: Terms, effective: Date? }

pub fn Verdict.of(texts: [Passage], finder: Finder, order: DateOrder?) -> Verdict {
  parts = boilerplate.separate(texts, finder)
  stated = Findings.of(parts.rest, finder, order)
  terms = Terms.of(stated)
  if not parts.boilerplate.is_empty() {
    passed_over = Findings.of(parts.boilerplate, finder, order)
    if passed_over.meanings.has(:called_off)
        and parts.boilerplate.any(
          passage => calls_off_own_event(passage, stated.meanings, finder)
        ) {
      fail Doubt.called_off
    }

    // The texts are searched whole, since a phrase can run from one paragraph into the next.
    if terms.event is :split and texts.any(passage => mentions_reverse_split(passage, finder)) {
      fail Doubt.may_be_reverse_split
    }

    schedule.refuse_second_dates(stated.dates + passed_over.dates)
  }

  Verdict { terms, effective: stated.effective_dates.min() }
}

fn mentions_reverse_split(passage: Passage, finder: Finder) -> Bool {
  all = tokens.tokenize(tokens.fold(passage.text))
  finder.find_all(all).any(phrase => phrase.meaning is :event(:reverse_split))
    or reverse_hints.has_any(all)
    or reverse_hints.has_word_near_shares(all)
}

// `stated` has the phrases in the rest of the notice. A phrase for any other kind of event is read
// as a name for something else, so that stopping it is small print.
fn calls_off_own_event(passage: Passage, stated: [Meaning], finder: Finder) -> Bool {
  all = tokens.tokenize(tokens.fold(passage.text))
  found = finder.find_all(all).map(phrase => {
    is_other = phrase.meaning is :event(event) and not may_be_own(event, stated)
    if is_other { Found { ..phrase, meaning: :nothing } } else { phrase }
  })

  cancellations.calls_off(all, found, is_subject: false)
}

fn may_be_own(event: Event, stated: [Meaning]) -> Bool {
  stated.any(meaning => match meaning {
    :event(:split | :reverse_split) => event is :split | :reverse_split
    :event(own) => event == own
    :share_dividend => event is :dividend | :split | :spinoff
    else => false
  })
}
