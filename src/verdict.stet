// Settles a notice's terms from all but its boilerplate. Boilerplate adds nothing to a row, but it
// can still stop one.
import time { Date }
import ./boilerplate
import ./cancellations
import ./catalog { Meaning }
import ./dates { DateOrder }
import ./doubts { Doubt }
import ./events { Event, Role }
import ./findings { Findings }
import ./mail { Passage }
import ./phrases { Finder, Found }
import ./reverse_splits
import ./schedule
import ./terms { Terms }
import ./tokens

// `effective` is the earliest effective date.
pub data Verdict { terms: Terms, effective: Date? }

pub fn Verdict.of(texts: [Passage], finder: Finder, order: DateOrder?) -> Verdict {
  spec parted = boilerplate.separate(texts, finder)
  spec has_boilerplate = not parted.boilerplate.is_empty()
  spec in_rest = Findings.of(parted.rest, finder, order)
  spec in_boilerplate = Findings.of(parted.boilerplate, finder, order)
  spec all_dates = in_rest.dates + in_boilerplate.dates
  spec all_corrections = in_rest.corrections + in_boilerplate.corrections

  // The terms and the effective date are those of the rest alone, and so is its reason for review.
  claim if succeeds {
    Findings.of(parted.rest, finder, order) returns _
      and Terms.of(in_rest) returns settled
      and result.terms == settled
      and result.effective == in_rest.effective_dates.min()
  }

  claim if Terms.of(in_rest) fails doubt { fails doubt }

  // Only four things then stop a row: boilerplate that calls off the event, has a sign of a reverse
  // split or gives a role a second date, and a correction whose date isn't in the row.
  claim if Terms.of(in_rest) returns settled {
    if has_boilerplate and is_called_off_in(parted.boilerplate, in_rest.meanings, finder, order) {
      fails Doubt.called_off
    } else if has_boilerplate
        and settled.event is :split
        and reverse_splits.has_sign(Findings.of(texts, finder, order)) {
      fails Doubt.may_be_reverse_split
    } else if has_boilerplate and schedule.refuse_second_dates(all_dates) fails doubt {
      fails doubt
    } else if settled.schedule.refuse_new_dates(all_corrections) fails doubt {
      fails doubt
    } else {
      succeeds
    }
  }

  // A row has no date that's only in boilerplate, and boilerplate hides no second date.
  claim if succeeds {
    every role: Role {
      if result.terms.schedule.date(role) is some(date) {
        schedule.states(in_rest.dates, role, date)
      }
    }
  }

  claim if schedule.has_conflict(all_dates) { fails }

  // Wherever a correction stands, no row is booked without its date.
  claim if succeeds {
    all_corrections.all(correction => schedule.has_date(result.terms.schedule, correction.date))
  }

  // No reverse split is hidden from a plain split's row, wherever it's mentioned.
  claim if succeeds and result.terms.event is :split {
    every passage in texts { not reverse_splits.is_shown_in(passage, finder, order) }
  }

  parts = boilerplate.separate(texts, finder)
  stated = Findings.of(parts.rest, finder, order)
  terms = Terms.of(stated)
  passed_over = Findings.of(parts.boilerplate, finder, order)
  if not parts.boilerplate.is_empty() {
    refuse_cancellation(parts.boilerplate, passed_over, stated, finder)
    refuse_reverse_split(texts, terms.event, finder, order)
    schedule.refuse_second_dates(stated.dates + passed_over.dates)
  } else {
    proof reverse_splits.no_passage_is_missed(texts, finder, order, stated)
  }

  terms.schedule.refuse_new_dates(stated.corrections + passed_over.corrections)
  Verdict { terms, effective: stated.effective_dates.min() }
}

// The texts are searched whole, since a phrase can run from one paragraph into the next.
fn refuse_reverse_split(texts: [Passage], event: Event, finder: Finder, order: DateOrder?) {
  claim if event is :split and reverse_splits.has_sign(Findings.of(texts, finder, order)) {
    fails Doubt.may_be_reverse_split
  } else {
    succeeds
  }

  claim if succeeds and event is :split {
    every passage in texts { not reverse_splits.is_shown_in(passage, finder, order) }
  }

  if event is not :split { return }
  whole = Findings.of(texts, finder, order)
  if reverse_splits.has_sign(whole) { fail Doubt.may_be_reverse_split }
  proof reverse_splits.no_passage_is_missed(texts, finder, order, whole)
}

// `passed_over` is what was found in these paragraphs of boilerplate, and `stated` in the rest.
fn refuse_cancellation(
  paragraphs: [Passage],
  passed_over: Findings,
  stated: Findings,
  finder: Finder,
) {
  if passed_over.meanings.has(:called_off)
      and paragraphs.any(passage => calls_off_own_event(passage, stated.meanings, finder)) {
    fail Doubt.called_off
  }
}

spec fn is_called_off_in(
  paragraphs: [Passage],
  stated: [Meaning],
  finder: Finder,
  order: DateOrder?,
) -> Bool {
  Findings.of(paragraphs, finder, order).meanings.has(:called_off)
    and paragraphs.any(passage => calls_off_own_event(passage, stated, finder))
}

// `stated` has the phrases in the rest of the notice. A phrase for any other kind of event is read
// as a name for something else, so that stopping it is small print.
fn calls_off_own_event(passage: Passage, stated: [Meaning], finder: Finder) -> Bool {
  all = tokens.tokenize(tokens.fold(passage.text))
  found = finder.find_all(all).map(phrase => {
    is_other = phrase.meaning is :event(event) and not may_be_own(event, stated)
    if is_other { Found { ..phrase, meaning: :nothing } } else { phrase }
  })

  cancellations.calls_off(all, found, is_subject: false)
}

fn may_be_own(event: Event, stated: [Meaning]) -> Bool {
  stated.any(meaning => match meaning {
    :event(:split | :reverse_split) => event is :split | :reverse_split
    :event(own) => event == own
    :share_dividend => event is :dividend | :split | :spinoff
    else => false
  })
}
