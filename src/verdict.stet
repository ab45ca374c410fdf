// Settles a notice's terms from all but its boilerplate. Boilerplate adds nothing to a row, but it
// can still stop one that would break a rule that must always hold.
import time { Date }
import ./boilerplate
import ./cancellations
import ./catalog { Meaning }
import ./dates { DateOrder }
import ./doubts { Doubt }
import ./events { Event, Role }
import ./findings { Findings, meanings_in, ratios_in }
import ./mail { Passage }
import ./phrases { Finder, Found }
import ./ratio_wording { RatioMention }
import ./schedule
import ./terms { Terms }
import ./tokens

// `effective` is the earliest effective date.
pub data Verdict { terms: Terms, effective: Date? }

pub fn Verdict.of(texts: [Passage], finder: Finder, order: DateOrder?) -> Verdict {
  spec parted = boilerplate.separate(texts, finder)
  spec has_boilerplate = not parted.boilerplate.is_empty()
  spec in_rest = Findings.of(parted.rest, finder, order)
  spec in_boilerplate = Findings.of(parted.boilerplate, finder, order)
  spec all_dates = in_rest.dates + in_boilerplate.dates
  spec all_corrections = in_rest.corrections + in_boilerplate.corrections

  // The terms and the effective date are those of the rest alone, and so is its reason for review.
  claim if succeeds {
    Terms.of(in_rest) returns settled
      and result.terms == settled
      and result.effective == in_rest.effective_dates.min()
  }

  claim if Terms.of(in_rest) fails doubt { fails doubt }

  // Only boilerplate that clashes with one of three rules, or a correction, then stops a row.
  claim if Terms.of(in_rest) returns settled {
    if has_boilerplate and is_called_off_in(parted.boilerplate, in_rest.meanings, finder, order) {
      fails Doubt.called_off
    } else if has_boilerplate
        and settled.event is :split
        and may_be_reverse_split(Findings.of(texts, finder, order)) {
      fails Doubt.may_be_reverse_split
    } else if has_boilerplate and schedule.refuse_second_dates(all_dates) fails doubt {
      fails doubt
    } else if settled.schedule.refuse_new_dates(all_corrections) fails doubt {
      fails doubt
    } else {
      succeeds
    }
  }

  // A row has no date that's only in boilerplate, and boilerplate hides no second date.
  claim if succeeds {
    every role: Role {
      if result.terms.schedule.date(role) is some(date) {
        schedule.states(in_rest.dates, role, date)
      }
    }
  }

  claim if schedule.has_conflict(all_dates) { fails }

  // Wherever a correction stands, no row is booked without its date.
  claim if succeeds {
    all_corrections.all(correction => schedule.has_date(result.terms.schedule, correction.date))
  }

  // No reverse split is hidden from a plain split's row, wherever it's mentioned.
  claim if succeeds and result.terms.event is :split {
    every passage in texts { not shows_reverse_split(passage, finder, order) }
  }

  parts = boilerplate.separate(texts, finder)
  stated = Findings.of(parts.rest, finder, order)
  terms = Terms.of(stated)
  passed_over = Findings.of(parts.boilerplate, finder, order)
  if not parts.boilerplate.is_empty() {
    if passed_over.meanings.has(:called_off)
        and parts.boilerplate.any(
          passage => calls_off_own_event(passage, stated.meanings, finder)
        ) {
      fail Doubt.called_off
    }

    // The texts are searched whole, since a phrase can run from one paragraph into the next.
    if terms.event is :split {
      whole = Findings.of(texts, finder, order)
      if may_be_reverse_split(whole) { fail Doubt.may_be_reverse_split }
      proof no_passage_is_missed(texts, finder, order, whole)
    }

    schedule.refuse_second_dates(stated.dates + passed_over.dates)
  } else {
    proof plain_split_is_clear(stated, terms)
    proof no_passage_is_missed(texts, finder, order, stated)
  }

  terms.schedule.refuse_new_dates(stated.corrections + passed_over.corrections)
  Verdict { terms, effective: stated.effective_dates.min() }
}

// A phrase for one, either of its two words, or a ratio that leaves a holder with fewer shares
spec fn shows_reverse_split(passage: Passage, finder: Finder, order: DateOrder?) -> Bool {
  folded = tokens.fold(passage.text)
  meanings_in(passage, finder).has(:event(:reverse_split))
    or folded.contains("reverse")
    or folded.contains("consolidation")
    or any mention in ratios_in(passage, finder, order) {
      mention.form is not :additional
        and mention.ratio is some(ratio)
        and ratio.new_shares < ratio.old_shares
    }
}

proof fn plain_split_is_clear(found: Findings, terms: Terms) {
  require Terms.of(found) returns terms
  claim if terms.event is :split { not may_be_reverse_split(found) }
}

proof fn no_passage_is_missed(
  texts: [Passage],
  finder: Finder,
  order: DateOrder?,
  found: Findings,
) {
  require Findings.of(texts, finder, order) returns _, found == Findings.of(texts, finder, order)
  claim if not may_be_reverse_split(found) {
    every passage in texts { not shows_reverse_split(passage, finder, order) }
  }

  prove every passage in texts { found.includes(passage, finder, order) }
}

spec fn is_called_off_in(
  paragraphs: [Passage],
  stated: [Meaning],
  finder: Finder,
  order: DateOrder?,
) -> Bool {
  Findings.of(paragraphs, finder, order).meanings.has(:called_off)
    and paragraphs.any(passage => calls_off_own_event(passage, stated, finder))
}

// Whether anything that was found would stop a plain split, as one that may be a reverse split.
fn may_be_reverse_split(found: Findings) -> Bool {
  found.meanings.has(:event(:reverse_split))
    or found.hints_at_reverse
    or found.ratios.any(mention => not keeps_shares(mention))
    or (found.has_factor and not found.ratios.any(adds_shares))
}

fn keeps_shares(mention: RatioMention) -> Bool {
  mention.ratio is some(ratio)
    and (mention.form is :additional or ratio.new_shares >= ratio.old_shares)
}

fn adds_shares(mention: RatioMention) -> Bool {
  mention.ratio is some(ratio)
    and (mention.form is :additional or ratio.new_shares > ratio.old_shares)
}

// `stated` has the phrases in the rest of the notice. A phrase for any other kind of event is read
// as a name for something else, so that stopping it is small print.
fn calls_off_own_event(passage: Passage, stated: [Meaning], finder: Finder) -> Bool {
  all = tokens.tokenize(tokens.fold(passage.text))
  found = finder.find_all(all).map(phrase => {
    is_other = phrase.meaning is :event(event) and not may_be_own(event, stated)
    if is_other { Found { ..phrase, meaning: :nothing } } else { phrase }
  })

  cancellations.calls_off(all, found, is_subject: false)
}

fn may_be_own(event: Event, stated: [Meaning]) -> Bool {
  stated.any(meaning => match meaning {
    :event(:split | :reverse_split) => event is :split | :reverse_split
    :event(own) => event == own
    :share_dividend => event is :dividend | :split | :spinoff
    else => false
  })
}
