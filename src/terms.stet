// Settles a notice's terms from what was found in it, or fails with the reason to review it.
import ./classify
import ./doubts { Doubt }
import ./events { Event }
import ./findings { Findings }
import ./payout
import ./ratio { Ratio }
import ./reverse_splits
import ./schedule { Schedule, has_conflict }
import ./share_ratio

pub type Terms {
  pub readonly event: Event,
  pub readonly ratio: Ratio?,
  pub readonly schedule: Schedule,
}
  // Whatever its words, a notice whose ratio shrinks a holding is never a plain split.
  claim if @ratio is some(ratio) { share_ratio.suits(@event, ratio) }

pub fn Terms.of(findings: Findings) -> Terms {
  // A notice that mentions a reverse split is never a plain split.
  claim if succeeds and result.event is :split {
    not findings.meanings.has(:event(:reverse_split)) and not findings.hints_at_reverse
  }

  // Nor is one with any other sign of a reverse split.
  claim if succeeds and result.event is :split { not reverse_splits.has_sign(findings) }

  // A split isn't booked against what its notice denies, or with its direction unread.
  claim if succeeds and result.event is :reverse_split { not findings.denies_reverse }
  claim if succeeds and result.event is :split and findings.has_factor { result.ratio is not none }

  // A bare "split" isn't booked on the strength of "60:40", or of nothing at all.
  claim if succeeds and result.event is :split and not findings.names_event_in_full {
    result.schedule.record is not none
      or result.schedule.ex is not none
      or result.schedule.payment is not none
      or findings.ratios.any(mention => not mention.spelling.has(':'))
  }

  // A notice that's found to call off its event goes to review for that, whatever else it says.
  claim if findings.meanings.has(:called_off) { fails Doubt.called_off }

  claim if has_conflict(findings.dates) { fails }

  // A dividend that's paid only in cash gets a row with no ratio, whatever ratios stand beside it.
  claim if payout.is_only_cash(findings)
      and classify.classify(findings.meanings, findings.hints_at_reverse) returns :dividend
      and Schedule.of(findings.dates) returns _ {
    succeeds and result.ratio is none
  }

  // Nothing but the event, the dates, the ratio or a doubt about a split sends a notice to review,
  // and none is altered.
  claim if classify.classify(findings.meanings, findings.hints_at_reverse) returns event
      and Schedule.of(findings.dates) returns schedule
      and share_ratio.settle(event, payout.ratios_of(findings, event)) returns ratio
      and doubt_about_split(findings, event) is none {
    succeeds and result.event == event and result.schedule == schedule and result.ratio == ratio
  } else {
    fails
  }

  // The reason for review is the first that's found: in the event, the dates, the ratio or the
  // split.
  claim if classify.classify(findings.meanings, findings.hints_at_reverse) fails doubt {
    fails doubt
  }

  claim if classify.classify(findings.meanings, findings.hints_at_reverse) returns event {
    if Schedule.of(findings.dates) fails doubt {
      fails doubt
    } else if share_ratio.settle(event, payout.ratios_of(findings, event)) fails doubt {
      fails doubt
    } else if doubt_about_split(findings, event) is some(doubt) {
      fails doubt
    }
  }

  event = classify.classify(findings.meanings, findings.hints_at_reverse)
  schedule = Schedule.of(findings.dates)
  ratio = share_ratio.settle(event, payout.ratios_of(findings, event))
  if doubt_about_split(findings, event) is some(doubt) { fail doubt }
  Terms { event, ratio, schedule }
}

fn doubt_about_split(findings: Findings, event: Event) -> Doubt? {
  if reverse_splits.doubt(findings, event) is some(doubt) { return doubt }
  if event is :split and not shows_share_split(findings) { :bare_split } else { none }
}

// A bare "split" may be of revenue or of roles, unless something shows that it's of shares.
fn shows_share_split(findings: Findings) -> Bool {
  findings.names_event_in_full
    or findings.dates.any(mention => mention.role is not :announcement)
    or findings.ratios.any(mention => not mention.spelling.has(':'))
}
