// Settles a notice's terms from what was found in it, or fails with the reason to review it.
import ./classify
import ./doubts { Doubt }
import ./events { Event }
import ./findings { Findings }
import ./ratio { Ratio }
import ./schedule { Schedule, has_conflict }
import ./share_ratio

pub type Terms {
  pub readonly event: Event,
  pub readonly ratio: Ratio?,
  pub readonly schedule: Schedule,
}
  // Whatever its words, a notice whose ratio shrinks a holding is never a plain split.
  claim if @ratio is some(ratio) { share_ratio.suits(@event, ratio) }

pub fn Terms.of(findings: Findings) -> Terms {
  // A notice that mentions a reverse split is never a plain split.
  claim if succeeds and result.event is :split {
    not findings.meanings.has(:event(:reverse_split)) and not findings.hints_at_reverse
  }

  // A notice that's found to call off its event goes to review for that, whatever else it says.
  claim if findings.meanings.has(:called_off) { fails Doubt.called_off }

  claim if has_conflict(findings.dates) { fails }

  // A dividend that's paid only in cash gets a row with no ratio, whatever ratios stand beside it.
  claim if findings.is_only_cash()
      and classify.classify(findings.meanings, findings.hints_at_reverse) returns :dividend
      and Schedule.of(findings.dates) returns _ {
    succeeds and result.ratio is none
  }

  // Nothing but the event, the dates or the ratio sends a notice to review, and none is altered.
  claim if classify.classify(findings.meanings, findings.hints_at_reverse) returns event
      and Schedule.of(findings.dates) returns schedule
      and share_ratio.settle(event, findings.ratios_of(event)) returns ratio {
    succeeds and result.event == event and result.schedule == schedule and result.ratio == ratio
  } else {
    fails
  }

  // The reason for review is the first that's found: in the event, the dates or the ratio.
  claim if classify.classify(findings.meanings, findings.hints_at_reverse) fails doubt {
    fails doubt
  }

  claim if classify.classify(findings.meanings, findings.hints_at_reverse) returns event {
    if Schedule.of(findings.dates) fails doubt {
      fails doubt
    } else if share_ratio.settle(event, findings.ratios_of(event)) fails doubt {
      fails doubt
    }
  }

  event = classify.classify(findings.meanings, findings.hints_at_reverse)
  schedule = Schedule.of(findings.dates)
  Terms { event, ratio: share_ratio.settle(event, findings.ratios_of(event)), schedule }
}
