// Settles a notice's terms from what was found in it, or fails with the reason to review it.
import ./classify
import ./events { Event }
import ./findings { Findings }
import ./schedule { Schedule, has_conflict }

pub type Terms { pub readonly event: Event, pub readonly schedule: Schedule }

pub fn Terms.of(findings: Findings) -> Terms {
  // A notice that mentions a reverse split is never a plain split.
  claim if succeeds and result.event is :split {
    not findings.meanings.has(:event(:reverse_split)) and not findings.hints_at_reverse
  }

  claim if has_conflict(findings.dates) { fails }

  event = classify.classify(findings.meanings, findings.hints_at_reverse)
  Terms { event, schedule: Schedule.of(findings.dates) }
}
