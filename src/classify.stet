// Decides which event a notice announces.
import ./catalog { Meaning }
import ./doubts { Doubt }
import ./events { Event }

spec fn mentions(meanings: [Meaning], event: Event) -> Bool {
  meanings.has(:event(event)) or (event is :dividend and meanings.has(:share_dividend))
}

spec fn names_only(meanings: [Meaning], event: Event) -> Bool {
  not meanings.has(:called_off)
    and every other: Event { mentions(meanings, other) == (other == event) }
}

// Returns the one event that `meanings`, the phrases found in a notice, agree on.
pub fn classify(meanings: [Meaning], hints_at_reverse: Bool) -> Event {
  // A notice that mentions a reverse split is never a plain split.
  claim if succeeds and result is :split {
    not meanings.has(:event(:reverse_split)) and not hints_at_reverse
  }

  // The event is one that the notice mentions.
  claim if succeeds {
    meanings.has(:event(result)) or (result is :dividend and meanings.has(:share_dividend))
  }

  // No second event is hidden behind it.
  claim if succeeds {
    every other: Event {
      if meanings.has(:event(other)) {
        other == result or (other is :split and result is :reverse_split)
      }
    }
  }

  // Only a split or a spinoff can be delivered as a dividend in shares.
  claim if succeeds and meanings.has(:share_dividend) { result is :dividend | :split | :spinoff }

  claim if meanings.has(:called_off) { fails }

  // A notice that speaks only of splits, and of a reverse one, is a reverse split.
  claim if meanings.has(:event(:reverse_split))
      and meanings.all(meaning => meaning is :event(:reverse_split) | :event(:split) | :nothing) {
    succeeds and result is :reverse_split
  }

  // A notice that names one kind of event is that event, unless it may be a reverse split.
  claim every event: Event {
    if names_only(meanings, event) and not (event is :split and hints_at_reverse) {
      succeeds and result == event
    }
  }

  // The reason that's given for a review is true.
  claim if fails doubt {
    match doubt {
      :called_off => meanings.has(:called_off)
      :no_event => every event: Event { not mentions(meanings, event) }
      :several_events(first, second) =>
        first != second and mentions(meanings, first) and mentions(meanings, second)
      :may_be_reverse_split => meanings.has(:event(:split)) and hints_at_reverse
      else => false
    }
  }

  if meanings.has(:called_off) { fail Doubt.called_off }

  var chosen: Event? = none
  for event in Event.all {
    if not is_announced(event, meanings) { continue }
    if chosen is some(earlier) { fail Doubt.several_events(earlier, event) }
    chosen = event
  }

  event = chosen else fail Doubt.no_event
  if event is :split and hints_at_reverse { fail Doubt.may_be_reverse_split }
  event
}

fn is_announced(event: Event, meanings: [Meaning]) -> Bool {
  is_named = meanings.has(:event(event))
  match event {
    :split => names_plain_split(meanings)
    :dividend => is_named or (meanings.has(:share_dividend) and not distributes_shares(meanings))
    :reverse_split | :merger | :spinoff | :rights_issue => is_named
  }
}

fn names_plain_split(meanings: [Meaning]) -> Bool {
  meanings.has(:event(:split)) and not meanings.has(:event(:reverse_split))
}

fn distributes_shares(meanings: [Meaning]) -> Bool {
  names_plain_split(meanings) or meanings.has(:event(:spinoff))
}
