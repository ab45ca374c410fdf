// Decides whether a dividend is paid in cash or in shares, and so which of its notice's ratios are
// its own.
//
// It's paid only in cash if the notice mentions cash, offers no shares, and has no ratio that's of
// shares that are paid. payout_signs.stet reads the first two from the notice's words, and
// ratio_wording/topics.stet reads what each ratio is of. Neither of them decides anything.
import ./events { Event }
import ./findings { Findings }
import ./ratio_wording { RatioMention }

pub fn is_only_cash(found: Findings) -> Bool {
  found.mentions_cash
    and not found.offers_shares
    and not found.ratios.any(ratio => ratio.topic is :shares_paid)
}

// Returns the ratios that may be the event's own.
pub fn ratios_of(found: Findings, event: Event) -> List<RatioMention> {
  claim if event is not :dividend { result == found.ratios }

  // Shares that a dividend pays are never left out.
  claim every ratio in found.ratios {
    if ratio.topic is :shares_paid { result.has(ratio) }
  }

  // A dividend leaves out what a share stands for, and all else only if it's paid just in cash.
  claim every ratio in result { found.ratios.has(ratio) }
  claim if event is :dividend { result.all(ratio => ratio.topic is not :equivalence) }
  claim if found.offers_shares or not found.mentions_cash {
    every ratio in found.ratios {
      if ratio.topic is :unstated { result.has(ratio) }
    }
  }

  if event is not :dividend { return found.ratios }
  if is_only_cash(found) { return [] }
  found.ratios.filter(ratio => ratio.topic is not :equivalence)
}
