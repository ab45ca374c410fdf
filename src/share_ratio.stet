// Settles a notice's one ratio, or fails with the reason to review the notice.
import ./doubts { Doubt }
import ./events { Event }
import ./ratio { Ratio }
import ./ratio_wording { RatioMention }

// A split leaves a holder with more shares, and a reverse split with fewer.
pub spec fn suits(event: Event, ratio: Ratio) -> Bool {
  match event {
    :split => ratio.new_shares > ratio.old_shares
    :reverse_split => ratio.new_shares < ratio.old_shares
    :dividend | :merger | :spinoff | :rights_issue => true
  }
}

// Whether `ratio` is what `mention` means in a notice of this event.
pub spec fn stands_for(event: Event, mention: RatioMention, ratio: Ratio) -> Bool {
  :exact(written) = mention.ratio else return false
  (first, second) = (written.new_shares, written.old_shares)
  match (mention.form, event) {
    (:additional, :split) => has_value(ratio, first + second, second)
    (:new_for_old | :additional, _) => ratio == written
    (:bare, :reverse_split) => has_value(ratio, min(first, second), max(first, second))
    (:bare, :split) => ratio == written and first > second
    (:bare, :dividend | :spinoff | :rights_issue) => ratio == written and first <= second
    (:bare, :merger) => ratio == written and first == second
  }
}

spec fn has_value(ratio: Ratio, new_shares: Int, old_shares: Int) -> Bool {
  ratio.new_shares * old_shares == ratio.old_shares * new_shares
}

spec fn is_true_of(doubt: Doubt, event: Event, mentions: [RatioMention]) -> Bool {
  match doubt {
    :conflicting_ratios(first, second) =>
      first != second and gives(mentions, event, first) and gives(mentions, event, second)
    :ratio_contradicts_event(ratio, named) =>
      named == event and gives(mentions, event, ratio) and not suits(event, ratio)
    :unreadable_ratio(spelling) | :ratio_order_unclear(spelling) =>
      mentions.any(mention => mention.spelling == spelling)
    :partial_ratio(spelling) =>
      mentions.any(mention => mention.ratio is :partial and mention.spelling == spelling)
    :ratio_may_be_year(spelling) =>
      mentions.any(mention => mention.ratio is :may_be_year and mention.spelling == spelling)
    else => false
  }
}

spec fn gives(mentions: [RatioMention], event: Event, ratio: Ratio) -> Bool {
  mentions.any(mention => stands_for(event, mention, ratio))
}

pub fn settle(event: Event, mentions: [RatioMention]) -> Ratio? {
  claim if succeeds { (result is none) == mentions.is_empty() }
  claim if succeeds and result is some(ratio) { suits(event, ratio) }

  // A ratio that says which part is which is reported as it's written.
  claim if succeeds {
    every mention in mentions {
      if mention.form is :new_for_old { mention.ratio is :exact(written) and result == written }
    }
  }

  // Whatever its form, no ratio that was found is passed over or contradicted.
  claim if succeeds {
    every mention in mentions { result is some(ratio) and stands_for(event, mention, ratio) }
  }

  // Ratios that are plainly stated, agree and suit the event never cause a review.
  claim if mentions.first()?.ratio is some(:exact(ratio))
      and suits(event, ratio)
      and mentions.all(mention => mention.form is :new_for_old and mention.ratio == :exact(ratio)) {
    succeeds
  }

  // The reason that's given for a review is true.
  claim if fails doubt { is_true_of(doubt, event, mentions) }

  first = interpret(event, mentions.first() else return none)
  for mention in mentions {
    other = interpret(event, mention)
    if other != first { fail Doubt.conflicting_ratios(first, other) }
  }

  is_backward = (event is :split and first.new_shares <= first.old_shares)
    or (event is :reverse_split and first.new_shares >= first.old_shares)
  if is_backward { fail Doubt.ratio_contradicts_event(first, event) }
  first
}

// For a split, the ratio is the shares after it to the shares before, so one additional share for
// each is 2-for-1. For other events, it's the shares received to the shares held.
fn interpret(event: Event, mention: RatioMention) -> Ratio {
  written = match mention.ratio {
    :exact(ratio) => ratio
    :unreadable => fail Doubt.unreadable_ratio(mention.spelling)
    :partial => fail Doubt.partial_ratio(mention.spelling)
    :may_be_year => fail Doubt.ratio_may_be_year(mention.spelling)
  }

  match mention.form {
    :additional if event is :split =>
      with_shares_held(written) else fail Doubt.unreadable_ratio(mention.spelling)
    :new_for_old | :additional => written
    :bare => orient(event, written) else fail Doubt.ratio_order_unclear(mention.spelling)
  }
}

fn with_shares_held(additional: Ratio) -> Ratio? {
  Ratio.of(try additional.new_shares.checked_add(additional.old_shares), additional.old_shares)
}

// Markets write "1:10" in both orders. Returns none where the event doesn't settle which is meant.
fn orient(event: Event, written: Ratio) -> Ratio? {
  is_larger_first = written.new_shares > written.old_shares
  match event {
    :reverse_split if is_larger_first => Ratio.of(written.old_shares, written.new_shares)
    :reverse_split => written

    // "A 1:10 split" may be a reverse split, so it's never turned around.
    :split => if is_larger_first { written } else { none }
    :dividend | :spinoff | :rights_issue => if is_larger_first { none } else { written }
    :merger => if written.new_shares == written.old_shares { written } else { none }
  }
}
