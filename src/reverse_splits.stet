// The guard against booking a reverse split as a plain one, which would add to a holding that
// really shrinks. It's one rule: a notice is never a plain split if any of its text has one of four
// signs.
//
// Outside boilerplate, each sign is acted on by the step of `Terms.of` that can say most about it.
//
//   Sign                                         Step                 Outcome
//   a catalog phrase for a reverse split         classify             a reverse split
//   a hint of one, from reverse_hints.stet       classify             review
//   a ratio that may leave fewer shares          share_ratio.settle   review, naming the ratio
//   a factor, and no ratio that adds shares      doubt, below         review
//
// `Terms.of` claims that those steps together leave no sign that `has_sign` would see. They never
// see boilerplate, so `Verdict.of` then asks `has_sign` about the whole text.
import ./dates { DateOrder }
import ./doubts { Doubt }
import ./events { Event }
import ./findings { Findings, meanings_in, ratios_in }
import ./mail { Passage }
import ./phrases { Finder }
import ./ratio_wording { RatioMention }
import ./tokens

pub fn has_sign(found: Findings) -> Bool {
  found.meanings.has(:event(:reverse_split))
    or found.hints_at_reverse
    or found.ratios.any(mention => not keeps_shares(mention))
    or (found.has_factor and not found.ratios.any(adds_shares))
}

fn keeps_shares(mention: RatioMention) -> Bool {
  mention.ratio is :exact(ratio)
    and (mention.form is :additional or ratio.new_shares >= ratio.old_shares)
}

fn adds_shares(mention: RatioMention) -> Bool {
  mention.ratio is :exact(ratio)
    and (mention.form is :additional or ratio.new_shares > ratio.old_shares)
}

// Returns the reason to doubt which way a split goes, once its event and its ratio are settled.
// That's the last sign, or the opposite mistake of booking a reverse split that's denied.
pub fn doubt(found: Findings, event: Event) -> Doubt? {
  match event {
    :split if found.has_factor and found.ratios.is_empty() => :unread_factor
    :reverse_split if found.denies_reverse => :denies_reverse_split
    else => none
  }
}

// What `Verdict.of` is proved to keep out of a plain split, stated apart from the code above: a
// phrase for a reverse split, either of its two words, or a ratio that leaves fewer shares.
pub spec fn is_shown_in(passage: Passage, finder: Finder, order: DateOrder?) -> Bool {
  folded = tokens.fold(passage.text)
  meanings_in(passage, finder).has(:event(:reverse_split))
    or folded.contains("reverse")
    or folded.contains("consolidation")
    or any mention in ratios_in(passage, finder, order) {
      mention.form is not :additional
        and mention.ratio is :exact(ratio)
        and ratio.new_shares < ratio.old_shares
    }
}

pub proof fn no_passage_is_missed(
  texts: [Passage],
  finder: Finder,
  order: DateOrder?,
  found: Findings,
) {
  require Findings.of(texts, finder, order) returns _, found == Findings.of(texts, finder, order)
  claim if not has_sign(found) {
    every passage in texts { not is_shown_in(passage, finder, order) }
  }

  prove every passage in texts { found.includes(passage, finder, order) }
}
