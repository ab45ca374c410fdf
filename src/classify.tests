import ./cancellations
import ./phrases
import ./reverse_hints
import ./tokens

fn event_of(text: Str) -> Event {
  folded = tokens.fold(text)
  all = tokens.tokenize(folded)
  found = phrases.Finder.new().find_all(all)
  var meanings = found.map(phrase => phrase.meaning)
  if cancellations.calls_off(all, found, is_subject: false) { meanings.push(:called_off) }
  classify(meanings, reverse_hints.has_any(folded, all))
}

test "each kind of event is recognized" {
  expect event_of("The Board declared a quarterly cash dividend.") == :dividend
  expect event_of("A two-for-one stock split was approved.") == :split
  expect event_of("Notice of share consolidation") == :reverse_split
  expect event_of("Acme will be acquired by Globex.") == :merger
  expect event_of("Acme completes Spin-Off of Widgets") == :spinoff
  expect event_of("Dealings in nil paid rights begin soon. All rights reserved.") == :rights_issue
}

test "a reverse split is preferred to a split" {
  expect event_of("Stock split notice. The split is a reverse\nsplit.") == :reverse_split
}

test "an unlisted wording of a reverse split isn't taken for a plain split" {
  wording = each(
    "reverse 1-for-10 split",
    "re-\nverse split",
    "R E V E R S E split",
    "split (reverse)",
    "split by way of consolidation",
  )
  expect event_of(wording) fails :may_be_reverse_split
}

test "a share dividend gives way to the split or spinoff that it delivers" {
  expect event_of("a 5% stock dividend") == :dividend
  expect event_of("a split in the form of a stock dividend") == :split
  expect event_of("a spinoff by pro rata dividend") == :spinoff
  expect event_of("a stock dividend, then a merger") fails :several_events(:dividend, :merger)
}

test "two events go to review" {
  expect event_of("a dividend of $1 and a split") fails :several_events(:dividend, :split)
}

test "words that only look like an event don't count" {
  expect event_of("a dividend of $1, split-adjusted") == :dividend
  expect event_of(each("", "Annual meeting", "our dividend reinvestment plan")) fails :no_event
}

test "an event that's called off goes to review" {
  expect event_of(each("The merger has been terminated", "Split postponed")) fails :called_off
}
