import ./ratio_wording { Form, WrittenRatio }

fn written(form: Form, new_shares: Int, old_shares: Int) -> RatioMention {
  ratio: WrittenRatio = if Ratio.of(new_shares, old_shares) is some(exact) {
    :exact(exact)
  } else {
    :unreadable
  }

  RatioMention { ratio, form, spelling: "it" }
}

test "a notice needn't have a ratio" { expect settle(each(Event.all), []) is none }

test "additional shares add to the holding only in a split" {
  expect settle(:split, [written(:additional, 3, 1), written(:new_for_old, 4, 1)]) == Ratio.of(4, 1)
  expect settle(:dividend, [written(:additional, 1, 20)]) == Ratio.of(1, 20)
}

test "a bare ratio is used only if the event settles its order" {
  expect settle(:reverse_split, [written(:bare, 10, 1), written(:bare, 1, 10)]) == Ratio.of(1, 10)
  expect settle(:split, [written(:bare, 3, 2)]) == Ratio.of(3, 2)
  expect settle(:rights_issue, [written(:bare, 1, 4)]) == Ratio.of(1, 4)
  expect settle(:merger, [written(:bare, 1, 1)]) == Ratio.of(1, 1)
  expect settle(each(Event.split, :merger), [written(:bare, 1, 10)]) fails :ratio_order_unclear(_)
  expect settle(:rights_issue, [written(:bare, 4, 1)]) fails :ratio_order_unclear(_)
}

test "a split that leaves fewer shares goes to review, and so does the opposite" {
  expect settle(:split, [written(:new_for_old, 1, each(1, 10))]) fails :ratio_contradicts_event(
    _, _,
  )
  expect settle(:reverse_split, [
    written(:new_for_old, each(1, 10), 1),
  ]) fails :ratio_contradicts_event(_, _)
}

test "ratios that disagree or can't be read go to review" {
  expect settle(:merger, [
    written(:new_for_old, 1, 5),
    written(:new_for_old, 1, 20),
  ]) fails :conflicting_ratios(_, _)
  expect settle(:merger, [written(:new_for_old, 0, 5)]) fails :unreadable_ratio(_)
  expect settle(:split, [written(:additional, Int.max_value(), 1)]) fails :unreadable_ratio(_)
}
