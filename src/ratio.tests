fn reduced(new_shares: Int, old_shares: Int) -> Text? {
  Ratio.of(new_shares, old_shares).map(ratio => "{ratio}")
}

test "a ratio is reduced to lowest terms" {
  expect reduced(10, 4) == "5-for-2"
  expect reduced(7, 7) == "1-for-1"
  expect reduced(1, Int.max_value()) == "1-for-9223372036854775807"
}

test "both parts have to be positive" {
  expect reduced(each(0, -2), each(-2, 0, 3)) is none
  expect reduced(3, each(0, -2)) is none
}
