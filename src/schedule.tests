fn march(day: Int) -> Date { Date.of(2027, 3, day) else panic("March has that day") }

fn certain(role: Role, date: WrittenDate) -> Mention {
  Mention { role, date, spelling: "it", is_certain: true }
}

fn nearby(role: Role, day: Int) -> Mention {
  Mention { ..certain(role, :exact(march(day))), is_certain: false }
}

fn on(role: Role, day: Int) -> Mention { certain(role, :exact(march(day))) }

test "each role gets its date, however often it's repeated" {
  expect Schedule.of([on(:payment, 20), on(:record, 5), on(:payment, 20), on(:ex, 21)])
    == Schedule { announcement: none, record: march(5), ex: march(21), payment: march(20) }
}

test "two dates for one role go to review" {
  role = each(Role.all)
  expect Schedule.of([on(role, 5), on(role, 5), on(role, 8)]) fails :conflicting_dates(_, _, _)
  expect Schedule.of([nearby(role, 8), on(role, 5)]) fails :conflicting_dates(_, _, _)
  expect Schedule.of([on(role, 5), certain(role, :no_year(3, 8))]) fails :conflicting_dates(_, _, _)
}

test "a date that's uncertain or has no year needs another to confirm it" {
  expect Schedule.of([nearby(:ex, 5)]) fails :unclear_date(:ex, _, :role_unclear)
  expect Schedule.of([certain(:ex, :no_year(3, 5))]) fails :unclear_date(:ex, _, :no_year)
  expect Schedule.of([nearby(:ex, 5), certain(:ex, :no_year(3, 5)), on(:ex, 5)]).ex == march(5)
}

test "a date that can't be read goes to review, even beside one that can" {
  written = each(WrittenDate.ambiguous, :runs_on, :unreadable, :impossible)
  expect Schedule.of([on(:ex, 5), certain(:ex, written)]) fails :unclear_date(:ex, _, _)
}

test "payment can be on the record date, but not before it" {
  expect Schedule.of([on(:record, 5), on(:payment, 5)]).payment == march(5)
  expect Schedule.of([on(:record, 5), on(:payment, 4)]) fails :paid_before_record(_, _)
}
