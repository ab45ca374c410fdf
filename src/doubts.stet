// The reasons for which a notice goes to review.
import time { Date }
import ./events { Event, Role }
import ./ratio { Ratio }

// The owner's limits on a row's dates
pub const first_year = 2000
pub const last_year = 2099
pub const max_days_from_record = 180

pub type Doubt =
  | damaged_mail(Text)
  | cut_in_two
  | unread_attachment(Text)
  | struck_out
  | no_event
  | several_events(Event, Event)
  | called_off
  | may_be_reverse_split
  | denies_reverse_split
  | unread_factor
  | bare_split
  | conflicting_dates(Role, Date, Text)
  | unclear_date(Role, Text, DateFlaw)
  | unplaced_correction(Text)
  | paid_before_record(payment: Date, record: Date)
  | unlikely_year(Role, Date)
  | ex_far_from_record(ex: Date, record: Date)
  | conflicting_ratios(Ratio, Ratio)
  | unreadable_ratio(Text)
  | partial_ratio(Text)
  | ratio_may_be_year(Text)
  | ratio_order_unclear(Text)
  | ratio_contradicts_event(Ratio, Event)

pub table DateFlaw | complaint: Str {
  role_unclear     | "may be for something else"
  no_year          | "has no year"
  ambiguous        | "can be read in more than one order"
  runs_on          | "is followed by digits that may change it"
  unreadable       | "can't be read"
  impossible       | "isn't a real date"
}

pub fn Doubt.explanation(self) -> Text {
  match self {
    :damaged_mail(problem) => "the message is damaged: {problem}"
    :cut_in_two => "the message is damaged: a line that begins with 'From ' may have cut it in two"
    :unread_attachment(name) => "the attachment {name} couldn't be searched"
    :struck_out => "some of its text is struck out"
    :no_event => "no event phrase was found"
    :several_events(first, second) => "it mentions both a {first.title} and a {second.title}"
    :called_off => "the event may have been called off or postponed"
    :may_be_reverse_split => "it mentions a split that may be a reverse split"
    :denies_reverse_split => "it names a reverse split, but also says that it isn't one"
    :unread_factor => "a number follows 'factor' or 'ratio', but can't be read as the split's ratio"
    :bare_split => "its only event phrase is 'split', with no date or ratio to show a share split"
    :conflicting_dates(role, first, second) => "two {role.name} dates: {first} and {second}"
    :unclear_date(role, spelling, flaw) => "the {role.name} date '{spelling}' {flaw.complaint}"
    :unplaced_correction(spelling) =>
      "a correction gives the date '{spelling}', but doesn't say what it's for"
    :paid_before_record(payment, record) =>
      "the payment date {payment} is before the record date {record}"
    :unlikely_year(role, date) =>
      "the {role.name} date {date} is outside the years {first_year} to {last_year}"
    :ex_far_from_record(ex, record) =>
      "the ex date {ex} is more than {max_days_from_record} days from the record date {record}"
    :conflicting_ratios(first, second) => "two ratios: {first} and {second}"
    :unreadable_ratio(spelling) => "the ratio '{spelling}' can't be read as two positive numbers"
    :partial_ratio(spelling) => "the ratio '{spelling}' may be a limit, or only part of the terms"
    :ratio_may_be_year(spelling) => "the ratio '{spelling}' may be a number and a year"
    :ratio_order_unclear(spelling) => "the ratio '{spelling}' doesn't say which shares are new"
    :ratio_contradicts_event(ratio, event) => "a {event.title} can't be {ratio}"
  }
}
