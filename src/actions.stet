// Puts a holding's classified notices together into actions, and settles each action's terms.
import graph
import time { Date }
import ./events { Event, Role }
import ./ratio { Ratio }
import ./roles { Mention }
import ./schedule { Schedule }
import ./terms { Terms }

// What an action needs of a classified notice. `names_several` is about holdings.
pub data Notice { number: Int, subject: Text, terms: Terms, effective: Date?, names_several: Bool }

// Agents announce one action on different days, so announcement dates aren't compared.
const compared_roles: [Role] = [:record, :ex, :payment]

// Two dividends go together if they have close dates whose roles are in the same list.
const joining_roles: List<List<Role>> = [[:record, :ex], [:payment]]
const max_days_in_one_dividend = 20

pub spec fn times_in(notices: [Notice], number: Int) -> Int {
  notices.sum(notice => Int(notice.number == number))
}

// Returns the notices of each action, in the order that they were given.
pub fn group(notices: [Notice]) -> List<List<Notice>> {
  claim every action in result {
    not action.is_empty() and action.all(notice => notices.has(notice))
  }

  // Each notice is in exactly one action.
  claim every number: Int {
    result.sum(action => times_in(action, number)) == times_in(notices, number)
  }

  chains = dividend_chains(notices)
  groups = notices.group_by(notice => action_key(notice, chains))
  prove every number: Int {
    groups.values().sum(action => times_in(action, number)) == times_in(notices, number)
  } by {
    sum_by_groups(
      notices,
      notice => action_key(notice, chains),
      groups,
      notice => Int(notice.number == number),
    )
  }

  groups.values()
}

fn action_key(notice: Notice, chains: Map<Int, Size>) -> (Event, Size?) {
  (family(notice.terms.event), chains.get(notice.number))
}

fn family(event: Event) -> Event {
  if event is :split { :reverse_split } else { event }
}

// Gives each dividend's number a label, which is the same for those that close dates join.
fn dividend_chains(notices: [Notice]) -> Map<Int, Size> {
  var chains = graph.UnionFind.new()
  for roles in joining_roles {
    var dated = List<(Int, Size)>()
    for at, notice in notices {
      if notice.terms.event is not :dividend { continue }
      for role in roles {
        if notice.terms.schedule.date(role) is some(date) { dated.push((date.day_number(), at)) }
      }
    }

    // If two dates are close, so is each pair of neighbors between them.
    dated.sort_by_int(((day, _)) => day)
    for next in 1..dated.size {
      ((day, one), (next_day, other)) = (dated[next - 1], dated[next])
      if next_day - day <= max_days_in_one_dividend { _ = chains.union(one, other) }
    }
  }

  var labels = Map<Int, Size>()
  for at, notice in notices {
    if notice.terms.event is :dividend { labels[notice.number] = chains.find(at) }
  }

  labels
}

pub fn event_of(notices: [Notice]) -> Event {
  require not notices.is_empty()
  claim notices.any(notice => notice.terms.event == result)
  claim if notices.any(notice => notice.terms.event is :reverse_split) { result is :reverse_split }

  is_reverse = notices.any(notice => notice.terms.event is :reverse_split)
  if is_reverse { :reverse_split } else { notices[0].terms.event }
}

// What all of an action's notices say between them.
pub data Agreed { ratio: Ratio?, schedule: Schedule }

// Whether two notices differ, or together give dates that no row may have.
pub spec fn clash(one: Terms, other: Terms) -> Bool {
  (a, b) = (one.schedule, other.schedule)
  one.event != other.event
    or (one.ratio is not none and other.ratio is not none and one.ratio != other.ratio)
    or differ(a.record, b.record)
    or differ(a.ex, b.ex)
    or differ(a.payment, b.payment)
    or (a.record is some(record) and b.payment is some(payment) and payment < record)
    or (a.record is some(record)
      and b.ex is some(ex)
      and (ex.day_number() - record.day_number()).abs() > 180)
}

spec fn differ(one: Date?, other: Date?) -> Bool {
  one is not none and other is not none and one != other
}

pub spec fn disagree(notices: [Notice]) -> Bool {
  any one in notices {
    any other in notices { clash(one.terms, other.terms) }
  }
}

// Whether no ratio or date of the notices is left out, and none is made up.
pub spec fn are_terms_of(notices: [Notice], ratio: Ratio?, schedule: Schedule) -> Bool {
  notices.all(notice => notice.terms.ratio is none or notice.terms.ratio == ratio)
    and (ratio is none or notices.any(notice => notice.terms.ratio == ratio))
    and is_date_of(notices, :record, schedule.record)
    and is_date_of(notices, :ex, schedule.ex)
    and is_date_of(notices, :payment, schedule.payment)
}

spec fn is_date_of(notices: [Notice], role: Role, date: Date?) -> Bool {
  notices.all(
    notice => notice.terms.schedule.date(role) is none or notice.terms.schedule.date(role) == date
  ) and (date is none or notices.any(notice => notice.terms.schedule.date(role) == date))
}

// Returns none if the notices conflict.
pub fn agreed_terms(notices: [Notice]) -> Agreed? {
  claim (result is none) == disagree(notices)
  claim if result is some(agreed) { are_terms_of(notices, agreed.ratio, agreed.schedule) }

  if notices.any(notice => notice.terms.event != notices[0].terms.event) { return none }

  ratios = notices.filter_map(notice => notice.terms.ratio)
  if ratios.any(ratio => ratio != ratios[0]) { return none }

  // The dates are judged as if one notice had given them all.
  schedule = Schedule.of(stated_dates(notices)) catch _ { return none }
  Agreed { ratio: ratios.first(), schedule }
}

fn stated_dates(notices: [Notice]) -> List<Mention> {
  claim every mention in result {
    mention.is_certain
      and mention.role is not :announcement
      and mention.date is :exact(date)
      and notices.any(notice => notice.terms.schedule.date(mention.role) == date)
  }

  claim every notice in notices {
    every role: Role {
      if role is not :announcement and notice.terms.schedule.date(role) is some(date) {
        schedule.states(result, role, date)
      }
    }
  }

  var mentions = List<Mention>()
  for notice in notices {
    for role in compared_roles {
      if notice.terms.schedule.date(role) is some(date) {
        mentions.push(Mention { role, date: :exact(date), spelling: "", is_certain: true })
      }
    }
  }

  mentions
}

spec fn deadlines(notice: Notice) -> [Date?] {
  given = notice.terms.schedule
  [given.record, given.ex, given.payment, notice.effective]
}

// Whether `due` is the earliest of the notices' dates, or none because they have none.
pub spec fn is_due_date(notices: [Notice], due: Date?) -> Bool {
  (due is none or notices.any(notice => deadlines(notice).has(due))) and every notice in notices {
    every deadline in deadlines(notice) {
      if deadline is some(date) { due is some(first) and first <= date }
    }
  }
}

pub fn due_date(notices: [Notice]) -> Date? {
  claim is_due_date(notices, result)

  var due: Date? = none
  for notice in notices {
    schedule = notice.terms.schedule
    due = earlier(
      earlier(due, notice.effective),
      earlier(schedule.record, earlier(schedule.ex, schedule.payment)),
    )
  }

  due
}

fn earlier(one: Date?, other: Date?) -> Date? {
  if one is some(first) and other is some(second) { min(first, second) } else { one else other }
}
