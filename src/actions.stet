// Puts a holding's classified notices together into actions, and settles each action's terms.
import graph
import time { Date }
import ./events { Event, Role }
import ./ratio { Ratio }
import ./roles { Mention }
import ./schedule { Schedule }
import ./terms { Terms }

// What an action needs of a classified notice. `names_several` is about holdings.
pub data Notice { number: Int, subject: Text, terms: Terms, effective: Date?, names_several: Bool }

// Agents announce one action on different days, so announcement dates aren't compared.
const compared_roles: [Role] = [:record, :ex, :payment]
const max_days_in_one_dividend = 20

// Returns the notices of each action, in the order that they were given.
pub fn group(notices: [Notice]) -> List<List<Notice>> {
  chains = dividend_chains(notices)
  notices.group_by(notice => (family(notice.terms.event), chains.get(notice.number))).values()
}

fn family(event: Event) -> Event {
  if event is :split { :reverse_split } else { event }
}

// Gives each dividend's number a label, which is the same for those that close dates join.
fn dividend_chains(notices: [Notice]) -> Map<Int, Size> {
  var chains = graph.UnionFind.new()
  for role in compared_roles {
    var dated = List<(Int, Size)>()
    for at, notice in notices {
      if notice.terms.event is :dividend and notice.terms.schedule.date(role) is some(date) {
        dated.push((date.day_number(), at))
      }
    }

    // If two dates are close, so is each pair of neighbors between them.
    dated.sort_by_int(((day, _)) => day)
    for next in 1..dated.size {
      ((day, one), (next_day, other)) = (dated[next - 1], dated[next])
      if next_day - day <= max_days_in_one_dividend { _ = chains.union(one, other) }
    }
  }

  var labels = Map<Int, Size>()
  for at, notice in notices {
    if notice.terms.event is :dividend { labels[notice.number] = chains.find(at) }
  }

  labels
}

pub fn event_of(notices: [Notice]) -> Event {
  require not notices.is_empty()

  is_reverse = notices.any(notice => notice.terms.event is :reverse_split)
  if is_reverse { :reverse_split } else { notices[0].terms.event }
}

// What all of an action's notices say between them.
pub data Agreed { ratio: Ratio?, schedule: Schedule }

// Returns none if the notices conflict.
pub fn agreed_terms(notices: [Notice]) -> Agreed? {
  if notices.any(notice => notice.terms.event != notices[0].terms.event) { return none }

  ratios = notices.filter_map(notice => notice.terms.ratio)
  if ratios.any(ratio => ratio != ratios[0]) { return none }

  // The dates are judged as if one notice had given them all.
  schedule = Schedule.of(stated_dates(notices)) catch _ { return none }
  Agreed { ratio: ratios.first(), schedule }
}

fn stated_dates(notices: [Notice]) -> List<Mention> {
  var mentions = List<Mention>()
  for notice in notices {
    for role in compared_roles {
      if notice.terms.schedule.date(role) is some(date) {
        mentions.push(Mention { role, date: :exact(date), spelling: "", is_certain: true })
      }
    }
  }

  mentions
}

pub fn due_date(notices: [Notice]) -> Date? {
  var due: Date? = none
  for notice in notices {
    schedule = notice.terms.schedule
    due = earlier(
      earlier(due, notice.effective),
      earlier(schedule.record, earlier(schedule.ex, schedule.payment)),
    )
  }

  due
}

fn earlier(one: Date?, other: Date?) -> Date? {
  if one is some(first) and other is some(second) { min(first, second) } else { one else other }
}
