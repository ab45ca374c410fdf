// Settles one date for each role, or fails with the reason to review the notice.
import time { Date }
import ./corrections { Correction }
import ./dates { WrittenDate, is_real_date }
import ./doubts { Doubt, first_year, last_year, max_days_from_record }
import ./events { Role }
import ./roles { Mention }

pub type Schedule {
  pub readonly announcement: Date?,
  pub readonly record: Date?,
  pub readonly ex: Date?,
  pub readonly payment: Date?,
}
  claim every role: Role {
    if @date(role) is some(date) { is_real_date(date.year, date.month, date.day) }
  }

  // Nobody can be paid before it's known who holds the shares.
  claim if @record is some(record) and @payment is some(payment) { record <= payment }

  // A date this far off is more likely to be a slip, or to have been misread.
  claim every role: Role {
    if @date(role) is some(date) { 2000 <= date.year <= 2099 }
  }

  claim if @record is some(record) and @ex is some(ex) {
    -180 <= ex.day_number() - record.day_number() <= 180
  }

pub fn Schedule.date(self, role: Role) -> Date? {
  match role {
    :announcement => @announcement
    :record => @record
    :ex => @ex
    :payment => @payment
  }
}

pub spec fn has_conflict(mentions: [Mention]) -> Bool {
  any a in mentions {
    any b in mentions {
      a.role == b.role and a.date is :exact(one) and b.date is :exact(other) and one != other
    }
  }
}

pub spec fn states(mentions: [Mention], role: Role, date: Date) -> Bool {
  any mention in mentions {
    mention.role == role and mention.is_certain and mention.date == :exact(date)
  }
}

spec fn pays_before_record(mentions: [Mention]) -> Bool {
  any a in mentions {
    any b in mentions {
      a.role is :payment
        and b.role is :record
        and a.date is :exact(paid)
        and b.date is :exact(recorded)
        and paid < recorded
    }
  }
}

spec fn has_unlikely_year(mentions: [Mention]) -> Bool {
  mentions.any(mention => mention.date is :exact(date) and (date.year < 2000 or date.year > 2099))
}

spec fn has_ex_far_from_record(mentions: [Mention]) -> Bool {
  any a in mentions {
    any b in mentions {
      a.role is :ex
        and b.role is :record
        and a.date is :exact(ex)
        and b.date is :exact(recorded)
        and are_far_apart(ex, recorded)
    }
  }
}

spec fn are_far_apart(one: Date, other: Date) -> Bool {
  one.day_number() > other.day_number() + 180 or other.day_number() > one.day_number() + 180
}

spec fn is_true_of(doubt: Doubt, mentions: [Mention]) -> Bool {
  match doubt {
    :conflicting_dates(role, first, second) => states(mentions, role, first)
      and any mention in mentions {
        mention.role == role and match mention.date {
          :exact(other) => other != first and second == "{other}"
          :no_year(month, day) =>
            (month != first.month or day != first.day) and second == mention.spelling
          else => false
        }
      }
    :unclear_date(role, spelling, _) => any mention in mentions {
      mention.role == role
        and mention.spelling == spelling
        and not (mention.is_certain and mention.date is :exact(_))
    }
    :paid_before_record(paid, recorded) =>
      paid < recorded and states(mentions, :payment, paid) and states(mentions, :record, recorded)
    :unlikely_year(role, date) =>
      (date.year < 2000 or date.year > 2099) and states(mentions, role, date)
    :ex_far_from_record(ex, recorded) => are_far_apart(ex, recorded)
      and states(mentions, :ex, ex)
      and states(mentions, :record, recorded)
    else => false
  }
}

pub fn Schedule.of(mentions: [Mention]) -> Schedule {
  // Two different dates for one role always mean a review.
  claim if has_conflict(mentions) { fails }

  // No date is dropped, and none is made up.
  claim if succeeds {
    every mention in mentions {
      if mention.date is :exact(date) { result.date(mention.role) == date }
    }
  }

  claim if succeeds {
    every role: Role {
      if result.date(role) is some(date) { states(mentions, role, date) }
    }
  }

  // A date that can't be read, or has no year, is never passed over.
  claim if succeeds {
    every mention in mentions {
      result.date(mention.role) is some(date)
        and (mention.date == :exact(date) or mention.date == :no_year(date.month, date.day))
    }
  }

  // Dates that are plainly stated, don't disagree and are within the limits never cause a review.
  claim if mentions.all(mention => mention.is_certain and mention.date is :exact(_))
      and not has_conflict(mentions)
      and not pays_before_record(mentions)
      and not has_unlikely_year(mentions)
      and not has_ex_far_from_record(mentions) {
    succeeds
  }

  // The reason that's given for a review is true.
  claim if fails doubt { is_true_of(doubt, mentions) }

  announcement = settle(:announcement, mentions)
  record = settle(:record, mentions)
  ex = settle(:ex, mentions)
  payment = settle(:payment, mentions)
  if record is some(recorded) and payment is some(paid) and paid < recorded {
    fail Doubt.paid_before_record(paid, recorded)
  }

  if record is some(recorded)
      and ex is some(ex_date)
      and (ex_date.day_number() - recorded.day_number()).abs() > max_days_from_record {
    fail Doubt.ex_far_from_record(ex_date, recorded)
  }

  Schedule { announcement, record, ex, payment }
}

// Fails as `Schedule.of` would for a role that's given more than one date, but lets a role's only
// date pass, whatever is wrong with it.
pub fn refuse_second_dates(mentions: [Mention]) {
  claim if has_conflict(mentions) { fails }
  claim if fails doubt { is_true_of(doubt, mentions) }
  claim if mentions.all(mention => mention.date is :exact(_)) and not has_conflict(mentions) {
    succeeds
  }

  for role in Role.all {
    first = mentions.first_where(mention => mention.role == role) else continue
    if mentions.any(other => other.role == role and may_differ(first, other)) {
      _ = settle(role, mentions)
    }
  }
}

// Fails if a correction gives a date that's new to the schedule, since it may replace any of them.
pub fn Schedule.refuse_new_dates(self, corrections: [Correction]) {
  claim succeeds == corrections.all(correction => has_date(self, correction.date))
  claim if fails doubt {
    doubt is :unplaced_correction(spelling) and any correction in corrections {
      correction.spelling == spelling and not has_date(self, correction.date)
    }
  }

  for correction in corrections {
    if not Role.all.any(role => agrees(correction.date, @date(role))) {
      fail Doubt.unplaced_correction(correction.spelling)
    }
  }
}

pub spec fn has_date(schedule: Schedule, written: WrittenDate) -> Bool {
  any role: Role {
    schedule.date(role) is some(date)
      and (written == :exact(date) or written == :no_year(date.month, date.day))
  }
}

fn may_differ(one: Mention, other: Mention) -> Bool {
  one.date != other.date or (one.date is not :exact(_) and one.spelling != other.spelling)
}

// Returns the role's date, which every one of its mentions has to agree with.
fn settle(role: Role, mentions: [Mention]) -> Date? {
  claim if succeeds {
    every mention in mentions {
      if mention.role == role { agrees(mention.date, result) }
    }
  }

  claim if succeeds and result is some(date) {
    states(mentions, role, date) and first_year <= date.year <= last_year
  }

  claim if fails doubt { is_true_of(doubt, mentions) }

  // Dates that are certain, complete, likely and the same never cause a review.
  claim if not has_conflict(mentions)
      and not has_unlikely_year(mentions)
      and mentions.all(mention => mention.is_certain and mention.date is :exact(_)) {
    succeeds
  }

  stated = first_certain_date(role, mentions)
  for mention in mentions {
    if mention.role == role and not agrees(mention.date, stated) { fail doubt(mention, stated) }
  }

  if stated is some(date) and not first_year <= date.year <= last_year {
    fail Doubt.unlikely_year(role, date)
  }

  stated
}

fn first_certain_date(role: Role, mentions: [Mention]) -> Date? {
  for mention in mentions {
    if mention.role == role and mention.is_certain and mention.date is :exact(date) { return date }
  }

  none
}

// A subject often leaves out the year that the body gives.
fn agrees(written: WrittenDate, stated: Date?) -> Bool {
  date = stated else return false
  match written {
    :exact(other) => other == date
    :no_year(month, day) => month == date.month and day == date.day
    :ambiguous | :runs_on | :unreadable | :impossible => false
  }
}

fn doubt(mention: Mention, stated: Date?) -> Doubt {
  Mention { role, date, spelling, .. } = mention
  match date {
    :exact(other) if stated is some(first) => :conflicting_dates(role, first, "{other}")
    :no_year(_, _) if stated is some(first) => :conflicting_dates(role, first, spelling)
    :exact(_) => :unclear_date(role, spelling, :role_unclear)
    :no_year(_, _) => :unclear_date(role, spelling, :no_year)
    :ambiguous => :unclear_date(role, spelling, :ambiguous)
    :runs_on => :unclear_date(role, spelling, :runs_on)
    :unreadable => :unclear_date(role, spelling, :unreadable)
    :impossible => :unclear_date(role, spelling, :impossible)
  }
}
