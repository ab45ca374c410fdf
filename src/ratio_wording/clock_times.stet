// Tells a time such as "17:30" from a ratio such as "1:10". time_of_day.stet has the zones.
part of ratio_wording

fn Wording.is_time(self, hour: Number, minute: Number) -> Bool {
  has_seconds = @has(minute.end, [":"]) and is_joined_at(@tokens, minute.end + 1)
  follows_hour = @has(hour.start - 1, [":"])
    and is_joined_at(@tokens, hour.start)
    and hour.start >= 2
    and @tokens[hour.start - 2].kind is :digits
  names_zone = time_of_day.has_ending_at(@tokens, minute.end)
  has_seconds or follows_hour or names_zone or @is_at_time(hour, minute)
}

// "at 17:30", but not "at 1:10"
fn Wording.is_at_time(self, hour: Number, minute: Number) -> Bool {
  @has(hour.start - 1, ["at"])
    and @tokens[minute.start].text.size == 2
    and hour.value is some(hours)
    and 2 <= hours.numerator <= 24
    and minute.value is some(minutes)
    and minutes.numerator < 60
}

// "by 17:00" or "5 p.m.", but not "was 2:25" or "originally 1:10"
fn Wording.is_in_time_of_day(self, number: Number, follows_lead: Bool) -> Bool {
  may_be_ratio = (follows_lead or number.value == whole(1))
    and @has(number.end, [":"])
    and @number_at(number.end + 1) is some(second)
    and not @is_time(number, second)
  is_clock_part(@tokens, number.start) and not may_be_ratio
}
