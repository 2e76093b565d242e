// The time where a family lives. An hour is as fine as the forecast needs.
import time { Date }
import tzdata
import zone { format }

pub data WallTime { day: Date, hour: time.Hour }

// Counts from the start of 1970, so that times can be compared and subtracted.
pub fn WallTime.hours(self) -> Int { @day.day_number() * 24 + @hour }

pub fn wall_time(now: Moment, zone: Str) -> WallTime {
  local = (tzdata.load(zone) else panic("a plan's zone is checked as it's saved")).to_local(now)
  WallTime { day: local.date, hour: local.time.hour }
}

// The first and last moments of a day in that zone.
pub fn ends_of(day: Date, zone: Str) -> [Moment; 2] {
  clock = tzdata.load(zone) else panic("a plan's zone is checked as it's saved")
  next = day.plus_days(1) else panic("the year is from 1 to 9998")
  [clock.start_of_day(day), clock.start_of_day(next) - 1ms]
}

// How a refusal writes a day, as in "Mar 5".
pub fn short(day: Date) -> Text { format("%b %-d", day.start_of_day()) }

// The rules compare times by their hours, so those have to be in the calendar's order.
pub proof fn hours_are_in_order(a: WallTime, b: WallTime) {
  claim (a.hours() < b.hours()) == (a.day < b.day or (a.day == b.day and a.hour < b.hour))
}
