// The refusals of a date that several mutations share.
import calls
import time { Date }
import ../share/cycle { Cycle }

// `shown_start` is the first day of the cycle that the person had on their screen. Without this,
// what was typed just before midnight could land in the next cycle. `advice` ends the refusal.
pub fn check_same_cycle(running: Cycle, shown_start: Date, advice: Str) {
  if running.starts != shown_start {
    fail calls.invalid("A new cycle has begun since this was typed. {advice}")
  }
}

pub fn check_has_come(day: Date, today: Date) {
  if day > today {
    fail calls.invalid("That day hasn't come yet.", field: "day")
  }
}

pub fn check_in_cycle(day: Date, running: Cycle) {
  if not running.has(day) {
    fail calls.invalid("That day was in an earlier cycle, so it no longer counts.", field: "day")
  }
}
