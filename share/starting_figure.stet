// For a phone whose counter doesn't reset when the plan renews.
import json { Json }
import time { Date }
import ./gigabytes { Counter, exact }

// What the counter showed when `day` began, which was then the cycle's first day.
pub data StartingFigure { amount: Counter, day: Date }

// It's saved as it is, and its owner may see all of it.
pub StartingFigure is Json

pub fn StartingFigure.is_out_of_date(self, cycle_start: Date) -> Bool { @day != cycle_start }

// The page writes a day in its reader's way, and the server in English.
pub fn StartingFigure.why_out_of_date(
  self,
  cycle_start: Date,
  write_day: fn(Date) -> Text,
) -> Text {
  "Your starting figure of {exact(@amount)} was for {write_day(@day)}. Save a new one for {write_day(cycle_start)}, or clear it, before you enter a reading."
}
