// For a phone whose counter doesn't reset when the plan renews.
import time { Date }
import ./gigabytes { Counter }

// What the counter showed when `day` began, which was then the cycle's first day.
pub data StartingFigure { amount: Counter, day: Date }

// Returns none if the figure was saved for another first day. Subtracting last cycle's would carry
// that cycle's use into this one.
pub fn to_subtract(saved: StartingFigure?, cycle_start: Date) -> Counter? {
  claim result == if saved?.day == cycle_start { saved?.amount } else { none }

  figure = try saved
  if figure.day == cycle_start { figure.amount } else { none }
}
