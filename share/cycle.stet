// A cycle is the stretch from one renewal to the next. Its times are those on the wall clock in the
// plan's zone, so every day has 24 hours.
import json { Json }
import time { Date }
import ./gigabytes { Allowance, Carried }
import ./terms { RenewalDay, Terms }

// `renews` is the first day of the next cycle. Readings are saved under `number`, which stays the
// same if the account holder corrects the dates.
pub data Cycle {
  number: Int,
  starts: Date,
  renews: Date,
  allowance: Allowance,
  carried_over: Carried? = none,  // It's none until the account holder enters it.

  // It's false until a reading or the plan's terms are saved in this cycle. First guesses pass such
  // a cycle over, so that saving it for its extra data doesn't hide the last pace.
  sets_first_guess: Bool = true,
}

// Everyone on a plan may see all of its cycle.
pub Cycle is Json

// Returns the cycle that `today` is in, going by the calendar alone.
pub fn cycle_around(today: Date, terms: Terms, number: Int) -> Cycle {
  claim result.starts <= today < result.renews

  // It runs from one month's renewal day to the next month's.
  claim terms.renews_on(result.starts) and terms.renews_on(result.renews)
  claim result.renews.year * 12 + result.renews.month
    == result.starts.year * 12 + result.starts.month + 1
  claim result.number == number and result.allowance == terms.allowance

  this_month = renewal_near(today, 0, terms.renewal_day)
  (starts, renews) = if this_month <= today {
    (this_month, renewal_near(today, 1, terms.renewal_day))
  } else {
    (renewal_near(today, -1, terms.renewal_day), this_month)
  }

  Cycle { number, starts, renews, allowance: terms.allowance }
}

// A month that's too short for the renewal day renews on its last.
fn renewal_near(today: Date, months_on: Int, day: RenewalDay) -> Date {
  (today.plus_months(months_on) else panic("the year is from 1 to 9998")).with_day(day)
}

// Returns this cycle while it lasts, and after that the one that has taken its place.
pub fn Cycle.as_of(self, today: Date, terms: Terms) -> Cycle {
  // A cycle lasts until the day that it renews, and the next has none of its days.
  claim if today < @renews {
    result == self
  } else {
    result.number == @number + 1 and result.has(today)
  }

  claim if today >= @renews and terms.renews_on(@renews) { result.starts >= @renews }

  if today < @renews { return self }
  Cycle { ..cycle_around(today, terms, @number + 1), sets_first_guess: false }
}

// What new terms make of this cycle. Carried-over data is for one first day.
pub fn Cycle.under(self, terms: Terms, today: Date) -> Cycle {
  claim result.has_terms_of(cycle_around(today, terms, @number))
  claim result.carried_over == if result.starts == @starts { @carried_over } else { none }

  proposed = cycle_around(today, terms, @number)
  if proposed.starts == @starts {
    Cycle { ..proposed, carried_over: @carried_over }
  } else {
    proposed
  }
}

// Whether they agree on all that comes from the plan's terms.
pub fn Cycle.has_terms_of(self, other: Cycle) -> Bool {
  // The rules and the code both call this and the next, so only these claims would notice a slip.
  claim result
    == ((@number, @starts, @renews, @allowance)
      == (other.number, other.starts, other.renews, other.allowance))

  @has_dates_of(other) and @allowance == other.allowance
}

pub fn Cycle.has_dates_of(self, other: Cycle) -> Bool {
  claim result == ((@number, @starts, @renews) == (other.number, other.starts, other.renews))

  @number == other.number and @starts == other.starts and @renews == other.renews
}

pub fn Cycle.has(self, day: Date) -> Bool {
  // Many claims call this, so only its own would notice a slip in it.
  claim result == (@starts <= day < @renews)

  @starts <= day and day < @renews
}

pub fn Cycle.length(self) -> Int { time.days_between(@starts, @renews) }

// The first day is day 0.
pub fn Cycle.day(self, index: Int) -> Date {
  @starts.plus_days(index) else panic("the year is from 1 to 9998")
}

pub fn Cycle.last_day(self) -> Date { @day(@length() - 1) }
