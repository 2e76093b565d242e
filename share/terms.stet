// What the account holder sets for a plan.
import time { Date }
import ./gigabytes { Allowance }

pub type PlanName = Text
  where not it.is_blank() and it.char_count() <= 60, "Enter a name of up to 60 characters."

pub type RenewalDay = Int where 1 <= it <= 31, "Enter a day of the month, from 1 to 31."

// `zone` is a name such as Europe/London. A cycle starts at midnight there.
pub data Terms { name: PlanName, allowance: Allowance, renewal_day: RenewalDay, zone: Text }

// A month that's too short for the renewal day renews on its last.
pub fn Terms.renews_on(self, day: Date) -> Bool {
  day.day == min(@renewal_day, time.days_in_month(day.year, day.month))
}
