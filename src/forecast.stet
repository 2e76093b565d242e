// Adds up a family's phones. As in usage.stet, times are hours since the cycle began, and amounts
// are in MB.
import ./usage { Estimate, Phone }

// Nobody is asked for a reading that would settle less than this.
const least_doubt_to_ask = 50

// Amounts to buy are given in steps of 0.1 GB.
const buying_step = 100

// `pool` is the allowance and any extra data.
pub data Forecast { phones: List<Phone>, pool: Size, days: Size, now: Size }

// How much the whole family may have used.
pub data Range { low: Int, likely: Int, high: Int }

pub type Verdict =
  | no_readings
  | used_up  // The readings alone reach the pool.
  | probably_used_up
  | runs_out  // The likely total reaches it before the plan renews.
  | close     // Only the top of the range does.
  | lasts

// What would put the pool above the likely total, unless it's there already, and above the top
// of the range.
pub data ToBuy { probably_enough: Int?, to_be_safe: Int }

pub fn Forecast.known(self) -> Int { @phones.sum(phone => phone.known()) }

// Doubts are simply added, since a family's busy weeks tend to come together.
pub fn Forecast.unseen_by(self, hour: Size) -> Estimate {
  var sum = Estimate {}
  for phone in @phones {
    unseen = phone.unseen_by(hour)
    sum = Estimate { likely: sum.likely + unseen.likely, doubt: sum.doubt + unseen.doubt }
  }

  sum
}

// The readings, and what has probably been used after them, by an hour from now on.
pub fn Forecast.total_by(self, hour: Size) -> Range {
  // No part of the forecast is below what's known.
  claim @known() <= result.low <= result.likely <= result.high

  unseen = @unseen_by(hour)
  likely = @known() + unseen.likely
  Range { low: likely - unseen.doubt, likely, high: likely + unseen.doubt }
}

pub fn Forecast.at_renewal(self) -> Range { @total_by(@days * 24) }

// The same for any hour of the cycle. An earlier one leaves out what was used after it.
pub fn Forecast.course_at(self, hour: Size) -> Range {
  total = @total_by(hour)
  later = @known() - @phones.sum(phone => phone.seen_by(hour))
  Range { low: total.low - later, likely: total.likely - later, high: total.high - later }
}

pub fn Forecast.verdict(self) -> Verdict {
  spec has_readings = any phone in @phones { not phone.samples.is_empty() }
  claim (result is :no_readings) == not has_readings

  // An estimate alone never says that the data has run out, or hides that it has.
  claim (result is :used_up) == (has_readings and @known() >= @pool)

  // Nobody is told that it should last while any of the range reaches the pool. Once none of it
  // does, they're told so, which is what makes the safe amount enough.
  claim (result is :lasts) == (has_readings and @at_renewal().high < @pool)

  if @phones.all(phone => phone.samples.is_empty()) { return :no_readings }
  final = @at_renewal()
  if final.high < @pool { return :lasts }
  if @known() >= @pool { return :used_up }
  if @total_by(@now).likely >= @pool { return :probably_used_up }
  if final.likely >= @pool { :runs_out } else { :close }
}

// Returns none until there's a reading, and when the data should last.
pub fn Forecast.to_buy(self) -> ToBuy? {
  claim (result is none) == (@verdict() is :no_readings | :lasts)
  claim if result is some(amounts) { amounts.are_least_for(@at_renewal(), @pool) }

  if @verdict() is :no_readings | :lasts { return none }
  final = @at_renewal()
  ToBuy {
    probably_enough: @needed_to_pass(final.likely),
    to_be_safe: try @needed_to_pass(final.high),
  }
}

fn Forecast.needed_to_pass(self, total: Int) -> Int? {
  if @pool > total { none } else { ((total - @pool) / buying_step + 1) * buying_step }
}

// The first day, from today on, by whose end one part of the range reaches the pool.
pub fn Forecast.run_out_day(self, part: fn(Range) -> Int) -> Int? {
  for day in @now / 24..@days {
    if part(@total_by((day + 1) * 24)) >= @pool { return day }
  }

  none
}

// The position of the phone whose fresh reading would settle the most doubt. Someone who has left
// can't give one.
pub fn Forecast.most_needed(self) -> Int? {
  claim if result is some(i) {
    0 <= i < @phones.size
      and (every other in @phones {
        other.has_left() or other.unseen_by(@now).doubt <= @phones[i].unseen_by(@now).doubt
      })
  }

  claim (result is none) == (every phone in @phones {
    phone.has_left() or phone.unseen_by(@now).doubt <= least_doubt_to_ask
  })

  // Nobody is chased who has left, or has only just given a reading.
  claim if result is some(i) {
    not @phones[i].has_left() and (if @phones[i].samples.last() is some(last) { last.hour < @now })
  }

  doubts = @phones.map(phone => if phone.has_left() { 0 } else { phone.unseen_by(@now).doubt })
  most = try doubts.max()
  if most > least_doubt_to_ask { doubts.find(most) } else { none }
}

pub fn Forecast.pace(self) -> Int { @phones.sum(phone => phone.pace()) }

// What the family can use each day and still last, after setting aside the heavy days to come.
pub fn Forecast.daily_budget(self) -> Int {
  end = @days * 24
  set_aside = @phones.sum(phone => phone.flagged_between(@now, end))
  left = @pool - @total_by(@now).likely - set_aside
  max(0, left) * 24 / max(24, end - @now)
}

// ## For the claims above

pub spec fn ToBuy.are_least_for(self, final: Range, pool: Int) -> Bool {
  is_least(@to_be_safe, final.high, pool)
    and if @probably_enough is some(amount) {
      is_least(amount, final.likely, pool)
    } else {
      pool > final.likely
    }
}

// It's the least multiple of 0.1 GB that puts `pool` above `total`.
spec fn is_least(amount: Int, total: Int, pool: Int) -> Bool {
  amount > 0 and amount % 100 == 0 and pool + amount - 100 <= total < pool + amount
}
