// Adds up a family's phones. As in usage.stet, times are hours since the cycle began, and amounts
// are in MB.
import ./usage { Phone }

// Nobody is asked for a reading that would settle less than this.
const least_doubt_to_ask = 50

pub data Pool { phones: List<Phone>, allowance: Size, days: Size, now: Size }

// How much the whole family may have used.
pub data Range { low: Int, likely: Int, high: Int }

pub type Verdict =
  | no_readings
  | used_up  // The readings alone reach the allowance.
  | probably_used_up
  | runs_out  // The likely total reaches it before the plan renews.
  | close     // Only the top of the range does.
  | lasts

pub fn Pool.known(self) -> Int { @phones.sum(phone => phone.known()) }

// The readings, and what has probably been used after them, by an hour from now on.
pub fn Pool.total_by(self, hour: Size) -> Range {
  var total = Range { low: 0, likely: 0, high: 0 }
  for phone in @phones {
    unseen = phone.unseen_by(hour)
    likely = phone.known() + unseen.likely
    total.low += likely - unseen.doubt
    total.likely += likely
    total.high += likely + unseen.doubt
  }

  total
}

pub fn Pool.at_renewal(self) -> Range { @total_by(@days * 24) }

// The same for any hour of the cycle. An earlier one leaves out what was used after it.
pub fn Pool.course_at(self, hour: Size) -> Range {
  total = @total_by(hour)
  later = @known() - @phones.sum(phone => phone.seen_by(hour))
  Range { low: total.low - later, likely: total.likely - later, high: total.high - later }
}

pub fn Pool.verdict(self) -> Verdict {
  if @phones.all(phone => phone.samples.is_empty()) { return :no_readings }
  if @known() >= @allowance { return :used_up }
  if @total_by(@now).likely >= @allowance { return :probably_used_up }
  final = @at_renewal()
  if final.likely >= @allowance { return :runs_out }
  if final.high >= @allowance { :close } else { :lasts }
}

// The first day, from today on, by whose end one part of the range reaches the allowance.
pub fn Pool.run_out_day(self, part: fn(Range) -> Int) -> Int? {
  for day in @now / 24..@days {
    if part(@total_by((day + 1) * 24)) >= @allowance { return day }
  }

  none
}

// The position of the phone whose fresh reading would settle the most doubt.
pub fn Pool.most_needed(self) -> Int? {
  var needed: Int? = none, most = least_doubt_to_ask
  for i, phone in @phones {
    doubt = phone.unseen_by(@now).doubt
    if doubt > most { (needed, most) = (some(i), doubt) }
  }

  needed
}

pub fn Pool.pace(self) -> Int { @phones.sum(phone => phone.pace()) }

// What the family can use each day and still last, after setting aside the heavy days to come.
pub fn Pool.daily_budget(self) -> Int {
  end = @days * 24
  set_aside = @phones.sum(phone => phone.extra_between(@now, end))
  left = @allowance - @total_by(@now).likely - set_aside
  max(0, left) * 24 / max(24, end - @now)
}
