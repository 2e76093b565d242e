// One person's readings in one cycle.
import time { Date }
import ../share/cycle { Cycle }
import ../share/gigabytes { Total }
import ./wall_clock { WallTime }

// How long a person has to notice a typo.
pub const take_back_window = 1h

pub const max_readings = 500

// `total` is the running total that their phone showed at `taken`.
pub data Reading { total: Total, taken: WallTime, entered_at: Moment }

pub fn Reading.is_settled(self, now: Moment) -> Bool { now - @entered_at >= take_back_window }

// The oldest reading is first. Since this is on the type, a tally that falls can't be saved.
pub data Tally { readings: List<Reading> = [] } where never_falls(@readings)

fn never_falls(readings: [Reading]) -> Bool {
  claim result == (every i in 1..readings.size { readings[i - 1].total <= readings[i].total })

  for i in 1..readings.size {
    if readings[i].total < readings[i - 1].total { return false }
  }

  true
}

// All that the person is known to have used.
pub fn Tally.total(self) -> Total {
  claim if @readings.is_empty() {
    result == 0
  } else {
    result == @readings[@readings.size - 1].total
  }

  @readings.last()?.total else 0
}

pub fn Tally.is_within(self, cycle: Cycle) -> Bool {
  @readings.all(reading => cycle.has(reading.taken.day))
}

pub type Refusal = lower | older | too_many

pub fn Tally.with_reading(self, reading: Reading) -> Tally fails Refusal {
  // A tally that fell would panic as it's built, so this proves that none is.
  claim never panics

  // The new total replaces the old one, and is never added to it or lower than it.
  claim if succeeds {
    result.total() == reading.total and result.total() >= @total()
  }

  claim if succeeds { result.readings == @readings + [reading] }
  claim succeeds
    == (reading.total >= @total()
      and @readings.size < max_readings
      and (if @readings.last() is some(last) { last.taken.hours() <= reading.taken.hours() }))

  if @readings.last() is some(latest) {
    if reading.total < latest.total { fail Refusal.lower }
    if reading.taken.hours() < latest.taken.hours() { fail Refusal.older }
  }

  if @readings.size >= max_readings { fail Refusal.too_many }
  Tally { readings: @readings + [reading] }
}

// Returns none if there's no reading, or it's too late to take it back.
pub fn Tally.without_latest(self, now: Moment) -> Tally? {
  claim never panics
  claim (result is not none)
    == (@readings.last() is some(last) and now - last.entered_at < take_back_window)
  claim if result is some(rest) { rest.readings == @readings[..@readings.size - 1] }

  if (try @readings.last()).is_settled(now) { return none }
  Tally { readings: @readings[..@readings.size - 1] }
}

pub fn Tally.before(self, day: Date) -> Tally {
  claim never panics
  claim result.readings == @readings.filter(it => it.taken.day < day)

  Tally { readings: @readings.filter(it => it.taken.day < day) }
}

// Puts readings from a closed cycle among these, in the order taken. Within an hour they go first,
// since they were entered first. Returns none if the total would then fall.
pub fn Tally.joined_by(self, returning: [Reading]) -> Tally? {
  claim never panics
  claim if result is some(joined) { is_permutation(joined.readings, returning + @readings) }

  readings = (returning + @readings).sorted_by(it => it.taken.hours())
  if never_falls(readings) { Tally { readings } } else { none }
}

// Whether `later` still has each of these readings that can no longer be taken back.
pub fn Tally.is_kept_by(self, later: Tally, now: Moment) -> Bool {
  claim result == (every i, it in @readings {
    now - it.entered_at < take_back_window or later.readings.get(i) == it
  })

  for i, reading in @readings {
    if reading.is_settled(now) and later.readings.get(i) != reading { return false }
  }

  true
}
