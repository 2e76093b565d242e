// What one phone has probably used since its last reading. Times here are hours since the cycle
// began, and amounts are in MB.

// A first guess at someone's pace weighs as much as this many hours of their own readings.
const guess_weight = 72

// A pace may be off by this much with no reading, and by less as readings cover more of the cycle.
const most_doubt_percent = 60
const least_doubt_percent = 15

pub data Sample { hour: Size, used: Size }

// What's flagged for a heavy day, or one raise of it, which is spread evenly over its hours.
pub data Burst { from: Size, until: Size, flagged: Size } where from < until

// `samples` are the readings. They and `bursts` are in order of time. `usual_pace` is the first
// guess, in MB a day. Nothing is used after `left_at`, when its owner left the plan.
pub data Phone {
  samples: List<Sample> = [],
  bursts: List<Burst> = [],
  usual_pace: Size = 0,
  left_at: Size? = none,
}

// Data that no reading has shown. It may be more or less than `likely` by up to `doubt`.
pub data Estimate { likely: Size = 0, doubt: Size = 0 }

// Every phone's total is 0 as a cycle begins.
fn Phone.latest(self) -> Sample { @samples.last() else Sample { hour: 0, used: 0 } }

pub fn Phone.known(self) -> Size {
  claim result == (@samples.last()?.used else 0)

  @latest().used
}

pub fn Phone.known_at(self, hour: Size) -> Size {
  @samples[..@samples.partition_point(sample => sample.hour <= hour)].last()?.used else 0
}

pub fn Phone.has_left(self) -> Bool { @left_at is not none }

// MB on an ordinary day from now on.
pub fn Phone.pace(self) -> Size {
  if @has_left() { 0 } else { @pace_on_plan() }
}

// Heavy days that the latest reading covers are left out, so that one film doesn't become a habit.
// They may not have happened, so they explain at most half of the total.
fn Phone.pace_on_plan(self) -> Size {
  latest = @latest()
  ordinary = latest.used - min(@flagged_seen(), latest.used / 2)
  (ordinary * 24 + @usual_pace * guess_weight) / (latest.hour + guess_weight)
}

// How much of the latest reading the heavy days can explain. Each has to fit between the readings
// on either side of it, above what the earlier heavy days have taken.
fn Phone.flagged_seen(self) -> Int {
  var seen = 0, level = 0
  for burst in @bursts {
    next = @samples.get(@samples.partition_point(it => it.hour < burst.until)) else @latest()
    level = max(level, @known_at(burst.from))
    part = min(burst.flagged_between(0, next.hour), @known_at(next.hour) - level)
    seen += part
    level += part
  }

  seen
}

fn Phone.doubt_percent(self) -> Int {
  spread = most_doubt_percent - least_doubt_percent
  least_doubt_percent + spread * guess_weight / (@latest().hour + guess_weight)
}

fn Phone.on_plan_until(self, hour: Size) -> Size { min(hour, @left_at else hour) }

pub fn Phone.flagged_between(self, from: Size, until: Size) -> Size {
  @bursts.sum(burst => burst.flagged_between(from, @on_plan_until(until)))
}

fn Burst.flagged_between(self, from: Size, until: Size) -> Size {
  hours = max(0, min(until, @until) - max(from, @from))
  @flagged * hours / (@until - @from)
}

// What's used between the latest reading and `hour`. A heavy day may be off by half.
pub fn Phone.unseen_by(self, hour: Size) -> Estimate {
  claim result.doubt <= result.likely

  // Nothing is guessed about a time that a reading covers.
  claim if @samples.last() is some(last) and hour <= last.hour { result == Estimate {} }

  (since, until) = (@latest().hour, @on_plan_until(hour))
  if until <= since { return Estimate {} }
  ordinary = @pace_on_plan() * (until - since) / 24
  flagged = @flagged_between(since, until)
  Estimate { likely: ordinary + flagged, doubt: ordinary * @doubt_percent() / 100 + flagged / 2 }
}

// What readings show was used by `hour`, if it was used steadily between one and the next.
pub fn Phone.seen_by(self, hour: Size) -> Int {
  var earlier = Sample { hour: 0, used: 0 }
  for sample in @samples {
    if hour < sample.hour {
      rise = (sample.used - earlier.used) * (hour - earlier.hour) / (sample.hour - earlier.hour)
      return earlier.used + rise
    }

    earlier = sample
  }

  earlier.used
}
