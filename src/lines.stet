// Turns what's saved about a plan into the phones that the forecast adds up.
import time { Date }
import ../share/cycle { Cycle }
import ../share/gigabytes { Gb, in_mb }
import ./access { Viewer }
import ./account
import ./known { known_mb, latest_mb }
import ./state { Departure, HeavyDay, State }
import ./tally { Tally }
import ./top_ups { pool_of }
import ./usage { Burst, Phone, Sample }
import ./wall_clock { WallTime }

pub type Standing = member | invited | declined | left

// Someone whose phone counts in this cycle. `id` is their invitation's until they join.
pub data Line { id: Text, name: Text, standing: Standing, tally: Tally, phone: Phone }

pub fn on_plan(db: State, viewer: Viewer, cycle: Cycle) -> List<Line> {
  // Everyone's readings are counted, and nobody's twice.
  claim listed_mb(result) == known_mb(db, viewer.plan_id, cycle.number)
  claim every line in result { is_faithful(line, db, viewer.plan_id, cycle.number) }
  claim every user_id: Text {
    if db.is_on_plan(user_id, viewer.plan_id) {
      any line in result { line.id == user_id and line.standing is :member }
    }
  }

  (member_ids, invited) = (viewer.member_ids(db), viewer.invitations(db))
  (headcount, departures) = (viewer.headcount(db), viewer.departures_from(db, cycle.starts))
  estimator = Estimator(db, viewer, cycle)

  // Each tally is taken out of this as it's given a line.
  var unlisted = tallies_to_list(db, viewer, cycle, departures)
  spec all_tallies = unlisted
  var lines = List<Line>()
  for done, id in member_ids {
    invariant listed_mb(lines) + unlisted_mb(unlisted) == unlisted_mb(all_tallies)
    invariant every line in lines { is_faithful(line, db, viewer.plan_id, cycle.number) }
    invariant every user_id: Text {
      unlisted.get(user_id)
        == if member_ids[..done].has(user_id) { none } else { all_tallies.get(user_id) }
    }

    invariant lines.size == done and every i in 0..done {
      lines[i].id == member_ids[i] and lines[i].standing is :member
    }

    tally = unlisted.swap_remove(id) else Tally {}
    phone = estimator.phone(id, tally, headcount)
    lines.push(Line { id, name: account.name_of(db, id), standing: :member, tally, phone })
  }

  // Someone who left and has been asked back is estimated just as they will be once they accept.
  spec members = lines
  prove every user_id: Text {
    if db.is_on_plan(user_id, viewer.plan_id) {
      any line in members { line.id == user_id and line.standing is :member }
    }
  }

  for id, invitation in invited {
    invariant listed_mb(lines) + unlisted_mb(unlisted) == unlisted_mb(all_tallies)
    invariant every line in lines { is_faithful(line, db, viewer.plan_id, cycle.number) }
    invariant every user_id, tally in unlisted { all_tallies.get(user_id) == tally }
    invariant members.is_prefix_of(lines)

    var tally = Tally {}
    if invitation.user_id is some(user_id) { tally = unlisted.swap_remove(user_id) else Tally {} }
    phone = estimator.phone(invitation.user_id, tally, headcount)
    standing = if invitation.is_declined { Standing.declined } else { Standing.invited }
    lines.push(Line { id, name: invitation.name, standing, tally, phone })
  }

  leavers = unlisted.map((id, tally) => Line {
    id,
    name: account.name_of(db, id),
    standing: :left,
    tally,
    phone: if departures.get(id) is some(departure) {
      Phone {
        ..estimator.phone(id, tally, departure.headcount),
        left_at: hour_in(cycle, viewer.wall_time(departure.at)),
      }
    } else {
      // An earlier release didn't save when they left, so nothing is estimated.
      Phone { samples: samples(tally, cycle), left_at: 0 }
    },
  })

  // These steps keep the proof about those who have left quick.
  prove listed_mb(leavers) == unlisted_mb(unlisted)
  prove every line in leavers { line.standing is :left and line.agrees() }
  prove every line in leavers { unlisted.get(line.id) == line.tally }
  prove every line in leavers { is_faithful(line, db, viewer.plan_id, cycle.number) }

  // And this one the proof that every member is listed.
  prove members.is_prefix_of(lines + leavers)
  lines + leavers
}

// Everyone's readings, and an empty tally for anyone who left without one.
fn tallies_to_list(
  db: State,
  viewer: Viewer,
  cycle: Cycle,
  departures: Map<Text, Departure>,
) -> Map<Text, Tally> {
  claim unlisted_mb(result) == known_mb(db, viewer.plan_id, cycle.number)
  claim holds_readings(result, db, viewer.plan_id, cycle.number)

  var tallies = viewer.tallies(db, cycle.number)
  proof known.adds_up(tallies, db, viewer.plan_id, cycle.number)
  for id, _ in departures {
    invariant unlisted_mb(tallies) == known_mb(db, viewer.plan_id, cycle.number)
    invariant holds_readings(tallies, db, viewer.plan_id, cycle.number)

    if not tallies.has(id) { tallies[id] = Tally {} }
  }

  tallies
}

// ## One person's phone

// What everyone's phone in `cycle` is estimated from. It's looked up once for each board.
data Estimator { cycle: Cycle, heavy_days: Map<(Date, Text), HeavyDay>, last: LastCycle? }

// The closed cycle that first guesses come from. `tallies` is by user id.
data LastCycle { cycle: Cycle, tallies: Map<Text, Tally>, extra_data: Gb }

fn Estimator.new(db: State, viewer: Viewer, cycle: Cycle) -> Estimator {
  last = viewer.guessed_from(db, cycle).map(closed => LastCycle {
    cycle: closed,
    tallies: viewer.tallies(db, closed.number),
    extra_data: pool_of(closed, viewer.top_ups(db, closed.number)) - closed.allowance,
  })

  first_day = min(cycle.starts, last?.cycle.starts else cycle.starts)
  Estimator { cycle, heavy_days: viewer.heavy_days_from(db, first_day), last }
}

// `user_id` is none for an address that had no account when it was invited. Nothing can be saved
// for them yet, so they get an even share. `headcount` is how many share the allowance.
fn Estimator.phone(self, user_id: Str?, tally: Tally, headcount: Size) -> Phone {
  even_share = @per_day(@cycle.allowance) / headcount
  id = user_id else return Phone { samples: samples(tally, @cycle), usual_pace: even_share }
  @phone_in(@cycle, id, tally, @first_guess(id, even_share))
}

// Their pace last cycle, or with no reading there, the even share. That cycle may have ended on a
// typo, so nobody is guessed to use more than the whole allowance and that cycle's extra data.
fn Estimator.first_guess(self, user_id: Str, even_share: Size) -> Size {
  last = @last else return even_share
  tally = last.tallies.get(user_id) else return even_share
  last_pace = @phone_in(last.cycle, user_id, tally, even_share).pace()
  min(last_pace, @per_day(@cycle.allowance + last.extra_data))
}

// In MB, over this cycle's days.
fn Estimator.per_day(self, amount: Gb) -> Size { in_mb(amount) / @cycle.length() }

fn Estimator.phone_in(self, cycle: Cycle, user_id: Str, tally: Tally, usual_pace: Size) -> Phone {
  Phone { samples: samples(tally, cycle), bursts: bursts(@heavy_days, user_id, cycle), usual_pace }
}

fn samples(tally: Tally, cycle: Cycle) -> List<Sample> {
  claim result.size == tally.readings.size
    and (result.last()?.used else 0) == latest_mb(tally.readings)

  tally.readings.map(it => Sample { hour: hour_in(cycle, it.taken), used: in_mb(it.total) })
}

fn bursts(heavy_days: Map<(Date, Text), HeavyDay>, id: Str, cycle: Cycle) -> List<Burst> {
  var own = List<Burst>()
  for key, heavy in heavy_days {
    (day, user_id) = key
    if user_id != id or not cycle.has(day) { continue }
    midnight = hour_in(cycle, WallTime { day, hour: 0 })
    var from = midnight + heavy.from_hour, below = 0
    for raise in heavy.raises {
      own.push(until_midnight(from, in_mb(raise.above) - below))
      (from, below) = (midnight + raise.from_hour, in_mb(raise.above))
    }

    own.push(until_midnight(from, in_mb(heavy.extra) - below))
  }

  own.sorted_by(it => it.from)
}

fn until_midnight(from: Size, flagged: Size) -> Burst {
  Burst { from, until: (from / 24 + 1) * 24, flagged }
}

// A time is only before its cycle if the server's clock has been set back.
pub fn hour_in(cycle: Cycle, at: WallTime) -> Size {
  max(0, at.hours() - WallTime { day: cycle.starts, hour: 0 }.hours())
}

// ## For the claims above

pub spec fn listed_mb(lines: [Line]) -> Int { lines.sum(line => latest_mb(line.tally.readings)) }

spec fn unlisted_mb(tallies: Map<Text, Tally>) -> Int {
  tallies.values().sum(it => latest_mb(it.readings))
}

spec fn holds_readings(tallies: Map<Text, Tally>, db: State, plan_id: Str, number: Int) -> Bool {
  every user_id: Text {
    saved = db.readings_of(plan_id, number, user_id)
    if tallies.get(user_id) is some(theirs) { theirs.readings == saved } else { saved.size == 0 }
  }
}

// The line has that person's saved readings.
pub spec fn is_faithful(line: Line, db: State, plan_id: Str, number: Int) -> Bool {
  readings = line.tally.readings
  is_theirs = if line.standing is :invited | :declined {
    db.invitations.row(line.id) is some(invitation)
      and invitation.plan_id == plan_id
      and (readings.is_empty()
        or (invitation.user_id is some(user_id)
          and readings == db.readings_of(plan_id, number, user_id)))
  } else {
    readings == db.readings_of(plan_id, number, line.id)
  }

  is_theirs and line.agrees()
}

// Its phone knows just what its latest reading says.
pub spec fn Line.agrees(self) -> Bool {
  (@phone.samples.last()?.used else 0) == latest_mb(@tally.readings)
    and @phone.has_left() == (@standing is :left)
}
