// Turns what's saved about a plan into the phones that the forecast adds up.
import time { Date }
import ../share/cycle { Cycle }
import ../share/gigabytes { in_mb }
import ./access { Viewer }
import ./account
import ./known { known_mb, latest_mb }
import ./state { HeavyDay, State }
import ./tally { Tally }
import ./usage { Burst, Phone, Sample }
import ./wall_clock { WallTime }

pub type Standing = member | invited | left

// Someone whose phone counts in this cycle. `id` is their invitation's until they join.
pub data Line { id: Text, name: Text, standing: Standing, tally: Tally, phone: Phone }

pub fn on_plan(db: State, viewer: Viewer, cycle: Cycle) -> List<Line> {
  // Everyone's readings are counted, and nobody's twice.
  claim listed_mb(result) == known_mb(db, viewer.plan_id, cycle.number)
  claim every line in result { is_faithful(line, db, viewer.plan_id, cycle.number) }
  claim every user_id: Text {
    if db.is_on_plan(user_id, viewer.plan_id) {
      any line in result { line.id == user_id and line.standing is :member }
    }
  }

  (member_ids, invited) = (viewer.member_ids(db), viewer.invitations(db))
  last_cycle = viewer.saved_cycle(db, cycle.number - 1)
  heavy_days = viewer.heavy_days_from(db, min(cycle.starts, last_cycle?.starts else cycle.starts))
  daily_allowance = in_mb(cycle.allowance) / cycle.length()
  even_share = daily_allowance / (member_ids.size + invited.size)

  // Each tally is taken out of this as it's given a line.
  var unlisted = viewer.tallies(db, cycle.number)
  spec all_tallies = unlisted
  proof known.adds_up(unlisted, db, viewer.plan_id, cycle.number)
  var lines = List<Line>()
  for done, id in member_ids {
    invariant listed_mb(lines) + unlisted_mb(unlisted) == unlisted_mb(all_tallies)
    invariant every line in lines { is_faithful(line, db, viewer.plan_id, cycle.number) }
    invariant every user_id: Text {
      unlisted.get(user_id)
        == if member_ids[..done].has(user_id) { none } else { all_tallies.get(user_id) }
    }

    invariant lines.size == done and every i in 0..done {
      lines[i].id == member_ids[i] and lines[i].standing is :member
    }

    tally = unlisted.swap_remove(id) else Tally {}

    // This is all that's taken from an earlier cycle. With no reading there, it's the even share.
    // It's limited because that cycle may have ended on a typo.
    usual_pace = if last_cycle is some(last) {
      last_phone = phone_in(last, id, viewer.tally_of(db, last, id), heavy_days, even_share)
      min(last_phone.pace(), daily_allowance)
    } else {
      even_share
    }

    phone = phone_in(cycle, id, tally, heavy_days, usual_pace)
    lines.push(Line { id, name: account.name_of(db, id), standing: :member, tally, phone })
  }

  // Someone who left and has been asked back may have readings already.
  spec members = lines
  for id, invitation in invited {
    invariant listed_mb(lines) + unlisted_mb(unlisted) == unlisted_mb(all_tallies)
    invariant every line in lines { is_faithful(line, db, viewer.plan_id, cycle.number) }
    invariant every user_id, tally in unlisted { all_tallies.get(user_id) == tally }
    invariant members.is_prefix_of(lines)

    tally = unlisted.swap_remove(invitation.user_id else "") else Tally {}
    phone = Phone { samples: samples(tally, cycle), usual_pace: even_share }
    lines.push(Line { id, name: invitation.name, standing: :invited, tally, phone })
  }

  leavers = unlisted.map((id, tally) => Line {
    id,
    name: account.name_of(db, id),
    standing: :left,
    tally,
    phone: Phone { samples: samples(tally, cycle), has_left: true },
  })

  prove listed_mb(leavers) == unlisted_mb(unlisted)
  prove every line in leavers { is_faithful(line, db, viewer.plan_id, cycle.number) }
  lines + leavers
}

fn phone_in(
  cycle: Cycle,
  member_id: Str,
  tally: Tally,
  heavy_days: Map<(Date, Text), HeavyDay>,
  usual_pace: Size,
) -> Phone {
  Phone { samples: samples(tally, cycle), bursts: bursts(heavy_days, member_id, cycle), usual_pace }
}

fn samples(tally: Tally, cycle: Cycle) -> List<Sample> {
  claim result.size == tally.readings.size
    and (result.last()?.used else 0) == latest_mb(tally.readings)

  tally.readings.map(it => Sample { hour: hour_in(cycle, it.taken), used: in_mb(it.total) })
}

fn bursts(heavy_days: Map<(Date, Text), HeavyDay>, id: Str, cycle: Cycle) -> List<Burst> {
  var own = List<Burst>()
  for key, heavy in heavy_days {
    (day, user_id) = key
    if user_id != id or not cycle.has(day) { continue }
    midnight = hour_in(cycle, WallTime { day, hour: 0 })
    var from = midnight + heavy.from_hour, below = 0
    for raise in heavy.raises {
      own.push(until_midnight(from, in_mb(raise.above) - below))
      (from, below) = (midnight + raise.from_hour, in_mb(raise.above))
    }

    own.push(until_midnight(from, in_mb(heavy.extra) - below))
  }

  own.sorted_by(it => it.from)
}

fn until_midnight(from: Size, extra: Size) -> Burst {
  Burst { from, until: (from / 24 + 1) * 24, extra }
}

// A time is only before its cycle if the server's clock has been set back.
pub fn hour_in(cycle: Cycle, at: WallTime) -> Size {
  max(0, at.hours() - WallTime { day: cycle.starts, hour: 0 }.hours())
}

// ## For the claims above

pub spec fn listed_mb(lines: [Line]) -> Int { lines.sum(line => latest_mb(line.tally.readings)) }

spec fn unlisted_mb(tallies: Map<Text, Tally>) -> Int {
  tallies.values().sum(it => latest_mb(it.readings))
}

// The line has that person's saved readings.
pub spec fn is_faithful(line: Line, db: State, plan_id: Str, number: Int) -> Bool {
  readings = line.tally.readings
  is_theirs = if line.standing is :invited {
    db.invitations.row(line.id) is some(invitation)
      and invitation.plan_id == plan_id
      and (readings.is_empty()
        or readings == db.readings_of(plan_id, number, invitation.user_id else ""))
  } else {
    readings == db.readings_of(plan_id, number, line.id)
  }

  is_theirs and line.agrees()
}

// Its phone knows just what its latest reading says.
pub spec fn Line.agrees(self) -> Bool {
  (@phone.samples.last()?.used else 0) == latest_mb(@tally.readings)
    and @phone.has_left == (@standing is :left)
}
