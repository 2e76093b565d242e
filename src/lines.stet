// Turns what's saved about a plan into the phones that the forecast adds up.
import time { Date }
import ../share/cycle { Cycle }
import ../share/gigabytes { in_mb }
import ./access { Viewer }
import ./account
import ./state { HeavyDay, State }
import ./tally { Tally }
import ./usage { Burst, Phone, Sample }
import ./wall_clock { WallTime }

pub type Standing = member | invited | left

// Someone whose phone counts in this cycle. `id` is their invitation's until they join.
pub data Line { id: Text, name: Text, standing: Standing, tally: Tally, phone: Phone }

pub fn on_plan(db: State, viewer: Viewer, cycle: Cycle) -> List<Line> {
  (member_ids, invited) = (viewer.member_ids(db), viewer.invitations(db))
  tallies = viewer.tallies(db, cycle.number)
  heavy_days = viewer.heavy_days_from(db, cycle.starts)
  even_share = in_mb(cycle.allowance) / cycle.length() / (member_ids.size + invited.size)

  var lines = List<Line>()
  for id in member_ids {
    tally = tallies.get(id) else Tally {}
    usual_pace = pace_last_cycle(db, viewer, cycle, id, even_share)
    phone = Phone {
      samples: samples(tally, cycle),
      bursts: bursts(heavy_days, id, cycle),
      usual_pace,
    }

    lines.push(Line { id, name: account.name_of(db, id), standing: :member, tally, phone })
  }

  // Someone who left and has been asked back may have readings already.
  for id, invitation in invited {
    tally = tallies.get(invitation.user_id else "") else Tally {}
    phone = Phone { samples: samples(tally, cycle), usual_pace: even_share }
    lines.push(Line { id, name: invitation.name, standing: :invited, tally, phone })
  }

  for id, tally in tallies {
    if member_ids.has(id) or invited.any((_, invitation) => invitation.user_id == id) { continue }
    phone = Phone { samples: samples(tally, cycle), has_left: true }
    lines.push(Line { id, name: account.name_of(db, id), standing: :left, tally, phone })
  }

  lines
}

// This is all that's taken from an earlier cycle. It's `even_share` for someone who had no reading.
fn pace_last_cycle(db: State, viewer: Viewer, cycle: Cycle, id: Str, even_share: Size) -> Size {
  last_cycle = viewer.saved_cycle(db, cycle.number - 1) else return even_share
  tally = viewer.tally_of(db, last_cycle, id)
  Phone { samples: samples(tally, last_cycle), usual_pace: even_share }.pace()
}

fn samples(tally: Tally, cycle: Cycle) -> List<Sample> {
  tally.readings.map(it => Sample { hour: hour_in(cycle, it.taken), used: in_mb(it.total) })
}

fn bursts(heavy_days: Map<(Date, Text), HeavyDay>, id: Str, cycle: Cycle) -> List<Burst> {
  var own = List<Burst>()
  for key, heavy in heavy_days {
    (day, user_id) = key
    if user_id != id or not cycle.has(day) { continue }
    midnight = hour_in(cycle, WallTime { day, hour: 0 })
    own.push(Burst {
      from: midnight + heavy.from_hour,
      until: midnight + 24,
      extra: in_mb(heavy.extra),
    })
  }

  own
}

// A time is only before its cycle if the server's clock has been set back.
pub fn hour_in(cycle: Cycle, at: WallTime) -> Size {
  max(0, at.hours() - WallTime { day: cycle.starts, hour: 0 }.hours())
}
