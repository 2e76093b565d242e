// The readings behind the board, and how earlier cycles ended. There are no estimates here.
import fields
import time { Date }
import server/backend { Now, User }
import ../share/cycle { Cycle }
import ../share/gigabytes { Gb }
import ./access { Viewer }
import ./account
import ./state { State }
import ./top_ups { TopUp, pool_of }

const cycles_shown = 24

// `rise` is how much higher it is than that person's reading before.
pub data Entry { id: Text, name: Text, day: Date, total: Gb, rise: Gb }

pub Entry is fields.Fields

pub data FinalReading { key id: Text, name: Text, day: Date, total: Gb }

pub data PastCycle {
  number: Int,
  starts: Date,
  last_day: Date,
  pool: Gb,
  allowance: Gb,
  carried_over: Gb?,
  top_ups: List<TopUp>,
  known: Gb,
  readings: List<FinalReading>,
}

pub PastCycle is fields.Fields

// The newest is first.
export query this_cycle(user: User, db: State, now: Now) -> List<Entry> {
  viewer = access.member(db, user)
  var timed = List<(Int, Entry)>()
  for id, tally in viewer.tallies(db, viewer.cycle(db, now).number) {
    name = account.name_of(db, id)
    for i, reading in tally.readings {
      (day, total) = (reading.taken.day, reading.total)
      rise = if i == 0 { total } else { total - tally.readings[i - 1].total }
      timed.push((reading.taken.hours(), Entry { id: "{id} {i}", name, day, total, rise }))
    }
  }

  timed.sorted_by(it => it.0).reversed().map(it => it.1)
}

// The newest is first. A cycle that had no reading or top-up is left out.
export query past_cycles(user: User, db: State, now: Now) -> List<PastCycle> {
  viewer = access.member(db, user)
  viewer.closed_cycles(db, viewer.cycle(db, now), cycles_shown)
    .map(cycle => summary(db, viewer, cycle))
    .filter(ended => not ended.readings.is_empty() or not ended.top_ups.is_empty())
}

fn summary(db: State, viewer: Viewer, cycle: Cycle) -> PastCycle {
  var readings = List<FinalReading>()
  for id, tally in viewer.tallies(db, cycle.number) {
    last = tally.readings.last() else continue
    readings.push(FinalReading {
      id,
      name: account.name_of(db, id),
      day: last.taken.day,
      total: last.total,
    })
  }

  top_ups = viewer.top_ups(db, cycle.number)
  PastCycle {
    number: cycle.number,
    starts: cycle.starts,
    last_day: cycle.last_day(),
    pool: pool_of(cycle, top_ups),
    allowance: cycle.allowance,
    carried_over: cycle.carried_over,
    top_ups,
    known: readings.sum(it => it.total),
    readings: readings.sorted_by(it => -it.total.units),
  }
}
