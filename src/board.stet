// The family's board. Readings are sent as exact Gb, and estimates as MB in types of their own, so
// the page can't take one for the other.
import time { Date }
import server/backend { Now, User }
import ../share/cycle { Cycle }
import ../share/gigabytes { Gb, Total, in_mb }
import ./access
import ./course { Course }
import ./forecast { Pool, Range, Verdict }
import ./lines { Line, Standing }
import ./state { State }
import ./usage { Estimate }

pub data LastReading { total: Total, day: Date }

pub data Person {
  key id: Text,
  name: Text,
  standing: Standing,
  is_me: Bool,
  reading: LastReading?,
  unseen: Estimate,
  pace: Int,
}

// The days on which the top, the middle and the bottom of the range reach the allowance.
pub data RunOut { earliest: Date?, likely: Date?, latest: Date? }

pub data Outlook {
  verdict: Verdict,
  unseen: Estimate,
  at_renewal: Range,
  run_out: RunOut,
  pace: Int,
  daily_budget: Int,
}

// `people` has those who are most in doubt first.
pub data Board {
  plan_name: Text,
  cycle: Cycle,
  today: Date,
  known: Gb,
  outlook: Outlook,
  course: Course,
  people: List<Person>,
  most_needed: Person?,
  should_invite: Bool,
}

// Returns none for someone who is on no plan.
export query current(user: User, db: State, now: Now) -> Board? {
  viewer = try access.find_viewer(db, user)
  (cycle, clock) = (viewer.cycle(db, now), viewer.wall_time(now))
  on_plan = lines.on_plan(db, viewer, cycle)
  pool = Pool {
    phones: on_plan.map(line => line.phone),
    allowance: in_mb(cycle.allowance),
    days: cycle.length(),
    now: lines.hour_in(cycle, clock),
  }

  people = on_plan.map(line => person(line, pool.now, viewer.id))
  Board {
    plan_name: viewer.plan.terms.name,
    cycle,
    today: clock.day,
    known: gigabytes.from_mb(pool.known()),
    outlook: outlook(pool, cycle),
    course: course.of(pool),
    people: people.sorted_by(it => -it.unseen.doubt),
    most_needed: pool.most_needed().map(i => people[i]),
    should_invite: viewer.is_holder() and people.size == 1,
  }
}

fn person(line: Line, hour: Size, viewer_id: Str) -> Person {
  Person {
    id: line.id,
    name: line.name,
    standing: line.standing,
    is_me: line.id == viewer_id,
    reading: line.tally.readings.last()
      .map(it => LastReading { total: it.total, day: it.taken.day }),
    unseen: line.phone.unseen_by(hour),
    pace: line.phone.pace(),
  }
}

fn outlook(pool: Pool, cycle: Cycle) -> Outlook {
  Outlook {
    verdict: pool.verdict(),
    unseen: pool.unseen_by(pool.now),
    at_renewal: pool.at_renewal(),
    run_out: RunOut {
      earliest: pool.run_out_day(it => it.high).map(day => cycle.day(day)),
      likely: pool.run_out_day(it => it.likely).map(day => cycle.day(day)),
      latest: pool.run_out_day(it => it.low).map(day => cycle.day(day)),
    },
    pace: pool.pace(),
    daily_budget: pool.daily_budget(),
  }
}
