// The family's board. Readings are sent as exact Gb, and estimates as MB in types of their own, so
// the page can't take one for the other.
import time { Date }
import server/backend { Now, User }
import ../share/cycle { Cycle }
import ../share/gigabytes { Gb, Total, in_mb }
import ./access { Viewer }
import ./course { Course }
import ./forecast { Forecast, Range, ToBuy, Verdict }
import ./known { known_mb }
import ./lines { Line, Standing, listed_mb }
import ./state { State }
import ./tally { Reading }
import ./top_ups { TopUp, pool_of }
import ./usage { Estimate }
import ./wall_clock { WallTime, wall_time }

pub data LastReading { total: Total, day: Date }

pub data Person {
  key id: Text,
  name: Text,
  standing: Standing,
  is_me: Bool,
  reading: LastReading?,
  unseen: Estimate,
  pace: Int,
}

// The days on which the top, the middle and the bottom of the range reach the pool.
pub data RunOut { earliest: Date?, likely: Date?, latest: Date? }

pub data Outlook {
  verdict: Verdict,
  unseen: Estimate,
  at_renewal: Range,
  run_out: RunOut,
  pace: Int,
  daily_budget: Int,
  to_buy: ToBuy?,
}

// `people` has those who are most in doubt first.
pub data Board {
  plan_name: Text,
  cycle: Cycle,
  today: Date,
  pool: Gb,
  top_ups: List<TopUp>,
  carries_over: Bool,
  known: Gb,
  outlook: Outlook,
  course: Course,
  people: List<Person>,
  most_needed: Person?,
  is_holder: Bool,
  should_invite: Bool,
}

// Returns none for someone who is on no plan.
export query current(user: User, db: State, now: Now) -> Board? {
  // Everyone on a plan gets its board, and nobody else gets one.
  spec membership = db.memberships.row(user.id)
  claim succeeds
    and (result is not none) == (membership is some(own) and db.plans.row(own.plan_id) is not none)

  claim if succeeds and result is some(board) and membership is some(own) {
    shows_running_cycle(board, db, own.plan_id, now)
  }

  // "Known" is the sum of everyone's latest readings in that cycle, and so has no estimate in it.
  claim if succeeds and result is some(board) and membership is some(own) {
    board.known.units * 10 == known_mb(db, own.plan_id, board.cycle.number)
  }

  // The readings that are listed add up to it, and each is that person's latest.
  claim if succeeds and result is some(board) {
    board.people.sum(read_mb) == board.known.units * 10
  }

  claim if succeeds and result is some(board) and membership is some(own) {
    every it in board.people {
      shows_latest_reading(it, db, own.plan_id, board.cycle.number)
    }
  }

  // Every member is listed, so none can be passed over for the person who is named.
  claim if succeeds and result is some(board) and membership is some(own) {
    every user_id: Text {
      if db.is_on_plan(user_id, own.plan_id) {
        any it in board.people { it.id == user_id }
      }
    }
  }

  // The pool is the allowance, any carried-over data, and each of that cycle's top-ups once.
  claim if succeeds and result is some(board) and membership is some(own) {
    db.has_just_top_ups(own.plan_id, board.cycle.number, board.top_ups) and adds_up_pool(board)
  }

  claim if succeeds and result is some(board) {
    says_what_to_buy(board.outlook, board.pool.units * 10)
  }

  claim if succeeds and result is some(board) { names_most_in_doubt(board) }
  claim if succeeds and result is some(board) {
    is_honest(board.outlook, board.known.units * 10, board.pool.units * 10)
  }

  viewer = try access.find_viewer(db, user)
  (cycle, clock) = (viewer.cycle(db, now), viewer.wall_time(now))
  board_for(
    viewer,
    lines.on_plan(db, viewer, cycle),
    viewer.top_ups(db, cycle.number),
    cycle,
    clock,
  )
}

fn board_for(
  viewer: Viewer,
  on_plan: [Line],
  top_ups: [TopUp],
  cycle: Cycle,
  clock: WallTime,
) -> Board {
  proved require every line in on_plan { line.agrees() }
  claim result.cycle == cycle and result.today == clock.day
  claim result.known.units * 10 == listed_mb(on_plan)
  claim result.people.sum(read_mb) == result.known.units * 10
  claim every it in result.people {
    any line in on_plan { shows(it, line) }
  }

  claim every line in on_plan {
    any it in result.people { shows(it, line) }
  }

  claim result.top_ups == top_ups and adds_up_pool(result)
  claim says_what_to_buy(result.outlook, result.pool.units * 10)
  claim names_most_in_doubt(result)
  claim is_honest(result.outlook, result.known.units * 10, result.pool.units * 10)

  pool = pool_of(cycle, top_ups)
  forecast = Forecast {
    phones: on_plan.map(line => line.phone),
    pool: in_mb(pool),
    days: cycle.length(),
    now: lines.hour_in(cycle, clock),
  }

  people = on_plan.map(line => person(line, forecast.now, viewer.id))

  // The forecast and the list are made from the same lines, and the sum needs no rounding.
  prove forecast.phones.sum(phone => phone.known()) == listed_mb(on_plan)
  prove listed_mb(on_plan)
    == 10 * on_plan.sum(line => line.tally.readings.last()?.total.units else 0)
  prove every i in 0..people.size {
    shows(people[i], on_plan[i]) and people[i].unseen == forecast.phones[i].unseen_by(forecast.now)
  }

  Board {
    plan_name: viewer.plan.terms.name,
    cycle,
    today: clock.day,
    pool,
    top_ups,
    carries_over: viewer.plan.carries_over,
    known: gigabytes.from_mb(forecast.known()),
    outlook: outlook(forecast, cycle),
    course: course.of(forecast),
    people: people.sorted_by(it => -it.unseen.doubt),
    most_needed: forecast.most_needed().map(i => people[i]),
    is_holder: viewer.is_holder(),
    should_invite: viewer.is_holder()
      and people.all(it => it.is_me or (it.standing is :left and it.reading is none)),
  }
}

fn person(line: Line, hour: Size, viewer_id: Str) -> Person {
  Person {
    id: line.id,
    name: line.name,
    standing: line.standing,
    is_me: line.id == viewer_id,
    reading: line.tally.readings.last()
      .map(it => LastReading { total: it.total, day: it.taken.day }),
    unseen: line.phone.unseen_by(hour),
    pace: line.phone.pace(),
  }
}

fn outlook(forecast: Forecast, cycle: Cycle) -> Outlook {
  claim if forecast.pool > 0 {
    is_honest(result, forecast.phones.sum(phone => phone.known()), forecast.pool)
  }

  claim says_what_to_buy(result, forecast.pool)

  Outlook {
    verdict: forecast.verdict(),
    unseen: forecast.unseen_by(forecast.now),
    at_renewal: forecast.at_renewal(),
    run_out: RunOut {
      earliest: forecast.run_out_day(it => it.high).map(day => cycle.day(day)),
      likely: forecast.run_out_day(it => it.likely).map(day => cycle.day(day)),
      latest: forecast.run_out_day(it => it.low).map(day => cycle.day(day)),
    },
    pace: forecast.pace(),
    daily_budget: forecast.daily_budget(),
    to_buy: forecast.to_buy(),
  }
}

// ## For the claims above

spec fn shows(listed: Person, line: Line) -> Bool {
  listed.id == line.id
    and listed.standing == line.standing
    and is_latest(listed.reading, line.tally.readings)
}

spec fn shows_running_cycle(board: Board, db: State, plan_id: Str, now: Moment) -> Bool {
  plan = db.plans.row(plan_id) else return false
  saved = db.cycles.row(plan_id) else return false
  board.today == wall_time(now, plan.terms.zone).day
    and board.cycle == saved.as_of(board.today, plan.terms)
}

spec fn read_mb(listed: Person) -> Int {
  if listed.reading is some(it) { it.total.units * 10 } else { 0 }
}

// Someone who is invited goes by their invitation's id, and may have read before leaving.
spec fn shows_latest_reading(listed: Person, db: State, plan_id: Str, number: Int) -> Bool {
  if listed.standing is :invited | :declined {
    invitation = db.invitations.row(listed.id) else return false
    invitation.plan_id == plan_id
      and (listed.reading is none
        or (invitation.user_id is some(user_id)
          and is_latest(listed.reading, db.readings_of(plan_id, number, user_id))))
  } else {
    is_latest(listed.reading, db.readings_of(plan_id, number, listed.id))
  }
}

spec fn is_latest(shown: LastReading?, saved: [Reading]) -> Bool {
  latest = saved.last() else return shown is none
  shown is some(it) and it.total == latest.total and it.day == latest.taken.day
}

// Nobody is named while everyone's use is known to within 0.05 GB, apart from those who have left.
spec fn names_most_in_doubt(board: Board) -> Bool {
  if board.most_needed is some(named) {
    board.people.has(named)
      and named.standing is not :left
      and named.unseen.doubt > 50
      and every other in board.people {
        other.standing is :left or other.unseen.doubt <= named.unseen.doubt
      }
  } else {
    every other in board.people { other.standing is :left or other.unseen.doubt <= 50 }
  }
}

// It never puts use below what's known, or says that the data should last when it may not.
spec fn is_honest(shown: Outlook, known: Int, pool: Int) -> Bool {
  range = shown.at_renewal
  known <= range.low <= range.likely <= range.high
    and shown.unseen.doubt <= shown.unseen.likely
    and (shown.verdict is :used_up) == (known >= pool)
    and (if shown.verdict is :lasts { range.high < pool })
}

spec fn adds_up_pool(board: Board) -> Bool {
  board.pool.units
    == board.cycle.allowance.units
      + (board.cycle.carried_over?.units else 0)
      + board.top_ups.sum(it => it.amount.units)
}

// Once there's a reading, either the pool is above the range and should last, or the board gives
// the least amounts that would put it above the forecast and the range.
spec fn says_what_to_buy(shown: Outlook, pool: Int) -> Bool {
  if shown.to_buy is some(amounts) {
    shown.verdict is not :no_readings and amounts.are_least_for(shown.at_renewal, pool)
  } else {
    shown.verdict is :no_readings | :lasts
  }
}
