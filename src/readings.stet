// Entering a reading, and taking back a typo. Neither takes a person's id, since people only enter
// their own readings.
import calls { CallError, Seen }
import time { Date }
import server/backend { Now, Tx, User }
import ../share/cycle { Cycle }
import ../share/gigabytes { Counter, Total }
import ./access
import ./date_checks { check_has_come, check_in_cycle, check_same_cycle }
import ./invariants
import ./state { State }
import ./tally { Reading, Refusal, Tally, max_readings }
import ./wall_clock { WallTime, short, wall_time }

// `number` counts a person's readings in this cycle.
pub data Latest { number: Int, total: Total, day: Date }

pub data OwnReading { latest: Latest, may_take_back: Bool }

// Returns none until the user has a reading in this cycle.
export query mine(user: User, db: State, now: Now) -> OwnReading? {
  viewer = try access.find_viewer(db, user)
  own = viewer.own_tally(db, viewer.cycle(db, now))
  OwnReading { latest: try latest_of(own), may_take_back: own.without_latest(now) is not none }
}

fn latest_of(own: Tally) -> Latest? {
  reading = try own.readings.last()
  Latest { number: own.readings.size, total: reading.total, day: reading.taken.day }
}

// `day` is none for a reading that's taken now. `subtracted` is the starting figure that the page
// took off their counter to get `total`, if any.
export mutation enter(
  user: User,
  edit db: State,
  edit tx: Tx,
  cycle_start: Date,
  total: Total,
  day: Date?,
  subtracted: Counter? = none,
) {
  // What was typed becomes the person's latest reading, after those that they had.
  claim if succeeds {
    db.memberships.row(user.id) is some(own)
      and db.cycles.row(own.plan_id) is some(running)
      and running.starts == cycle_start
      and is_added(
        total,
        day,
        (old db).readings_of(own.plan_id, running.number, user.id),
        db.readings_of(own.plan_id, running.number, user.id),
      )
  }

  // If they have a starting figure, it's for this first day, and it's what was subtracted.
  claim if succeeds {
    saved = (old db).starting_figure_of(user.id)
    subtracted == saved?.amount and (saved is none or saved?.day == cycle_start)
  }

  // It saves the cycle that's running, and no other. The rules for cycles are proved from this.
  claim if succeeds {
    (old db).memberships.row(user.id) is some(own)
      and (old db).plans.row(own.plan_id) is some(plan)
      and (old db).cycles.row(own.plan_id) is some(saved)
      and db.cycles.differs_only_at((old db).cycles, own.plan_id)
      and db.cycles.row(own.plan_id) == Cycle {
        ..saved.as_of(wall_time(old tx.now, plan.terms.zone).day, plan.terms),
        sets_first_guess: true,
      }
  }

  viewer = access.member(db, user)
  cycle = viewer.cycle(db, tx.now)
  check_same_cycle(cycle, cycle_start, "Check your phone again.")
  figure = viewer.own_starting_figure(db)
  if figure is some(own) and own.is_out_of_date(cycle.starts) {
    fail calls.invalid(own.why_out_of_date(cycle.starts, short))
  }

  if subtracted != figure?.amount {
    fail calls.invalid("Your starting figure has changed since this was typed. Try again.")
  }

  earlier = viewer.own_tally(db, cycle)
  taken = time_taken(day, viewer.wall_time(tx.now), cycle, earlier)
  updated = earlier.with_reading(Reading { total, taken, entered_at: tx.now }) catch refusal {
    fail explained(refusal, earlier, total, subtracted)
  }

  // These steps lead the prover to the rules for a new reading, and for those before it.
  prove earlier.is_kept_by(updated, tx.now)
  prove every it in updated.readings { earlier.readings.has(it) or cycle.has(it.taken.day) }
  prove every it in updated.readings {
    earlier.readings.has(it) or (it.entered_at == tx.now and it.taken == taken)
  }

  // If this is what saves the next cycle, it's the only reading there.
  spec is_renewal = invariants.is_valid(db) and db.cycles.row(viewer.plan_id) != cycle
  prove if is_renewal {
    every user_id: Text {
      db.tallies.row((viewer.plan_id, cycle.number, user_id)) is none
    }
  }

  prove if is_renewal {
    updated.readings.size == 1 and cycle.has(updated.readings[0].taken.day)
  }

  viewer.save_own_tally(edit db, cycle, updated)
  prove if is_renewal {
    every user_id: Text {
      user_id == user.id or db.readings_of(viewer.plan_id, cycle.number, user_id).is_empty()
    }
  }

  prove db.readings_of(viewer.plan_id, cycle.number, user.id) == updated.readings
  prove if is_renewal { db.has_readings_within(viewer.plan_id, cycle.number, cycle) }
}

spec fn is_added(total: Total, day: Date?, earlier: [Reading], later: [Reading]) -> Bool {
  later.size == earlier.size + 1
    and earlier.is_prefix_of(later)
    and later[earlier.size].total == total
    and (day is none or later[earlier.size].taken.day == day)
    and total >= (earlier.last()?.total else 0)
}

// A reading from an earlier day counts as taken at noon, or with that day's last if that's later.
// If the plan's clock has gone back, one that's taken now shares the hour of the last.
fn time_taken(chosen: Date?, now: WallTime, cycle: Cycle, earlier: Tally) -> WallTime {
  claim if succeeds {
    cycle.has(result.day) and (chosen is none or result.day == chosen)
  }

  claim if succeeds {
    result.hours() <= now.hours() or result == earlier.readings.last()?.taken
  }

  // Whatever the clock has done, a reading that's taken now is never refused for its date.
  claim if chosen is none and cycle.has(now.day) and earlier.is_within(cycle) {
    succeeds and (if earlier.readings.last() is some(last) { last.taken.hours() <= result.hours() })
  }

  day = chosen else now.day
  check_has_come(day, now.day)
  var taken = WallTime { day, hour: if day == now.day { now.hour } else { 12 } }
  if earlier.readings.last() is some(latest)
      and latest.taken.hours() > taken.hours()
      and (chosen is none or latest.taken.day == day) {
    taken = latest.taken
  }

  check_in_cycle(taken.day, cycle)
  taken
}

fn explained(refusal: Refusal, earlier: Tally, total: Total, subtracted: Counter?) -> CallError {
  match refusal {
    :lower if subtracted is not none => calls.invalid(
      "That makes your total {gigabytes.exact(total)}. Your last reading was {gigabytes.exact(earlier.total())}, and a total can't fall until the plan renews. Check your counter and your starting figure.",
      field: "total",
    )
    :lower => calls.invalid(
      "Your last reading was {gigabytes.exact(earlier.total())}, and a total can't fall until the plan renews. Enter all that you've used in this cycle.",
      field: "total",
    )
    :older => calls.invalid("You already have a reading from a later day.", field: "day")
    :too_many =>
      calls.invalid("You've entered {max_readings} readings, which is all that a cycle holds.")
  }
}

export mutation take_back(user: User, edit db: State, edit tx: Tx, seen: Seen<Latest>) {
  viewer = access.member(db, user)
  cycle = viewer.cycle(db, tx.now)
  own = viewer.own_tally(db, cycle)
  seen.check_unchanged(latest_of(own) else fail calls.invalid("You have no reading in this cycle."))
  rest = own.without_latest(tx.now)
    else fail calls.invalid("A reading can only be taken back in the hour after it's entered.")

  // This shows the prover that the rules for a new reading have none to judge.
  prove every it in rest.readings { own.readings.has(it) }
  viewer.save_own_tally(edit db, cycle, rest)
}
