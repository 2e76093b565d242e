// Unused data that the carrier has moved into this cycle. It's never guessed.
import calls
import time { Date }
import server/backend { Now, User }
import ../share/cycle { Cycle }
import ../share/gigabytes { Carried }
import ./access
import ./date_checks { check_same_cycle }
import ./state { Plan, State }

// This isn't one of the plan's terms, since saving those in a cycle affects the next first guess.
export mutation turn(user: User, edit db: State, now: Now, is_on: Bool) {
  claim identical(db.tallies, (old db).tallies)

  viewer = access.holder(db, user)
  cycle = viewer.cycle(db, now)
  db.plans.put(viewer.plan_id, Plan { ..viewer.plan, carries_over: is_on })
  if not is_on and cycle.carried_over is not none {
    db.save_cycle(viewer.plan_id, Cycle { ..cycle, carried_over: none })
  }
}

// This replaces any earlier amount.
export mutation enter(user: User, edit db: State, now: Now, cycle_start: Date, amount: Carried) {
  claim if succeeds {
    db.memberships.row(user.id) is some(own)
      and db.cycles.row(own.plan_id) is some(running)
      and running.starts == cycle_start
      and running.carried_over == amount
  }

  claim identical(db.tallies, (old db).tallies)

  viewer = access.holder(db, user)
  cycle = viewer.cycle(db, now)
  check_same_cycle(cycle, cycle_start, "Check the figure again.")
  if not viewer.plan.carries_over { fail calls.invalid("Carrying over is turned off.") }
  db.save_cycle(viewer.plan_id, Cycle { ..cycle, carried_over: amount })
}
