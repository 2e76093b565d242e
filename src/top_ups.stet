// Extra data that the account holder buys. It adds to the pool until the plan renews.
import calls { Seen }
import time { Date }
import server/backend { Now, Tx, User }
import server/private_rows { Private }
import ../share/cycle { Cycle }
import ../share/gigabytes { Bought, Gb }
import ./access
import ./date_checks { check_has_come, check_in_cycle, check_same_cycle }
import ./state { SavedTopUp, State }

const max_top_ups = 30

pub data TopUp { key id: Text, day: Date, amount: Bought }

// All the data that a cycle has, given its top-ups.
pub fn pool_of(cycle: Cycle, top_ups: [TopUp]) -> Gb {
  cycle.allowance + (cycle.carried_over else 0) + top_ups.sum(it => it.amount)
}

export mutation record(
  user: User,
  edit db: State,
  edit tx: Tx,
  cycle_start: Date,
  amount: Bought,
  day: Date,
) {
  // It saves one top-up, as it was typed, in the cycle that it was typed for.
  claim if succeeds {
    db.memberships.row(user.id) is some(own)
      and db.cycles.row(own.plan_id) is some(running)
      and running.starts == cycle_start
      and any id: Text {
        (old db).top_ups.row((own.plan_id, day, id)) is none
          and db.top_ups.differs_only_at((old db).top_ups, (own.plan_id, day, id))
          and db.amount_of((own.plan_id, day, id), running.number) == amount
      }
  }

  claim identical(db.tallies, (old db).tallies)

  viewer = access.holder(db, user)
  cycle = viewer.cycle(db, tx.now)
  check_same_cycle(cycle, cycle_start, "A top-up ends with its cycle.")
  check_has_come(day, viewer.wall_time(tx.now).day)
  check_in_cycle(day, cycle)
  if viewer.top_ups(db, cycle.number).size >= max_top_ups {
    fail calls.invalid("Up to {max_top_ups} top-ups can be entered in a cycle.")
  }

  db.save_cycle(viewer.plan_id, cycle)
  db.top_ups.insert((viewer.plan_id, day, tx.new_id()), SavedTopUp {
    cycle_number: cycle.number,
    amount: Private(viewer.plan_id, amount),
  })
}

export mutation remove(user: User, edit db: State, now: Now, seen: Seen<TopUp>) {
  // It removes the one that was shown, and no other.
  claim if succeeds and db.memberships.row(user.id) is some(own) {
    db.top_ups.row((own.plan_id, seen.value.day, seen.value.id)) is none
      and db.top_ups.differs_only_at((old db).top_ups, (own.plan_id, seen.value.day, seen.value.id))
  }

  claim identical(db.tallies, (old db).tallies)

  viewer = access.holder(db, user)
  running = viewer.top_ups(db, viewer.cycle(db, now).number)
  saved = running.first_where(it => it.id == seen.value.id)
    else fail calls.not_found("That top-up has been removed, or its cycle has ended.")
  seen.check_unchanged(saved)
  db.top_ups.remove((viewer.plan_id, saved.day, saved.id))
}
