// Starting a plan, and its terms.
import calls { Edit }
import tzdata
import zone
import server/backend { Now, Tx, User }
import ../share/cycle { Cycle, cycle_around }
import ../share/terms { Terms }
import ./access { Viewer }
import ./account
import ./invariants
import ./state { Membership, Plan, State }
import ./wall_clock { wall_time }

pub data Overview { id: Text, terms: Terms, cycle: Cycle, holder_name: Text, is_holder: Bool }

export query has_plan(user: User, db: State) -> Bool { access.find_viewer(db, user) is not none }

export query overview(user: User, db: State, now: Now) -> Overview {
  viewer = access.member(db, user)
  Overview {
    id: viewer.plan_id,
    terms: viewer.plan.terms,
    cycle: viewer.cycle(db, now),
    holder_name: account.name_of(db, viewer.plan.holder_id),
    is_holder: viewer.is_holder(),
  }
}

export query zone_names(_user: User) -> List<Text> { tzdata.names() }

// Whoever starts a plan is its account holder.
export mutation start(user: User, edit db: State, edit tx: Tx, terms: Terms) {
  access.check_on_no_plan(db, user)
  check_zone(terms.zone)
  plan_id = tx.new_id()
  db.plans.insert(plan_id, Plan { holder_id: user.id, terms })
  db.memberships.insert(user.id, Membership { plan_id })
  db.cycles.insert(plan_id, cycle_around(wall_time(tx.now, terms.zone).day, terms, 1))
}

// How new dates can leave readings uncounted. The holder has to agree to either.
pub type Loss =
  | closes_cycle     // The running cycle's readings all become history.
  | keeps_readings   // The first day was wrong, so they stay under a later one.
  | overlaps_closed  // The dates take in a day that has a reading in a closed cycle.

// `agreed` is the loss that the holder was asked about. A reading may have come in since.
export mutation set_terms(
  user: User,
  edit db: State,
  edit tx: Tx,
  change: Edit<Terms>,
  agreed: Loss? = none,
) -> Terms {
  // Unless they agree to close it, the cycle keeps its number, and so its readings.
  claim if succeeds and agreed != :closes_cycle and (old db).memberships.row(user.id) is some(own) {
    (old db).plans.row(own.plan_id) is some(plan)
      and (old db).cycles.row(own.plan_id) is some(saved)
      and db.cycles.row(own.plan_id)?.number
        == saved.as_of(wall_time(old tx.now, plan.terms.zone).day, plan.terms).number
  }

  // No total is given a later first day than it was typed for, unless they say that it was wrong.
  claim if succeeds and agreed != :keeps_readings and (old db).memberships.row(user.id) is some(own) {
    (old db).cycles.row(own.plan_id) is some(saved)
      and db.cycles.row(own.plan_id) is some(next)
      and (next.number != saved.number or next.starts <= saved.starts or every user_id: Text {
        db.readings_of(own.plan_id, next.number, user_id).is_empty()
      })
  }

  viewer = access.holder(db, user)
  terms = change.over(viewer.plan.terms)
  check_zone(terms.zone)
  running = viewer.cycle(db, tx.now)
  next = cycle_under(terms, running, db, viewer, tx.now)
  if loss_between(running, next, db, viewer) is some(loss) and loss != agreed {
    fail calls.invalid("These dates would now leave out a reading. Save again to decide on that.")
  }

  spec was_valid = invariants.is_valid(db)
  db.save_cycle(viewer.plan_id, next)

  // These steps lead the prover to the rules for a cycle's new dates.
  prove if was_valid { db.has_readings_within(viewer.plan_id, next.number, next) }
  prove if was_valid and next != Cycle { ..running, allowance: next.allowance } {
    every number: Int {
      if db.past_cycles.row((viewer.plan_id, number)) is some(closed) {
        closed.starts != next.starts and closed.starts < next.renews
      }
    }
  }

  db.plans.put(viewer.plan_id, Plan { ..viewer.plan, terms })
  terms
}

// What these terms would lose, so that the page can ask first.
export query loss_from(user: User, db: State, now: Now, terms: Terms) -> Loss? {
  viewer = access.holder(db, user)
  check_zone(terms.zone)
  running = viewer.cycle(db, now)
  loss_between(running, cycle_under(terms, running, db, viewer, now), db, viewer)
}

fn loss_between(running: Cycle, next: Cycle, db: State, viewer: Viewer) -> Loss? {
  claim (result == :closes_cycle) == (next.number != running.number)

  if next.number != running.number { return :closes_cycle }
  for saved in viewer.saved_cycles(db) {
    if saved.renews <= next.starts { continue }
    for _, tally in viewer.tallies(db, saved.number) {
      if tally.readings.any(it => next.has(it.taken.day) and not running.has(it.taken.day)) {
        return :overlaps_closed
      }
    }
  }

  none
}

// New terms move the running cycle's dates. But a reading only counts in the cycle that it was
// taken in, so if one would be left outside the new dates, a fresh cycle starts instead.
fn cycle_under(terms: Terms, running: Cycle, db: State, viewer: Viewer, now: Moment) -> Cycle {
  // It keeps its number just when it keeps all of its readings.
  claim if succeeds {
    keeps_readings = db.has_readings_within(viewer.plan_id, running.number, result)
    result.number == if keeps_readings { running.number } else { running.number + 1 }
  }

  moved = cycle_around(wall_time(now, terms.zone).day, terms, running.number)
  has_all_readings = viewer.tallies(db, running.number).all((_, tally) => tally.is_within(moved))
  next = if has_all_readings { moved } else { Cycle { ..moved, number: running.number + 1 } }
  if next != Cycle { ..running, allowance: next.allowance } {
    check_no_repeat(next, viewer.saved_cycles(db))
  }

  next
}

// A closed cycle keeps its readings, so if its first day began another, everyone's total since that
// day would fall to 0. That day may also be still to come, if a new time zone turns the date back.
fn check_no_repeat(next: Cycle, saved: [Cycle]) {
  claim succeeds == every closed in saved {
    closed.number == next.number or (closed.starts != next.starts and closed.starts < next.renews)
  }

  for closed in saved {
    if closed.number == next.number { continue }
    if closed.starts == next.starts or closed.starts >= next.renews {
      day = zone.format("%b %-d", next.renews.start_of_day())
      fail calls.invalid(
        "That would start a closed cycle over, without its readings. You can make this change from {day}."
      )
    }
  }
}

fn check_zone(name: Str) {
  if tzdata.load(name) is none {
    fail calls.invalid("Choose a time zone from the list.", field: "zone")
  }
}
