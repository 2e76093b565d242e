// Starting a plan, and its terms.
import calls { Edit }
import tzdata
import zone
import server/backend { Now, Tx, User }
import ../share/cycle { Cycle, cycle_around }
import ../share/terms { Terms }
import ./access { Viewer }
import ./account
import ./invariants
import ./state { Membership, Plan, State }
import ./wall_clock { wall_time }

pub data Overview { id: Text, terms: Terms, cycle: Cycle, holder_name: Text, is_holder: Bool }

export query has_plan(user: User, db: State) -> Bool { access.find_viewer(db, user) is not none }

export query overview(user: User, db: State, now: Now) -> Overview {
  viewer = access.member(db, user)
  Overview {
    id: viewer.plan_id,
    terms: viewer.plan.terms,
    cycle: viewer.cycle(db, now),
    holder_name: account.name_of(db, viewer.plan.holder_id),
    is_holder: viewer.is_holder(),
  }
}

export query zone_names(_user: User) -> List<Text> { tzdata.names() }

// Whoever starts a plan is its account holder.
export mutation start(user: User, edit db: State, edit tx: Tx, terms: Terms) {
  access.check_on_no_plan(db, user)
  check_zone(terms.zone)
  plan_id = tx.new_id()
  db.plans.insert(plan_id, Plan { holder_id: user.id, terms })
  db.memberships.insert(user.id, Membership { plan_id })
  db.cycles.insert(plan_id, cycle_around(wall_time(tx.now, terms.zone).day, terms, 1))
}

// What new dates can do to readings. Each needs the holder's agreement.
pub type Outcome =
  | closes_cycle     // The running cycle's readings all become history.
  | keeps_readings   // The first day was wrong, so they stay under a later one.
  | overlaps_closed  // The dates take in a day that has a reading in a closed cycle.

// `agreed` is what the holder chose when they were asked. A reading may have come in since.
export mutation set_terms(
  user: User,
  edit db: State,
  edit tx: Tx,
  change: Edit<Terms>,
  agreed: Outcome? = none,
) -> Terms {
  // Unless they agree to close it, the cycle keeps its number, and so its readings.
  claim if succeeds and agreed != :closes_cycle and (old db).memberships.row(user.id) is some(own) {
    (old db).plans.row(own.plan_id) is some(plan)
      and (old db).cycles.row(own.plan_id) is some(saved)
      and db.cycles.row(own.plan_id)?.number
        == saved.as_of(wall_time(old tx.now, plan.terms.zone).day, plan.terms).number
  }

  // No total is given a later first day than it was typed for, unless they say that it was wrong.
  claim if succeeds
      and agreed != :keeps_readings
      and (old db).memberships.row(user.id) is some(own) {
    (old db).cycles.row(own.plan_id) is some(saved)
      and db.cycles.row(own.plan_id) is some(next)
      and (next.number != saved.number
        or next.starts <= saved.starts
        or every user_id: Text { db.readings_of(own.plan_id, next.number, user_id).is_empty() })
  }

  viewer = access.holder(db, user)
  terms = change.over(viewer.plan.terms)
  check_zone(terms.zone)
  running = viewer.cycle(db, tx.now)
  moved = cycle_around(wall_time(tx.now, terms.zone).day, terms, running.number)
  choices = choices_between(running, moved, db, viewer)
  is_chosen = agreed is some(outcome) and choices.has(outcome)
  if not is_chosen and not choices.is_empty() {
    fail calls.invalid("These dates would now affect a reading. Save again to decide on that.")
  }

  is_fresh = is_chosen and agreed == :closes_cycle
  next = if is_fresh { Cycle { ..moved, number: running.number + 1 } } else { moved }
  spec was_valid = invariants.is_valid(db)
  db.save_cycle(viewer.plan_id, next)

  // These steps lead the prover to the rules for a cycle's new dates.
  prove if was_valid { db.has_readings_within(viewer.plan_id, next.number, next) }
  prove if was_valid and next != Cycle { ..running, allowance: next.allowance } {
    every number: Int {
      if db.past_cycles.row((viewer.plan_id, number)) is some(closed) {
        closed.starts != next.starts and closed.starts < next.renews
      }
    }
  }

  db.plans.put(viewer.plan_id, Plan { ..viewer.plan, terms })
  terms
}

// What the holder has to choose from before these terms are saved. It's empty if there's nothing to
// ask.
export query choices_for(user: User, db: State, now: Now, terms: Terms) -> List<Outcome> {
  viewer = access.holder(db, user)
  check_zone(terms.zone)
  running = viewer.cycle(db, now)
  moved = cycle_around(wall_time(now, terms.zone).day, terms, running.number)
  choices_between(running, moved, db, viewer)
}

// New terms move the running cycle's dates. But a reading only counts in the cycle that it was
// taken in, so if one would be left outside the new dates, a fresh cycle has to start.
fn choices_between(running: Cycle, moved: Cycle, db: State, viewer: Viewer) -> List<Outcome> {
  tallies = viewer.tallies(db, running.number)
  if not tallies.all((_, tally) => tally.is_within(moved)) {
    check_no_repeat(Cycle { ..moved, number: running.number + 1 }, viewer.saved_cycles(db))
    return [:closes_cycle]
  }

  if moved == Cycle { ..running, allowance: moved.allowance } { return [] }
  check_no_repeat(moved, viewer.saved_cycles(db))

  // Only the holder knows whether these totals were counted from the new first day.
  if moved.starts > running.starts and not tallies.is_empty() {
    return [:keeps_readings, :closes_cycle]
  }

  for saved in viewer.saved_cycles(db) {
    if saved.renews <= moved.starts { continue }
    for _, tally in viewer.tallies(db, saved.number) {
      if tally.readings.any(it => moved.has(it.taken.day) and not running.has(it.taken.day)) {
        return [:overlaps_closed]
      }
    }
  }

  []
}

// A closed cycle keeps its readings, so if its first day began another, everyone's total since that
// day would fall to 0. That day may also be still to come, if a new time zone turns the date back.
fn check_no_repeat(next: Cycle, saved: [Cycle]) {
  claim succeeds == every closed in saved {
    closed.number == next.number or (closed.starts != next.starts and closed.starts < next.renews)
  }

  for closed in saved {
    if closed.number == next.number { continue }
    if closed.starts == next.starts or closed.starts >= next.renews {
      day = zone.format("%b %-d", next.renews.start_of_day())
      fail calls.invalid(
        "That would start a closed cycle over, without its readings. You can make this change from {day}."
      )
    }
  }
}

fn check_zone(name: Str) {
  if tzdata.load(name) is none {
    fail calls.invalid("Choose a time zone from the list.", field: "zone")
  }
}
