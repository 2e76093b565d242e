// Starting a plan, and its terms.
import calls { CallError, Edit }
import tzdata
import zone
import server/backend { Now, Tx, User }
import ../share/cycle { Cycle, cycle_around }
import ../share/terms { Terms }
import ./access { Viewer }
import ./account
import ./invariants
import ./state { Membership, Plan, State }
import ./wall_clock { wall_time }

pub data Overview { id: Text, terms: Terms, cycle: Cycle, holder_name: Text, is_holder: Bool }

export query has_plan(user: User, db: State) -> Bool { access.find_viewer(db, user) is not none }

export query overview(user: User, db: State, now: Now) -> Overview {
  viewer = access.member(db, user)
  Overview {
    id: viewer.plan_id,
    terms: viewer.plan.terms,
    cycle: viewer.cycle(db, now),
    holder_name: account.name_of(db, viewer.plan.holder_id),
    is_holder: viewer.is_holder(),
  }
}

export query zone_names(_user: User) -> List<Text> { tzdata.names() }

// Whoever starts a plan is its account holder.
export mutation start(user: User, edit db: State, edit tx: Tx, terms: Terms) {
  access.check_on_no_plan(db, user)
  check_zone(terms.zone)
  plan_id = tx.new_id()
  db.plans.insert(plan_id, Plan { holder_id: user.id, terms })
  db.memberships.insert(user.id, Membership { plan_id })
  db.cycles.insert(plan_id, cycle_around(wall_time(tx.now, terms.zone).day, terms, 1))
}

// What new dates can do to readings. Each needs the holder's agreement.
pub type Outcome =
  | closes_cycle    // The running cycle's readings all become history.
  | keeps_readings  // The first day was wrong, so they stay under a later one.
  | brings_back     // An earlier first day takes in readings from History, which count again.

// `agreed` is what the holder chose when they were asked. A reading may have come in since.
export mutation set_terms(
  user: User,
  edit db: State,
  edit tx: Tx,
  change: Edit<Terms>,
  agreed: Outcome? = none,
) -> Terms {
  // Unless they agree to close it, the cycle keeps its number, and so its readings.
  claim if succeeds and agreed != :closes_cycle and (old db).memberships.row(user.id) is some(own) {
    (old db).plans.row(own.plan_id) is some(plan)
      and (old db).cycles.row(own.plan_id) is some(saved)
      and db.cycles.row(own.plan_id)?.number
        == saved.as_of(wall_time(old tx.now, plan.terms.zone).day, plan.terms).number
  }

  // No total is given a later first day than it was typed for, unless they say that it was wrong.
  claim if succeeds
      and agreed != :keeps_readings
      and (old db).memberships.row(user.id) is some(own) {
    (old db).cycles.row(own.plan_id) is some(saved)
      and db.cycles.row(own.plan_id) is some(next)
      and (next.number != saved.number
        or next.starts <= saved.starts
        or every user_id: Text { db.readings_of(own.plan_id, next.number, user_id).is_empty() })
  }

  viewer = access.holder(db, user)
  terms = change.over(viewer.plan.terms)
  check_zone(terms.zone)
  running = viewer.cycle(db, tx.now)
  moved = cycle_around(wall_time(tx.now, terms.zone).day, terms, running.number)
  choices = choices_between(running, moved, db, viewer)
  outcome = if agreed is some(it) and choices.has(it) { agreed } else { copy choices.first() }
  move_dates(edit db, viewer, running, moved, outcome)

  // This comes last so that dates which can't be had are refused for that. Failing saves nothing.
  if outcome is not none and outcome != agreed {
    fail calls.invalid("These dates would now affect a reading. Save again to decide on that.")
  }

  db.plans.put(viewer.plan_id, Plan { ..viewer.plan, terms })
  terms
}

// What the holder has to choose from before these terms are saved. It's empty if there's nothing to
// ask.
export query choices_for(user: User, db: State, now: Now, terms: Terms) -> List<Outcome> {
  viewer = access.holder(db, user)
  check_zone(terms.zone)
  running = viewer.cycle(db, now)
  moved = cycle_around(wall_time(now, terms.zone).day, terms, running.number)
  choices = choices_between(running, moved, db, viewer)

  var trial = copy db

  // allow(lost-edit): it's a dry run, so that nobody is asked about dates that would be refused.
  move_dates(edit trial, viewer, running, moved, copy choices.first())
  choices
}

// New terms move the running cycle's dates. But a reading only counts in the cycle that it was
// taken in, so if one would be left before the new dates, a fresh cycle has to start.
fn choices_between(running: Cycle, moved: Cycle, db: State, viewer: Viewer) -> List<Outcome> {
  if moved.starts < running.starts {
    takes_in_history = viewer.saved_cycles(db).any(saved => {
      saved.number != running.number and viewer.tallies(db, saved.number)
        .any((_, tally) => { tally.readings.any(it => moved.has(it.taken.day)) })
    })

    return if takes_in_history { [:brings_back] } else { [] }
  }

  tallies = viewer.tallies(db, running.number)
  if moved.starts == running.starts or tallies.is_empty() { return [] }

  // Only the holder knows whether totals within the new dates were counted from their first day.
  if tallies.all((_, tally) => tally.is_within(moved)) {
    [:keeps_readings, :closes_cycle]
  } else {
    [:closes_cycle]
  }
}

fn move_dates(edit db: State, viewer: Viewer, running: Cycle, moved: Cycle, outcome: Outcome?) {
  next = if outcome == :closes_cycle { Cycle { ..moved, number: moved.number + 1 } } else { moved }
  db.save_cycle(viewer.plan_id, next)
  if next == Cycle { ..running, allowance: next.allowance } { return }
  if next.starts < running.starts {
    _ = viewer.bring_back_readings(edit db, next) catch fall {
      name = account.name_of(db, fall.user_id)
      fail too_soon("Readings would come back from History, and {name}'s total would fall.", next)
    }
  }

  if not viewer.tallies(db, next.number).all((_, tally) => tally.is_within(next)) {
    fail too_soon("A reading would lie after this cycle's new last day.", next)
  }

  check_no_repeat(next, viewer.saved_cycles(db))
}

// An earlier release could leave a closed cycle that began after the running one. It keeps its
// readings, so if its first day began another, everyone's total since that day would fall to 0.
fn check_no_repeat(next: Cycle, saved: [Cycle]) {
  claim succeeds == every closed in saved {
    closed.number == next.number or (closed.starts != next.starts and closed.starts < next.renews)
  }

  for closed in saved {
    if closed.number == next.number { continue }
    if closed.starts == next.starts or closed.starts >= next.renews {
      fail too_soon("That would start a closed cycle over, without its readings.", next)
    }
  }
}

// Once the dates that were refused are over, the same terms give others.
fn too_soon(why: Str, refused: Cycle) -> CallError {
  day = zone.format("%b %-d", refused.renews.start_of_day())
  calls.invalid("{why} You can make this change from {day}.")
}

fn check_zone(name: Str) {
  if tzdata.load(name) is none {
    fail calls.invalid("Choose a time zone from the list.", field: "zone")
  }
}
