// Starting a plan, and its terms.
import calls { CallError, Edit }
import time { Date }
import tzdata
import server/backend { Now, Tx, User }
import ../share/cycle { Cycle, cycle_around }
import ../share/gigabytes
import ../share/terms { Terms }
import ./access { Viewer }
import ./account
import ./invariants
import ./reopening
import ./rules { EarlierStart }
import ./same_readings
import ./state { Membership, Plan, State }
import ./top_ups { TopUp }
import ./wall_clock { short, wall_time }

pub data Overview {
  id: Text,
  terms: Terms,
  carries_over: Bool,
  cycle: Cycle,
  holder_name: Text,
  is_holder: Bool,
}

export query has_plan(user: User, db: State) -> Bool { access.find_viewer(db, user) is not none }

export query overview(user: User, db: State, now: Now) -> Overview {
  viewer = access.member(db, user)
  Overview {
    id: viewer.plan_id,
    terms: viewer.plan.terms,
    carries_over: viewer.plan.carries_over,
    cycle: viewer.cycle(db, now),
    holder_name: account.name_of(db, viewer.plan.holder_id),
    is_holder: viewer.is_holder(),
  }
}

export query zone_names(_user: User) -> List<Text> { tzdata.names() }

// Whoever starts a plan is its account holder.
export mutation start(user: User, edit db: State, edit tx: Tx, terms: Terms) {
  access.check_on_no_plan(db, user)
  check_zone(terms.zone)
  plan_id = tx.new_id()
  db.plans.insert(plan_id, Plan { holder_id: user.id, terms })
  db.memberships.insert(user.id, Membership { plan_id })
  db.cycles.insert(plan_id, cycle_around(wall_time(tx.now, terms.zone).day, terms, 1))
}

// What new dates can do to readings and top-ups. Each needs the holder's agreement.
pub type Outcome =
  | closes_cycle         // The running cycle's readings all become history.
  | keeps_readings       // The first day was wrong, so they stay under a later one.
  | brings_back          // An earlier first day takes in readings from History, which count again.
  | brings_back_top_ups  // It takes in top-ups, and no readings.

// `agreed` is what the holder chose when they were asked. A reading may have come in since.
export mutation set_terms(
  user: User,
  edit db: State,
  edit tx: Tx,
  change: Edit<Terms>,
  agreed: Outcome? = none,
) -> Terms {
  // No reading is altered, lost or doubled.
  claim if succeeds { same_readings.are_kept(old db, db) }

  // If the first day moves earlier, no reading from that day on is left in another cycle.
  claim if succeeds and rules.earlier_start(old db, db, user.id, old tx.now) is some(start) {
    every number: Int, user_id: Text {
      db.cycles.row(start.plan_id)?.number == number
        or every it in db.readings_of(start.plan_id, number, user_id) { it.taken.day < start.day }
    }
  }

  // Unless they agree to close it, the cycle keeps its number, and so its readings.
  claim if succeeds and agreed != :closes_cycle and (old db).memberships.row(user.id) is some(own) {
    (old db).plans.row(own.plan_id) is some(plan)
      and (old db).cycles.row(own.plan_id) is some(saved)
      and db.cycles.row(own.plan_id)?.number
        == saved.as_of(wall_time(old tx.now, plan.terms.zone).day, plan.terms).number
  }

  // No total is given a later first day than it was typed for, unless they say that it was wrong.
  claim if succeeds
      and agreed != :keeps_readings
      and (old db).memberships.row(user.id) is some(own) {
    (old db).cycles.row(own.plan_id) is some(saved)
      and db.cycles.row(own.plan_id) is some(next)
      and (next.number != saved.number
        or next.starts <= saved.starts
        or every user_id: Text { db.readings_of(own.plan_id, next.number, user_id).is_empty() })
  }

  // The rest are what the rules need to know of new dates.
  claim if succeeds {
    only_moves_readings(old db, db, rules.earlier_start(old db, db, user.id, old tx.now))
  }

  claim if succeeds {
    keeps_closed_cycles(old db, db, rules.earlier_start(old db, db, user.id, old tx.now))
  }

  claim if succeeds and invariants.is_valid(old db) { invariants.is_valid(db) }
  claim if succeeds and invariants.is_valid(old db) {
    closes_fairly(old db, db, old tx.now, rules.earlier_start(old db, db, user.id, old tx.now))
  }

  claim if succeeds and invariants.is_valid(old db) { repeats_no_cycle(old db, db) }
  claim every plan_id: Text {
    if succeeds and invariants.is_valid(old db) and rules.first_days_differ(old db, plan_id) {
      rules.first_days_differ(db, plan_id)
    }
  }

  viewer = access.holder(db, user)
  terms = change.over(viewer.plan.terms)
  check_zone(terms.zone)
  running = viewer.cycle(db, tx.now)
  moved = running.under(terms, wall_time(tx.now, terms.zone).day)
  choices = choices_between(running, moved, db, viewer)
  outcome = if agreed is some(it) and choices.has(it) { agreed } else { copy choices.last() }
  unmoved = db.dated_rows_of(viewer.plan_id)  // A refusal leaves `db` partly edited.
  db.plans.put(viewer.plan_id, Plan { ..viewer.plan, terms })
  _ = move_dates(edit db, viewer, running, moved, outcome) catch obstacle {
    fail explained(obstacle, unmoved, viewer, terms, tx.now)
  }

  // This comes last so that dates which can't be had are refused for that. Failing saves nothing.
  if outcome is not none and outcome != agreed {
    fail calls.invalid(
      "These dates would now affect a reading or a top-up. Save again to decide on that."
    )
  }

  // This leads the prover to the rules for a cycle's new dates.
  prove rules.earlier_start(old db, db, user.id, tx.now) == earlier(viewer, running, moved)

  terms
}

// What the holder has to choose from before these terms are saved, if anything.
export query choices_for(user: User, db: State, now: Now, terms: Terms) -> List<Outcome> {
  viewer = access.holder(db, user)
  check_zone(terms.zone)

  // Nobody is asked about dates that would be refused.
  dry_run(db, viewer, terms, now, choices => copy choices.last()) catch obstacle {
    fail explained(obstacle, db, viewer, terms, now)
  }
}

// Tries these terms on a copy, as if they were saved at `at`. Returns the holder's choices.
fn dry_run(
  db: State,
  viewer: Viewer,
  terms: Terms,
  at: Moment,
  choose: fn([Outcome]) -> Outcome?,
) -> List<Outcome> {
  running = viewer.cycle(db, at)
  moved = running.under(terms, wall_time(at, terms.zone).day)
  choices = choices_between(running, moved, db, viewer)
  var trial = db.dated_rows_of(viewer.plan_id)

  // allow(lost-edit): all that matters is whether it fails.
  move_dates(edit trial, viewer, running, moved, choose(choices))
  choices
}

// New terms move the running cycle's dates. But a reading only counts in the cycle that it was
// taken in, so if one would be left before the new dates, a fresh cycle has to start. The last
// choice is only refused if they all are, since closing leaves no earlier top-up without a cycle.
fn choices_between(running: Cycle, moved: Cycle, db: State, viewer: Viewer) -> List<Outcome> {
  // A cycle can only close, and has to be asked about, when it has readings and starts later.
  spec is_later = moved.starts > running.starts and not db.is_unread(viewer.plan_id, running.number)
  claim result.has(:closes_cycle) == is_later
  claim if is_later {
    not result.has(:brings_back) and not result.has(:brings_back_top_ups)
  }

  if moved.starts < running.starts {
    closed = viewer.saved_cycles(db).filter(saved => saved.number != running.number)
    takes_in_readings = closed.any(saved => {
      tallies = viewer.tallies(db, saved.number)
      tallies.any((_, tally) => tally.readings.any(it => moved.has(it.taken.day)))
    })

    if takes_in_readings { return [:brings_back] }
    takes_in_top_ups = closed.any(saved => {
      saved.renews > moved.starts and viewer.top_ups(db, saved.number).any(it => moved.has(it.day))
    })

    return if takes_in_top_ups { [:brings_back_top_ups] } else { [] }
  }

  tallies = viewer.tallies(db, running.number)
  if moved.starts == running.starts or tallies.is_empty() { return [] }

  // Only the holder knows whether totals within the new dates were counted from their first day.
  if tallies.all((_, tally) => tally.is_within(moved)) {
    [:keeps_readings, :closes_cycle]
  } else {
    [:closes_cycle]
  }
}

// Why new dates can't be had.
type Obstacle = falling_total(user_id: Text) | late_reading | stray_top_up(TopUp) | repeated_cycle

// Saves the running cycle's new dates, or fails with an Obstacle. `outcome` is one of the
// holder's choices, or none if there were none.
fn move_dates(edit db: State, viewer: Viewer, running: Cycle, moved: Cycle, outcome: Outcome?) {
  spec plan_id = viewer.plan_id
  spec number = if outcome == :closes_cycle { moved.number + 1 } else { moved.number }
  spec is_earlier = moved.starts < running.starts
  claim if succeeds { same_readings.are_kept(old db, db) }
  claim if succeeds {
    db.cycles.row(plan_id) == Cycle { ..moved, number }
      and db.cycles.differs_only_at((old db).cycles, plan_id)
  }

  claim if succeeds {
    db.has_readings_within(plan_id, number, Cycle { ..moved, number })
  }

  claim if succeeds {
    every key: (Text, Date, Text) {
      db.is_gathered(key, old db, plan_id, Cycle { ..moved, number })
        and (key.0 != plan_id or invariants.is_placed(db, key))
    }
  }

  claim if succeeds and not is_earlier { identical(db.tallies, (old db).tallies) }
  claim if succeeds and is_earlier {
    every key: (Text, Int, Text) {
      reopening.is_split(key, old db, db, plan_id, Cycle { ..moved, number })
    }
  }

  // The saved cycle joins the past ones if it's followed. Only an earlier first day changes any.
  claim if succeeds {
    every key: (Text, Int) {
      if (old db).past_cycles.row(key) is some(closed) {
        rules.is_as_closed(closed, key, db, earlier(viewer, running, moved))
      } else {
        db.past_cycles.row(key) is none
          or (key.0 == plan_id
            and key.1 != number
            and (old db).cycles.row(plan_id)?.number == key.1)
      }
    }
  }

  claim if succeeds and (old db).cycles.row(plan_id) is some(ended) and ended.number != number {
    rules.is_as_closed(ended, (plan_id, ended.number), db, earlier(viewer, running, moved))
  }

  claim if succeeds and db.cycles.row(plan_id) is some(saved) and not saved.has_dates_of(running) {
    every other: Int {
      if db.past_cycles.row((plan_id, other)) is some(closed) and closed.number != number {
        closed.starts != saved.starts and closed.starts < saved.renews
      }
    }
  }

  next = if outcome == :closes_cycle { Cycle { ..moved, number: moved.number + 1 } } else { moved }
  db.save_cycle(viewer.plan_id, next)
  db.gather_top_ups(viewer.plan_id, next)
  if next.starts < running.starts {
    _ = viewer.bring_back_readings(edit db, next) catch fall {
      fail Obstacle.falling_total(fall.user_id)
    }
  }

  if not viewer.tallies(db, next.number).all((_, tally) => tally.is_within(next)) {
    fail Obstacle.late_reading
  }

  check_top_ups(db, viewer)
  if not next.has_dates_of(running) { check_no_repeat(next, viewer.saved_cycles(db)) }
}

// ## For the claims above

spec fn only_moves_readings(before: State, after: State, moved: EarlierStart?) -> Bool {
  start = moved else return identical(after.tallies, before.tallies)
  next = after.cycles.row(start.plan_id) else return false
  next.starts == start.day
    and every key: (Text, Int, Text) { reopening.is_split(key, before, after, start.plan_id, next) }
}

spec fn keeps_closed_cycles(before: State, after: State, moved: EarlierStart?) -> Bool {
  every key: (Text, Int) {
    if before.past_cycles.row(key) is some(closed) {
      rules.is_as_closed(closed, key, after, moved)
    } else if after.past_cycles.row(key) is not none {
      before.cycles.row(key.0) is some(ended)
        and after.cycles.row(key.0) is some(next)
        and ended.number == key.1
        and next.number != key.1
        and rules.is_as_closed(ended, key, after, moved)
    } else {
      true
    }
  }
}

spec fn closes_fairly(before: State, after: State, now: Moment, moved: EarlierStart?) -> Bool {
  every plan_id: Text {
    if before.cycles.row(plan_id) is some(ended)
        and after.cycles.row(plan_id) is some(next)
        and next.number != ended.number {
      before.plans.row(plan_id) is some(plan)
        and next.number > ended.number
        and rules.is_as_closed(ended, (plan_id, ended.number), after, moved)
        and (ended.renews <= wall_time(now, plan.terms.zone).day
          or (next.starts > ended.starts and not before.is_unread(plan_id, ended.number)))
    }
  }
}

spec fn repeats_no_cycle(before: State, after: State) -> Bool {
  every plan_id: Text {
    if after.cycles.row(plan_id) is some(next) {
      before.cycles.row(plan_id) is some(ended)
        and (ended.renews <= next.starts or next.has_dates_of(ended) or every number: Int {
          if after.past_cycles.row((plan_id, number)) is some(closed) {
            closed.starts != next.starts and closed.starts < next.renews
          }
        })
    }
  }
}

// What the rules will see of these dates.
spec fn earlier(viewer: Viewer, running: Cycle, moved: Cycle) -> EarlierStart? {
  if moved.starts < running.starts {
    EarlierStart { plan_id: viewer.plan_id, day: moved.starts }
  } else {
    none
  }
}

// An earlier release could leave a closed cycle that began after the running one. It keeps its
// readings, so if its first day began another, everyone's total since that day would fall to 0.
fn check_no_repeat(next: Cycle, saved: [Cycle]) {
  claim succeeds == every closed in saved {
    closed.number == next.number or (closed.starts != next.starts and closed.starts < next.renews)
  }

  for closed in saved {
    if closed.number == next.number { continue }
    if closed.starts == next.starts or closed.starts >= next.renews { fail Obstacle.repeated_cycle }
  }
}

fn check_top_ups(db: State, viewer: Viewer) {
  key = db.stray_top_up(viewer.plan_id) else return
  stray = viewer.top_up(db, key) else panic("a top-up can be opened by its own plan")
  fail Obstacle.stray_top_up(stray)
}

// `db` has the plan's rows as they were before these terms were tried.
fn explained(
  obstacle: Obstacle,
  db: State,
  viewer: Viewer,
  terms: Terms,
  now: Moment,
) -> CallError {
  var message: Text = match obstacle {
    :falling_total(user_id) => "Readings would come back from History, and {account.name_of(db, user_id)}'s total would fall."
    :late_reading => "A reading would lie after this cycle's new last day."
    :stray_top_up(stray) => "These dates would leave the {gigabytes.exact(stray.amount)} top-up from {short(stray.day)} in no cycle."
    :repeated_cycle => "That would start a closed cycle over, without its readings."
  }

  running = viewer.cycle(db, now)
  refused = running.under(terms, wall_time(now, terms.zone).day)
  if obstacle is :stray_top_up(stray) {
    if viewer.top_ups(db, running.number).has(stray) {
      message += " You can remove that top-up on the board."
    }

    if stray.day < refused.starts { return calls.invalid(message) }
  }

  // Once the dates that were refused are over, the same terms give others.
  if goes_through_on(refused.renews, db, viewer, terms) {
    message += " You can make this change from {short(refused.renews)}."
    if terms.zone != viewer.plan.terms.zone { message += " That's by the clock in {terms.zone}." }
  }

  calls.invalid(message)
}

// Whether these terms would be accepted all through `day` in their zone, whatever the holder then
// chose. The plan may renew partway through it, by its own zone, so both ends are tried. If the
// first choice is accepted, so is the last.
fn goes_through_on(day: Date, db: State, viewer: Viewer, terms: Terms) -> Bool {
  for at in wall_clock.ends_of(day, terms.zone) {
    _ = dry_run(db, viewer, terms, at, choices => copy choices.first()) catch _ { return false }
  }

  true
}

fn check_zone(name: Str) {
  if tzdata.load(name) is none {
    fail calls.invalid("Choose a time zone from the list.", field: "zone")
  }
}
