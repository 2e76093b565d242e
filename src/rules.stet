// What every change to the saved data has to satisfy. `State.rules` asks each of these in the same
// order, and state.tests breaks each on purpose. `actor` is the user who is making the change.
import time { Date }
import server/private_rows
import ../share/cycle { Cycle, cycle_around }
import ./roles { Role }
import ./state { Invitation, State, tally_in }
import ./tally { Reading }
import ./wall_clock { wall_time }

// ## Accounts

// `role` is the actor's rank.
pub fn only_staff_rename_others(before: State, after: State, actor: Str, role: Int) -> Bool {
  after.names.all_changes(before.names, (user_id, _, _) => user_id == actor)
    or role >= Role.staff.rank()
}

// ## Plans and their people

pub fn only_holder_changes_plan(before: State, after: State, actor: Str) -> Bool {
  after.plans.all_old_rows(before.plans, plan => plan.holder_id == actor)
}

// Closing a plan deletes everyone's readings.
pub fn holder_closes_alone(before: State, after: State, actor: Str) -> Bool {
  after.plans.all_changes(before.plans, (plan_id, _, plan) => {
    if plan is not none { return true }
    before.memberships.all_with_key(it => it.plan, plan_id).keys().all(id => id == actor)
  })
}

// The next rule says who may decline.
pub fn only_holder_invites(before: State, after: State, actor: Str) -> Bool {
  after.invitations.all_changes(before.invitations, (_, old_row, new_row) => {
    sent = new_row else return true
    if old_row is some(open) and sent == Invitation { ..open, is_declined: true } { return true }
    before.is_held_by(sent.plan_id, actor)
  })
}

// Only the holder knows whether a phone shares the data, so nobody else can stop it counting. Here
// and below, `address` is the actor's.
pub fn only_holder_or_joining_ends_invitation(
  before: State,
  after: State,
  actor: Str,
  address: Str,
) -> Bool {
  after.invitations.all_changes(before.invitations, (_, old_row, new_row) => {
    sent = old_row else return true
    if before.is_held_by(sent.plan_id, actor) { return true }
    still_counts = new_row?.plan_id == sent.plan_id or after.is_on_plan(actor, sent.plan_id)
    sent.email == address and still_counts
  })
}

pub fn joins_by_invitation(before: State, after: State, actor: Str, address: Str) -> Bool {
  after.memberships.all_changes(before.memberships, (user_id, _, membership) => {
    joined = membership else return true
    offers = before.invitations.all_with_key(it => it.email, address).values()
    is_invited = offers.any(offer => offer.plan_id == joined.plan_id and not offer.is_declined)
    has_started_it =
      not before.plans.has(joined.plan_id) and after.is_held_by(joined.plan_id, actor)
    user_id == actor and (is_invited or has_started_it)
  })
}

pub fn only_self_or_holder_removes(before: State, after: State, actor: Str) -> Bool {
  after.memberships.all_changes(before.memberships, (user_id, membership, _) => {
    left = membership else return true
    user_id == actor or before.is_held_by(left.plan_id, actor)
  })
}

// Without that hour, nothing would be estimated for them.
pub fn departures_are_saved(before: State, after: State, now: Moment) -> Bool {
  each_is_saved = after.memberships.all_changes(before.memberships, (user_id, membership, _) => {
    left = membership else return true
    not after.plans.has(left.plan_id) or after.departures.get((left.plan_id, user_id))?.at == now
  })

  others_stand = after.departures.all_changes(before.departures, ((plan_id, user_id), _, row) => {
    if not after.plans.has(plan_id) { return row is none }
    before.is_on_plan(user_id, plan_id) and not after.is_on_plan(user_id, plan_id)
  })

  each_is_saved and others_stand
}

pub fn holder_stays_on_plan(before: State, after: State) -> Bool {
  new_holders_are_on = after.plans.all_changes(before.plans, (plan_id, _, plan) => {
    open = plan else return true
    after.is_on_plan(open.holder_id, plan_id)
  })

  no_holder_left = after.memberships.all_changes(before.memberships, (user_id, membership, _) => {
    left = membership else return true
    not after.is_held_by(left.plan_id, user_id)
  })

  new_holders_are_on and no_holder_left
}

// ## Cycles

// Anyone's reading may be the first after a renewal, and so be what saves the next cycle.
pub fn only_holder_changes_cycle(before: State, after: State, actor: Str, now: Moment) -> Bool {
  after.cycles.all_changes(before.cycles, (plan_id, old_cycle, new_cycle) => {
    plan = before.plans.get(plan_id) else return true
    if plan.holder_id == actor { return true }
    saved = old_cycle else return false
    running = saved.as_of(wall_time(now, plan.terms.zone).day, plan.terms)
    new_cycle == Cycle { ..running, sets_first_guess: true }
  })
}

// If a cycle and its plan's terms disagreed, it could end early and be followed by its own dates.
pub fn cycles_follow_terms(before: State, after: State, now: Moment) -> Bool {
  new_cycles_do = after.cycles.all_changes(before.cycles, (plan_id, old_cycle, new_cycle) => {
    keeps_its_terms(old_cycle, new_cycle) or cycle_follows_terms(after, plan_id, now)
  })

  new_terms_do = after.plans.all_changes(before.plans, (plan_id, old_plan, new_plan) => {
    old_plan?.terms == new_plan?.terms or cycle_follows_terms(after, plan_id, now)
  })

  new_cycles_do and new_terms_do
}

fn keeps_its_terms(old_cycle: Cycle?, new_cycle: Cycle?) -> Bool {
  old_cycle is some(saved) and new_cycle is some(cycle) and cycle.has_terms_of(saved)
}

fn cycle_follows_terms(db: State, plan_id: Str, now: Moment) -> Bool {
  plan = db.plans.get(plan_id) else return not db.cycles.has(plan_id)
  cycle = db.cycles.get(plan_id) else return false
  cycle.has_terms_of(cycle_around(wall_time(now, plan.terms.zone).day, plan.terms, cycle.number))
}

pub fn past_cycles_stay(before: State, after: State, moved_back: EarlierStart?) -> Bool {
  after.past_cycles.all_changes(before.past_cycles, (key, old_cycle, _) => {
    closed = old_cycle else return true
    not after.plans.has(key.0) or is_kept(closed, key, after, moved_back)
  })
}

pub fn past_cycles_really_ran(before: State, after: State, moved_back: EarlierStart?) -> Bool {
  after.past_cycles.all_changes(before.past_cycles, (key, old_cycle, _) => {
    if old_cycle is not none { return true }
    ended = before.cycles.get(key.0) else return false
    running = after.cycles.get(key.0) else return false
    key.1 == ended.number and key.1 != running.number and is_kept(ended, key, after, moved_back)
  })
}

// Whether `closed` is saved as a past cycle. If an earlier first day takes some of its days, it
// ends there, and may go if it has no readings left. An invariant keeps one that has a top-up.
fn is_kept(closed: Cycle, key: (Text, Int), db: State, moved_back: EarlierStart?) -> Bool {
  claim result == is_as_closed(closed, key, db, moved_back)

  saved = db.past_cycles.get(key)
  if saved == closed { return true }
  start = moved_back else return false
  if start.plan_id != key.0 or closed.renews <= start.day { return false }
  has_readings = db.has_readings(private_rows.read_as(key.0), key.1)
  saved == Cycle { ..closed, renews: start.day, sets_first_guess: has_readings }
    or (saved is none and not has_readings)
}

// The same, for claims, which can't search the rows.
pub spec fn is_as_closed(
  closed: Cycle,
  key: (Text, Int),
  db: State,
  moved_back: EarlierStart?,
) -> Bool {
  saved = db.past_cycles.row(key)
  if saved == closed { return true }
  start = moved_back else return false
  start.plan_id == key.0
    and closed.renews > start.day
    and if saved is none {
      db.is_unread(key.0, key.1)
    } else {
      saved
        == Cycle { ..closed, renews: start.day, sets_first_guess: not db.is_unread(key.0, key.1) }
    }
}

pub fn new_dates_hold_readings(before: State, after: State) -> Bool {
  after.cycles.all_changes(before.cycles, (plan_id, old_cycle, new_cycle) => {
    cycle = new_cycle else return true
    keeps_its_terms(old_cycle, new_cycle)
      or has_readings_within(after, plan_id, cycle.number, cycle)
  })
}

// Whether every reading that's saved under this number was taken on one of `dates`.
fn has_readings_within(db: State, plan_id: Str, number: Int, dates: Cycle) -> Bool {
  claim result == db.has_readings_within(plan_id, number, dates)

  for key in db.tallies.keys_in(:under((plan_id, number))) {
    if not tally_in(db.tallies.get(key), private_rows.read_as(plan_id)).is_within(dates) {
      prove any it in db.readings_of(plan_id, number, key.2) { not dates.has(it.taken.day) }
      return false
    }
  }

  true
}

// Readings are saved under a cycle's number, so a new number puts every total back to 0.
pub fn cycles_close_for_a_reason(
  before: State,
  after: State,
  now: Moment,
  moved_back: EarlierStart?,
) -> Bool {
  after.cycles.all_changes(before.cycles, (plan_id, old_cycle, new_cycle) => {
    closed = old_cycle else return true
    next = new_cycle else return true
    if next.number == closed.number { return true }
    plan = before.plans.get(plan_id) else return false
    is_over = closed.renews <= wall_time(now, plan.terms.zone).day
    has_readings = before.has_readings(private_rows.read_as(plan_id), closed.number)
    next.number > closed.number
      and is_kept(closed, (plan_id, closed.number), after, moved_back)
      and (is_over or (next.starts > closed.starts and has_readings))
  })
}

// Every earlier cycle began before the saved one ends, so one that follows it needs no search.
pub fn no_cycle_starts_over(before: State, after: State) -> Bool {
  after.cycles.all_changes(before.cycles, (plan_id, old_cycle, new_cycle) => {
    cycle = new_cycle else return true
    if old_cycle is some(saved) {
      if saved.renews <= cycle.starts { return true }
      if cycle.has_dates_of(saved) { return true }
    }

    repeats_no_past_cycle(after, plan_id, cycle)
  })
}

fn repeats_no_past_cycle(db: State, plan_id: Str, cycle: Cycle) -> Bool {
  claim result == every number: Int {
    if db.past_cycles.row((plan_id, number)) is some(closed) {
      closed.starts != cycle.starts and closed.starts < cycle.renews
    }
  }

  for key in db.past_cycles.keys_in(:under(plan_id)) {
    closed = db.past_cycles.get(key) else continue
    if closed.starts == cycle.starts or closed.starts >= cycle.renews {
      prove db.past_cycles.row((plan_id, key.1)) == closed
      return false
    }
  }

  true
}

// No two of a plan's cycles have the same first day, and nor will one that a renewal brings.
pub spec fn first_days_differ(db: State, plan_id: Str) -> Bool {
  latest = db.cycles.row(plan_id) else return true
  latest.starts < latest.renews and every number: Int {
    if db.past_cycles.row((plan_id, number)) is some(past) {
      past.starts != latest.starts and past.starts < latest.renews and every other: Int {
        other == number or db.past_cycles.row((plan_id, other))?.starts != past.starts
      }
    }
  }
}

// ## Readings
// Closing a plan deletes these, whoever's they are, along with its heavy days and starting figures.
// An earlier first day moves readings from one cycle to another, and the last section has the rules
// for that.

pub fn only_own_readings(
  before: State,
  after: State,
  actor: Str,
  moved_back: EarlierStart?,
) -> Bool {
  after.tallies.all_changes(before.tallies, ((plan_id, _, user_id), _, stored) => {
    if stored is none and not after.plans.has(plan_id) { return true }
    if moved_back?.plan_id == plan_id { return true }
    user_id == actor and before.is_on_plan(actor, plan_id) and stored?.owner == plan_id
  })
}

pub fn settled_readings_stay(
  before: State,
  after: State,
  now: Moment,
  moved_back: EarlierStart?,
) -> Bool {
  after.tallies.all_changes(before.tallies, ((plan_id, _, _), old_row, new_row) => {
    if not after.plans.has(plan_id) or moved_back?.plan_id == plan_id { return true }
    reader = private_rows.read_as(plan_id)
    tally_in(old_row, reader).is_kept_by(tally_in(new_row, reader), now)
  })
}

// The rule above limits taking back to the first hour.
pub fn totals_never_fall(before: State, after: State, moved_back: EarlierStart?) -> Bool {
  after.tallies.all_changes(before.tallies, ((plan_id, _, _), old_row, new_row) => {
    if not after.plans.has(plan_id) or moved_back?.plan_id == plan_id { return true }
    reader = private_rows.read_as(plan_id)
    (earlier, later) = (tally_in(old_row, reader), tally_in(new_row, reader))
    later.total() >= earlier.total()
      or later.readings == earlier.readings[..earlier.readings.size - 1]
  })
}

pub fn readings_are_in_their_cycle(before: State, after: State, moved_back: EarlierStart?) -> Bool {
  after.tallies.all_changes(before.tallies, ((plan_id, number, _), old_row, new_row) => {
    if new_row is none or moved_back?.plan_id == plan_id { return true }
    cycle = after.cycles.get(plan_id) else return false
    reader = private_rows.read_as(plan_id)
    earlier = tally_in(old_row, reader).readings
    number == cycle.number
      and tally_in(new_row, reader).readings.all(it => earlier.has(it) or cycle.has(it.taken.day))
  })
}

// An `entered_at` in the future would let a reading be taken back long after its hour.
pub fn readings_are_not_postdated(
  before: State,
  after: State,
  now: Moment,
  moved_back: EarlierStart?,
) -> Bool {
  after.tallies.all_changes(before.tallies, ((plan_id, _, _), old_row, new_row) => {
    plan = after.plans.get(plan_id) else return new_row is none
    if moved_back?.plan_id == plan_id { return true }
    clock = wall_time(now, plan.terms.zone)
    reader = private_rows.read_as(plan_id)
    earlier = tally_in(old_row, reader).readings
    tally_in(new_row, reader).readings.all(it => {
      // If the clocks have gone back, it may share the hour of the reading that it follows.
      is_past = it.taken.hours() <= clock.hours() or it.taken == earlier.last()?.taken
      earlier.has(it) or (it.entered_at == now and is_past)
    })
  })
}

// ## Heavy days

pub fn only_own_heavy_days(before: State, after: State, actor: Str) -> Bool {
  after.heavy_days.all_changes(before.heavy_days, ((plan_id, _, user_id), _, stored) => {
    if stored is none and not after.plans.has(plan_id) { return true }
    user_id == actor and before.is_on_plan(actor, plan_id)
  })
}

// A row's owner decides who can open it.
pub fn heavy_days_are_their_plans(before: State, after: State) -> Bool {
  after.heavy_days.all_changes(before.heavy_days, ((plan_id, _, _), _, stored) => {
    stored is none or stored?.owner == plan_id
  })
}

// ## Starting figures

pub fn only_own_starting_figures(before: State, after: State, actor: Str) -> Bool {
  after.starting_figures.all_changes(before.starting_figures, ((plan_id, user_id), _, stored) => {
    if stored is none and not after.plans.has(plan_id) { return true }
    user_id == actor
      and before.is_on_plan(actor, plan_id)
      and (stored is none or stored?.owner == actor)
  })
}

// With one for another first day, nobody can tell whether a counter or a total was typed.
pub fn readings_wait_for_starting_figures(
  before: State,
  after: State,
  moved_back: EarlierStart?,
) -> Bool {
  after.tallies.all_changes(before.tallies, ((plan_id, _, user_id), old_row, new_row) => {
    if moved_back?.plan_id == plan_id { return true }
    stored = after.starting_figures.get((plan_id, user_id)) else return true
    figure = stored.read(private_rows.read_as(user_id)) else return true
    reader = private_rows.read_as(plan_id)
    (earlier, later) = (tally_in(old_row, reader).readings, tally_in(new_row, reader).readings)
    figure.day == after.cycles.get(plan_id)?.starts
      or (later.size <= earlier.size and later == earlier[..later.size])
  })
}

// ## Extra data

pub fn only_holder_tops_up(before: State, after: State, actor: Str, now: Moment) -> Bool {
  after.top_ups.all_changes(before.top_ups, ((plan_id, day, _), old_row, new_row) => {
    if new_row is none and not after.plans.has(plan_id) { return true }
    plan = before.plans.get(plan_id) else return false
    if plan.holder_id != actor { return false }
    today = wall_time(now, plan.terms.zone).day
    running = (before.cycles.get(plan_id) else return false).as_of(today, plan.terms)
    match (old_row, new_row) {
      (none, some(added)) =>
        added.cycle_number == running.number and day <= today and added.amount.owner == plan_id
      (some(removed), none) => removed.cycle_number == running.number
      else => true
    }
  })
}

// Its day is in its key, so a change of day would be a removal.
pub fn top_ups_are_only_moved(before: State, after: State) -> Bool {
  after.top_ups.all_changes(before.top_ups, ((plan_id, _, _), old_row, new_row) => {
    terms = (after.plans.get(plan_id) else return new_row is none).terms
    if old_row is none or new_row is none { return before.plans.get(plan_id)?.terms == terms }
    new_row?.amount == old_row?.amount
      and new_row?.cycle_number == after.cycles.get(plan_id)?.number
  })
}

// Only the holder changes the amount, and a past cycle keeps its own, by the rules for cycles.
pub fn carried_over_keeps_its_first_day(before: State, after: State, now: Moment) -> Bool {
  days_stand = after.cycles.all_changes(before.cycles, (plan_id, old_cycle, new_cycle) => {
    cycle = new_cycle else return true
    if cycle.carried_over is none { return true }
    saved = old_cycle else return false
    if cycle.starts == saved.starts and cycle.carried_over == saved.carried_over { return true }
    plan = before.plans.get(plan_id) else return false
    plan.carries_over
      and cycle.starts == saved.as_of(wall_time(now, plan.terms.zone).day, plan.terms).starts
  })

  off_clears = after.plans.all_changes(before.plans, (plan_id, old_plan, new_plan) => {
    plan = new_plan else return true
    if plan.carries_over or old_plan?.carries_over != true { return true }
    saved = after.cycles.get(plan_id) else return true
    saved.as_of(wall_time(now, plan.terms.zone).day, plan.terms).carried_over is none
  })

  days_stand and off_clears
}

// ## An earlier first day

pub data EarlierStart { plan_id: Text, day: Date }

// The new first day of the actor's running cycle, if this change has moved that earlier. Only the
// holder can. The rules take this as `moved_back`.
pub fn earlier_start(before: State, after: State, actor: Str, now: Moment) -> EarlierStart? {
  plan_id = (try before.memberships.get(actor)).plan_id
  saved = try before.cycles.get(plan_id)
  next = try after.cycles.get(plan_id)
  if next == saved { return none }  // It may have ended, and so start before the running one.
  terms = (try before.plans.get(plan_id)).terms
  running = saved.as_of(wall_time(now, terms.zone).day, terms)
  if next.starts < running.starts { EarlierStart { plan_id, day: next.starts } } else { none }
}

pub fn closed_cycles_keep_earlier_readings(
  before: State,
  after: State,
  moved_back: EarlierStart?,
) -> Bool {
  start = moved_back else return true
  after.tallies.all_changes(before.tallies, ((plan_id, number, _), old_row, new_row) => {
    if plan_id != start.plan_id { return true }
    if new_row is some(row) and row.owner != plan_id { return false }
    reader = private_rows.read_as(plan_id)
    after.cycles.get(plan_id)?.number == number
      or tally_in(new_row, reader).readings == tally_in(old_row, reader).before(start.day).readings
  })
}

pub fn readings_are_only_moved(before: State, after: State, moved_back: EarlierStart?) -> Bool {
  after.tallies.all_changes(before.tallies, ((plan_id, _, user_id), _, _) => {
    moved_back?.plan_id != plan_id
      or all_readings(after, plan_id, user_id) == all_readings(before, plan_id, user_id)
  })
}

// One person's readings from every cycle, in an order that doesn't depend on where they're saved.
fn all_readings(db: State, plan_id: Str, user_id: Str) -> List<Reading> {
  db.tallies.keys_in(:under(plan_id))
    .filter(key => key.2 == user_id)
    .flat_map(key => tally_in(db.tallies.get(key), private_rows.read_as(plan_id)).readings)
    .sorted_by(it => (it.entered_at, it.taken.hours(), it.total.units))
}
