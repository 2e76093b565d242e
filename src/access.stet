// Who may see and do what. Queries and mutations get their rows from these functions, and don't
// test the user themselves.

import calls
import time { Date }
import server/backend { Tx, User }
import server/private_rows { Private, Reader }
import ../share/cycle { Cycle }
import ../share/starting_figure { StartingFigure }
import ./reopening
import ./state { Departure, HeavyDay, Invitation, Plan, State }
import ./tally { Tally }
import ./top_ups { TopUp }
import ./wall_clock { WallTime }

// A caller who is on a plan. Only this module can make one, so a query can't skip the check, or ask
// as someone else.
pub check Viewer {
  pub readonly id: Text,
  pub readonly plan_id: Text,
  pub readonly plan: Plan,
  reader: Reader,
  own_reader: Reader,  // For what the rest of the plan may not see.
} where reader.owner == plan_id and own_reader.owner == id

// Returns none if the user is on no plan.
pub fn find_viewer(db: State, user: User) -> Viewer? {
  claim if result is some(found) {
    found.id == user.id
      and found.reader.owner == found.plan_id
      and found.own_reader.owner == user.id
      and db.is_on_plan(user.id, found.plan_id)
  }

  plan_id = (try db.memberships.get(user.id)).plan_id
  Viewer {
    id: user.id,
    plan_id,
    plan: try db.plans.get(plan_id),
    reader: private_rows.read_as(plan_id),
    own_reader: private_rows.read_as(user.id),
  }
}

pub fn member(db: State, user: User) -> Viewer {
  find_viewer(db, user) else fail calls.not_found("You aren't on a plan.")
}

pub fn holder(db: State, user: User) -> Viewer {
  viewer = member(db, user)
  if not viewer.is_holder() { fail calls.forbidden("Only the account holder can do that.") }
  viewer
}

pub fn Viewer.is_holder(self) -> Bool { @plan.holder_id == @id }

pub fn Viewer.wall_time(self, now: Moment) -> WallTime {
  wall_clock.wall_time(now, @plan.terms.zone)
}

// The cycle that's running now, which may not have been saved yet.
pub fn Viewer.cycle(self, db: State, now: Moment) -> Cycle {
  latest = db.cycles.get(@plan_id) else panic("a plan starts with a cycle")
  latest.as_of(@wall_time(now).day, @plan.terms)
}

// Up to `limit` cycles before the running one, newest first. Their numbers may have gaps.
pub fn Viewer.closed_cycles(self, db: State, running: Cycle, limit: Size) -> List<Cycle> {
  var closed = db.past_cycles.all().under(@plan_id).reversed().limit(limit).values()
  if db.cycles.get(@plan_id) is some(latest) and latest.number != running.number {
    closed.insert(0, latest)
  }

  closed.truncate(limit)
  closed
}

// The closed cycle that first guesses come from, if there is one.
pub fn Viewer.guessed_from(self, db: State, running: Cycle) -> Cycle? {
  latest = try db.cycles.get(@plan_id)
  if latest.number != running.number and latest.sets_first_guess { return latest }
  for row in db.past_cycles.all().under(@plan_id).reversed() {
    if row.value().sets_first_guess { return row.value() }
  }

  none
}

// The oldest is first.
pub fn Viewer.saved_cycles(self, db: State) -> List<Cycle> {
  claim every number: Int {
    if db.past_cycles.row((@plan_id, number)) is some(past) { result.has(past) }
  }

  claim if db.cycles.row(@plan_id) is some(latest) { result.has(latest) }

  var saved = db.past_cycles.all().under(@plan_id).values()
  if db.cycles.get(@plan_id) is some(latest) { saved.push(latest) }
  saved
}

// A screen or a question may have been open since before the viewer moved to another plan.
pub fn Viewer.check_plan(self, shown_id: Str) {
  if shown_id != @plan_id { fail calls.not_found("You're no longer on that plan.") }
}

// Fails unless `person_id` is someone else on the viewer's plan.
pub fn Viewer.check_relative(self, db: State, person_id: Str) {
  if person_id == @id { fail calls.invalid("Choose someone other than yourself.") }
  if not db.is_on_plan(person_id, @plan_id) { fail calls.not_found("They aren't on your plan.") }
}

pub fn Viewer.member_ids(self, db: State) -> List<Text> {
  db.memberships.all_with_key(it => it.plan, @plan_id).keys()
}

// The plan's invitations, by id. This has those that were declined, too.
pub fn Viewer.invitations(self, db: State) -> Map<Text, Invitation> {
  db.invitations.all_with_key(it => it.plan, @plan_id).to_map()
}

// Someone who is invited is already using the data.
pub fn Viewer.headcount(self, db: State) -> Size { @member_ids(db).size + @invitations(db).size }

pub fn Viewer.take_off_plan(self, edit db: State, person_id: Str, now: Moment) {
  db.departures.put((@plan_id, person_id), Departure { at: now, headcount: @headcount(db) })
  db.memberships.remove(person_id)
}

// By user id. Some of them may have come back since.
pub fn Viewer.departures_from(self, db: State, first: Date) -> Map<Text, Departure> {
  var found = Map<Text, Departure>()
  for row in db.departures.all().under(@plan_id) {
    if @wall_time(row.value().at).day >= first { found[row.key().1] = row.value() }
  }

  found
}

pub fn own_invitation(db: State, tx: Tx, id: Str) -> Invitation {
  if db.invitations.get(id) is some(invitation)
      and invitation.email == state.address_of(tx.members, tx.user_id)
      and not invitation.is_declined {
    return invitation
  }

  fail calls.not_found("That invitation has been declined or withdrawn.")
}

pub fn check_on_no_plan(db: State, user: User) {
  if db.memberships.has(user.id) {
    fail calls.invalid("You're already on a plan. Leave it before you take up another.")
  }
}

// ## Readings
// Everyone on a plan may see all of its readings, but can only change their own. The holder's
// new dates can move anyone's to another cycle.

pub fn Viewer.tally_of(self, db: State, cycle: Cycle, user_id: Str) -> Tally {
  state.tally_in(db.tallies.get((@plan_id, cycle.number, user_id)), @reader)
}

pub fn Viewer.own_tally(self, db: State, cycle: Cycle) -> Tally { @tally_of(db, cycle, @id) }

pub fn Viewer.save_own_tally(self, edit db: State, cycle: Cycle, own: Tally) {
  db.save_cycle(@plan_id, Cycle { ..cycle, sets_first_guess: true })
  db.tallies.put((@plan_id, cycle.number, @id), Private(@plan_id, own))
}

pub fn Viewer.bring_back_readings(self, edit db: State, cycle: Cycle) {
  reopening.bring_back(edit db, @reader, cycle)
  reopening.shorten_closed(edit db, @reader, cycle)
}

// By user id. This has anyone who has left since their reading, too.
pub fn Viewer.tallies(self, db: State, cycle_number: Int) -> Map<Text, Tally> {
  // It has everyone who has a reading in that cycle, with just their own readings, and nobody else.
  claim every user_id: Text {
    saved = db.readings_of(@plan_id, cycle_number, user_id)
    if result.get(user_id) is some(theirs) {
      theirs.readings == saved and saved.size > 0
    } else {
      saved.size == 0
    }
  }

  var found = Map<Text, Tally>()
  for row in db.tallies.all().under((@plan_id, cycle_number)) {
    invariant every user_id: Text {
      saved = db.readings_of(@plan_id, cycle_number, user_id)
      if found.get(user_id) is some(theirs) {
        theirs.readings == saved and saved.size > 0
      } else {
        saved.size == 0 or _rest.rows_left().has((@plan_id, cycle_number, user_id))
      }
    }

    theirs = state.tally_in(row.value(), @reader)
    if not theirs.readings.is_empty() { found[row.key().2] = theirs }
  }

  found
}

// ## Starting figures
// Nobody else may see or change a person's, not even the account holder.

pub fn Viewer.own_starting_figure(self, db: State) -> StartingFigure? {
  (try db.starting_figures.get((@plan_id, @id))).read(@own_reader)
}

pub fn Viewer.save_own_starting_figure(self, edit db: State, own: StartingFigure) {
  db.starting_figures.put((@plan_id, @id), Private(@id, own))
}

pub fn Viewer.clear_own_starting_figure(self, edit db: State) {
  db.starting_figures.remove((@plan_id, @id))
}

// ## Heavy days
// These too are seen by everyone on the plan, and changed only by whoever flagged them.

pub fn Viewer.own_heavy_day(self, db: State, day: Date) -> HeavyDay? {
  (try db.heavy_days.get((@plan_id, day, @id))).read(@reader)
}

pub fn Viewer.save_own_heavy_day(self, edit db: State, day: Date, own: HeavyDay) {
  db.heavy_days.put((@plan_id, day, @id), Private(@plan_id, own))
}

// By day and user id, soonest first. This has anyone who has left, too.
pub fn Viewer.heavy_days_from(self, db: State, first: Date) -> Map<(Date, Text), HeavyDay> {
  var found = Map<(Date, Text), HeavyDay>()
  for row in db.heavy_days.all().under(@plan_id).from((@plan_id, first)) {
    (_, day, user_id) = row.key()
    if row.value().read(@reader) is some(saved) { found[(day, user_id)] = saved }
  }

  found
}

// ## Top-ups
// Everyone on the plan sees these too, and only its holder changes them.

// The oldest is first.
pub fn Viewer.top_ups(self, db: State, cycle_number: Int) -> List<TopUp> {
  claim db.has_just_top_ups(@plan_id, cycle_number, result)

  keys = db.top_ups.keys_in(:under(@plan_id))
  var found = List<TopUp>()
  for done, key in keys {
    invariant every it in found {
      keys[..done].has((@plan_id, it.day, it.id))
        and db.amount_of((@plan_id, it.day, it.id), cycle_number) == it.amount
    }

    invariant every i in 0..done {
      db.amount_of(keys[i], cycle_number) is none
        or any it in found { it.day == keys[i].1 and it.id == keys[i].2 }
    }

    invariant every j in 0..found.size {
      every i in 0..j { found[i].day != found[j].day or found[i].id != found[j].id }
    }

    if db.top_ups.get(key)?.cycle_number != cycle_number { continue }
    found.push(@top_up(db, key) else continue)
  }

  found
}

pub fn Viewer.top_up(self, db: State, key: (Text, Date, Text)) -> TopUp? {
  saved = try db.top_ups.get(key)
  TopUp { id: key.2, day: key.1, amount: try saved.amount.read(@reader) }
}
