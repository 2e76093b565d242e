// Who may see and do what. Queries and mutations get their rows from these functions, and don't
// test the user themselves.

import calls
import server/backend { Tx, User }
import ../share/cycle { Cycle }
import ./state { Invitation, Plan, State }
import ./wall_clock { wall_time }

// A caller who is on a plan. Only this module can make one, so a query can't skip the check, or ask
// as someone else.
pub check Viewer { pub readonly id: Text, pub readonly plan_id: Text, pub readonly plan: Plan }

// Returns none if the user is on no plan.
pub fn find_viewer(db: State, user: User) -> Viewer? {
  claim if result is some(found) {
    found.id == user.id and db.is_on_plan(user.id, found.plan_id)
  }

  plan_id = (try db.memberships.get(user.id)).plan_id
  Viewer { id: user.id, plan_id, plan: try db.plans.get(plan_id) }
}

pub fn member(db: State, user: User) -> Viewer {
  find_viewer(db, user) else fail calls.not_found("You aren't on a plan.")
}

pub fn holder(db: State, user: User) -> Viewer {
  viewer = member(db, user)
  if not viewer.is_holder() { fail calls.forbidden("Only the account holder can do that.") }
  viewer
}

pub fn Viewer.is_holder(self) -> Bool { @plan.holder_id == @id }

// The cycle that's running now, which may not have been saved yet.
pub fn Viewer.cycle(self, db: State, now: Moment) -> Cycle {
  latest = db.cycles.get(@plan_id) else panic("a plan starts with a cycle")
  latest.as_of(wall_time(now, @plan.terms.zone).day, @plan.terms)
}

// Fails unless `person_id` is someone else on the viewer's plan.
pub fn Viewer.check_relative(self, db: State, person_id: Str) {
  if person_id == @id { fail calls.invalid("Choose someone other than yourself.") }
  if not db.is_on_plan(person_id, @plan_id) { fail calls.not_found("They aren't on your plan.") }
}

pub fn Viewer.member_ids(self, db: State) -> List<Text> {
  db.memberships.all_with_key(it => it.plan, @plan_id).keys()
}

// The plan's unanswered invitations, by id.
pub fn Viewer.invitations(self, db: State) -> Map<Text, Invitation> {
  db.invitations.all_with_key(it => it.plan, @plan_id).to_map()
}

pub fn own_invitation(db: State, tx: Tx, id: Str) -> Invitation {
  if db.invitations.get(id) is some(invitation) and invitation.email == state.address_of(tx) {
    return invitation
  }

  fail calls.not_found("That invitation has been withdrawn.")
}

pub fn check_on_no_plan(db: State, user: User) {
  if db.memberships.has(user.id) {
    fail calls.invalid("You're already on a plan. Leave it before you take up another.")
  }
}
