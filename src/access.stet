// Who may see and do what. Queries and mutations get their rows from these functions, and don't
// test the user themselves.

import calls
import server/backend { User }
import ./state { Plan, State }

// A caller who is on a plan. Only this module can make one, so a query can't skip the check, or ask
// as someone else.
pub check Viewer { pub readonly id: Text, pub readonly plan_id: Text, pub readonly plan: Plan }

// Returns none if the user is on no plan.
pub fn find_viewer(db: State, user: User) -> Viewer? {
  claim if result is some(found) {
    found.id == user.id and db.is_on_plan(user.id, found.plan_id)
  }

  plan_id = (try db.memberships.get(user.id)).plan_id
  Viewer { id: user.id, plan_id, plan: try db.plans.get(plan_id) }
}

pub fn check_on_no_plan(db: State, user: User) {
  if db.memberships.has(user.id) {
    fail calls.invalid("You're already on a plan. Leave it before you take up another.")
  }
}
