// Starting a plan, and its terms.
import calls
import tzdata
import server/backend { Tx, User }
import ../share/terms { Terms }
import ./access
import ./state { Membership, Plan, State }

// Returns none for someone who is on no plan.
export query my_terms(user: User, db: State) -> Terms? { access.find_viewer(db, user)?.plan.terms }

export query zone_names(_user: User) -> List<Text> { tzdata.names() }

// Whoever starts a plan is its account holder.
export mutation start(user: User, edit db: State, edit tx: Tx, terms: Terms) {
  access.check_on_no_plan(db, user)
  check_zone(terms.zone)
  plan_id = tx.new_id()
  db.plans.insert(plan_id, Plan { holder_id: user.id, terms })
  db.memberships.insert(user.id, Membership { plan_id })
}

fn check_zone(name: Str) {
  if tzdata.load(name) is none {
    fail calls.invalid("Choose a time zone from the list.", field: "zone")
  }
}
