// These tests break each rule in `State.rules` on purpose. The mutations never do, so nothing else
// would notice if a rule were weakened or removed.

const family_terms = Terms { name: "Family", allowance: 31, renewal_day: 1, zone: "UTC" }

// Ann holds the plan "p", and Bo is on it. Cy is on no plan.
fn family() -> State {
  var db = State {}
  db.plans.insert("p", Plan { holder_id: "ann", terms: family_terms })
  for user_id in ["ann", "bo"] { db.memberships.insert(user_id, Membership { plan_id: "p" }) }
  db
}

// Returns whether the rules let `user_id` make this edit to the family.
fn is_allowed(user_id: Str, role: Int = 0, make_edit: fn(edit State)) -> Bool {
  before = family()
  var after = copy before, tx = saved_state.fake_tx(user_id, Moment.epoch(), role)
  make_edit(edit after)
  saved_state.run_rules(before, after, edit tx)
  tx.broken_rule is none
}

test "only staff can set someone else's name" {
  expect is_allowed("ann", db => db.names.put("ann", "Ann"))
  expect not is_allowed("bo", db => db.names.put("ann", "Ann"))
  expect is_allowed("bo", Role.staff.rank(), db => db.names.put("ann", "Ann"))
}

test "only the account holder changes a plan" {
  bigger = Plan { holder_id: "ann", terms: Terms { ..family_terms, allowance: 50 } }
  expect is_allowed("ann", db => db.plans.put("p", bigger))
  expect not is_allowed(each("bo", "cy"), db => db.plans.put("p", bigger))
  expect not is_allowed("bo", db => db.plans.put("p", Plan { ..bigger, holder_id: "bo" }))
}

test "nobody lets themselves onto a plan, or is put on one" {
  expect not is_allowed(each("ann", "cy"), db => {
    db.memberships.put("cy", Membership { plan_id: "p" })
  })
}
