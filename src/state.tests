// These tests break each rule in `State.rules` on purpose. The mutations never do, so nothing else
// would notice if a rule were weakened or removed.

import ../share/cycle { cycle_around, date }
import ../share/gigabytes { Total }
import ./tally { Reading }
import ./wall_clock { WallTime }

const family_terms = Terms { name: "Family", allowance: 31, renewal_day: 1, zone: "UTC" }

fn march() -> Cycle { cycle_around(date("2027-03-01"), family_terms, 2) }

fn reading(total: Total, day: Str) -> Reading {
  Reading {
    total,
    taken: WallTime { day: date(day), hour: 0 },
    entered_at: date(day).start_of_day(),
  }
}

fn row_of(readings: [Reading]) -> Private<Tally> { Private("p", Tally { readings }) }

// Ann holds the plan "p", and Bo is on it, with one reading. Cy is on no plan.
fn family() -> State {
  var db = State {}
  db.plans.insert("p", Plan { holder_id: "ann", terms: family_terms })
  for user_id in ["ann", "bo"] { db.memberships.insert(user_id, Membership { plan_id: "p" }) }
  db.cycles.insert("p", march())
  db.past_cycles.insert(("p", 1), cycle_around(date("2027-02-01"), family_terms, 1))
  db.tallies.insert(("p", 2, "bo"), row_of([reading(3, "2027-03-05")]))
  db
}

// Returns whether the rules let `user_id` make this edit to the family.
fn is_allowed(
  user_id: Str,
  role: Int = 0,
  on: Str = "2027-03-10",
  make_edit: fn(edit State),
) -> Bool {
  before = family()
  var after = copy before, tx = saved_state.fake_tx(user_id, date(on).start_of_day(), role)
  make_edit(edit after)
  saved_state.run_rules(before, after, edit tx)
  tx.broken_rule is none
}

test "only staff can set someone else's name" {
  expect is_allowed("ann", db => db.names.put("ann", "Ann"))
  expect not is_allowed("bo", db => db.names.put("ann", "Ann"))
  expect is_allowed("bo", Role.staff.rank(), db => db.names.put("ann", "Ann"))
}

test "only the account holder changes a plan" {
  bigger = Plan { holder_id: "ann", terms: Terms { ..family_terms, allowance: 50 } }
  expect is_allowed("ann", db => db.plans.put("p", bigger))
  expect not is_allowed(each("bo", "cy"), db => db.plans.put("p", bigger))
  expect not is_allowed("bo", db => db.plans.put("p", Plan { ..bigger, holder_id: "bo" }))
}

test "nobody lets themselves onto a plan, or is put on one" {
  expect not is_allowed(each("ann", "cy"), db => {
    db.memberships.put("cy", Membership { plan_id: "p" })
  })
}

test "a member can only move a cycle on, once it has ended" {
  expect is_allowed("ann", db => db.cycles.put("p", Cycle { ..march(), allowance: 50 }))
  expect not is_allowed("bo", db => db.cycles.put("p", Cycle { ..march(), allowance: 50 }))

  april = cycle_around(date("2027-04-01"), family_terms, 3)
  expect not is_allowed("bo", db => db.save_cycle("p", april))
  expect is_allowed("bo", on: "2027-04-01", db => db.save_cycle("p", april))
}

test "a past cycle never changes" {
  expect not is_allowed("ann", db => db.past_cycles.put(("p", 1), march()))
  expect not is_allowed("ann", db => db.past_cycles.remove(("p", 1)))
}

test "only the account holder invites someone" {
  invitation = Invitation { plan_id: "p", name: "Cy", email: "cy@example.com" }
  expect is_allowed("ann", db => db.invitations.put("i", invitation))
  expect not is_allowed(each("bo", "cy"), db => db.invitations.put("i", invitation))
}

test "only they or the account holder take someone off a plan" {
  expect is_allowed(each("ann", "bo"), db => db.memberships.remove("bo"))
  expect not is_allowed("cy", db => db.memberships.remove("bo"))
}

test "the account holder is always on the plan" {
  expect not is_allowed("ann", db => db.memberships.remove("ann"))
  expect not is_allowed("ann", db => db.plans.put("p", Plan {
    holder_id: "cy",
    terms: family_terms,
  }))

  expect is_allowed("ann", db => db.plans.put("p", Plan { holder_id: "bo", terms: family_terms }))
}

test "people only enter their own readings, on their own plan" {
  both = row_of([reading(3, "2027-03-05"), reading(4, "2027-03-10")])
  expect is_allowed("bo", db => db.tallies.put(("p", 2, "bo"), both))
  expect not is_allowed("ann", db => db.tallies.put(("p", 2, "bo"), both))
  expect not is_allowed("cy", db => db.tallies.put(("p", 2, "cy"), both))
}

test "a reading is only saved in the cycle that it was taken in" {
  expect is_allowed("ann", db => db.tallies.put(("p", 2, "ann"), row_of([
    reading(1, "2027-03-01"),
  ])))
  outside = row_of([reading(1, each("2027-02-28", "2027-04-01"))])
  expect not is_allowed("ann", db => db.tallies.put(("p", each(1, 2, 3), "ann"), outside))
}

test "new dates never carry a reading into another cycle" {
  expect is_allowed("ann", db => db.cycles.put("p", Cycle {
    ..march(),
    starts: date("2027-03-05"),
  }))

  later = Cycle { ..march(), starts: date("2027-03-06") }
  expect not is_allowed("ann", db => db.cycles.put("p", later))
}

test "a reading that's an hour old is never changed or removed" {
  replaced = each(row_of([]), row_of([reading(2, "2027-03-05")]))
  expect is_allowed("bo", on: "2027-03-05", db => db.tallies.put(("p", 2, "bo"), replaced))
  expect not is_allowed("bo", db => db.tallies.put(("p", 2, "bo"), replaced))
}

const film = HeavyDay { extra: 3, note: "A film", from_hour: 0 }

test "people only flag their own heavy days, on their own plan" {
  day = date("2027-03-12")
  expect is_allowed("bo", db => db.heavy_days.put(("p", day, "bo"), Private("p", film)))
  expect not is_allowed("ann", db => db.heavy_days.put(("p", day, "bo"), Private("p", film)))
  expect not is_allowed("cy", db => db.heavy_days.put(("p", day, "cy"), Private("p", film)))
}

test "closing a plan leaves none of its rows" {
  var db = family()
  db.heavy_days.put(("p", date("2027-03-12"), "bo"), Private("p", film))
  db.delete_plan("p")
  expect db.heavy_days.size() == 0
  expect db.plans.size() + db.cycles.size() + db.past_cycles.size() + db.tallies.size() == 0
}
