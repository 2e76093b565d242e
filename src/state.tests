// These tests break each rule in `State.rules` on purpose. The mutations never do, so nothing else
// would notice if a rule were weakened or removed.

import ../share/cycle { cycle_around, date }
import ../share/gigabytes { Counter, Total }
import ./helpers { family_terms }
import ./tally { Reading }
import ./wall_clock { WallTime }

pub fn march() -> Cycle { cycle_around(date("2027-03-01"), family_terms, 2) }

fn reading(total: Total, day: Str) -> Reading {
  Reading {
    total,
    taken: WallTime { day: date(day), hour: 0 },
    entered_at: date(day).start_of_day(),
  }
}

fn row_of(readings: [Reading]) -> Private<Tally> { Private("p", Tally { readings }) }

// Ann holds the plan "p", and Bo is on it, with one reading. Cy is on no plan.
pub fn family() -> State {
  var db = State {}
  db.plans.insert("p", Plan { holder_id: "ann", terms: family_terms })
  for user_id in ["ann", "bo"] { db.memberships.insert(user_id, Membership { plan_id: "p" }) }
  db.cycles.insert("p", march())
  db.past_cycles.insert(("p", 1), cycle_around(date("2027-02-01"), family_terms, 1))
  db.tallies.insert(("p", 2, "bo"), row_of([reading(3, "2027-03-05")]))
  db
}

// Returns the name of the first rule that `user_id` would break by making this edit to the family.
// The tests compare names, so that one rule can't cover for another that has been weakened.
fn broken_rule(
  user_id: Str,
  role: Int = 0,
  on: Str = "2027-03-10",
  from: State = family(),
  make_edit: fn(edit State),
) -> Text? {
  var after = copy from, tx = saved_state.fake_tx(user_id, date(on).start_of_day(), role)
  make_edit(edit after)
  saved_state.run_rules(from, after, edit tx)
  tx.broken_rule.map(broken => "{broken.text()}")
}

test "only staff can set someone else's name" {
  expect broken_rule("ann", db => db.names.put("ann", "Ann")) is none
  expect broken_rule("bo", db => db.names.put("ann", "Ann"))
    == "only staff can set someone else's name"
  expect broken_rule("bo", Role.staff.rank(), db => db.names.put("ann", "Ann")) is none
}

// ## Plans and their people

// Saves new terms, and the cycle that they put March 10 in.
fn set_terms(edit db: State, terms: Terms, number: Int = 2) {
  db.plans.put("p", Plan { holder_id: "ann", terms })
  db.save_cycle("p", cycle_around(date("2027-03-10"), terms, number))
}

const bigger = Terms { ..family_terms, allowance: 50 }

test "only the account holder changes a plan" {
  rule = "only the account holder changes a plan"
  expect broken_rule("ann", db => set_terms(edit db, bigger)) is none
  expect broken_rule(each("bo", "cy"), db => set_terms(edit db, bigger)) == rule
  expect broken_rule("bo", db => db.plans.put("p", Plan { holder_id: "bo", terms: bigger })) == rule
}

test "a plan is only closed once its holder is alone on it" {
  rule = "a plan is only closed once its holder is alone on it"
  is_bo_removed_too = each(false, true)
  expect broken_rule("ann", db => {
    if is_bo_removed_too { db.memberships.remove("bo") }
    close(edit db)
  }) == rule

  var alone = family()
  alone.memberships.remove("bo")
  expect broken_rule("ann", from: alone, db => close(edit db)) is none
}

test "closing a plan leaves none of its rows" {
  var db = family()
  db.heavy_days.put(("p", date("2027-03-12"), "bo"), Private("p", film))
  db.top_ups.put(march_top_up, saved_top_up(2))
  db.starting_figures.put(("p", "bo"), starting_figure_for("bo"))
  db.delete_plan("p")
  expect db.heavy_days.size() == 0 and db.top_ups.size() == 0 and db.starting_figures.size() == 0
  expect db.plans.size() + db.cycles.size() + db.past_cycles.size() + db.tallies.size() == 0
}

fn close(edit db: State) {
  db.memberships.remove("ann")
  db.delete_plan("p")
}

test "nobody lets themselves onto a plan, or is put on one" {
  joined = Membership { plan_id: each("p", "nobody's") }
  expect broken_rule(each("ann", "cy"), db => db.memberships.put("cy", joined))
    == "nobody gets onto a plan unless they start it or accept"
}

const invitation = Invitation { plan_id: "p", name: "Di", email: "di@example.com" }

test "only the account holder invites someone" {
  expect broken_rule("ann", db => db.invitations.put("i", invitation)) is none
  expect broken_rule(each("bo", "cy"), db => db.invitations.put("i", invitation))
    == "only the account holder invites someone"
}

test "only the account holder ends an invitation, unless it's accepted" {
  rule = "only the account holder ends an invitation, unless it's accepted"
  var inviting = family()
  inviting.invitations.insert("i", invitation)
  expect broken_rule("ann", from: inviting, db => db.invitations.remove("i")) is none
  expect broken_rule(each("bo", "cy"), from: inviting, db => db.invitations.remove("i")) == rule

  declined = Invitation { ..invitation, is_declined: true }
  expect broken_rule("bo", from: inviting, db => db.invitations.put("i", declined)) == rule

  // Nor can another plan's holder save their own over it.
  inviting.plans.insert("q", held_by("cy"))
  theirs = Invitation { ..invitation, plan_id: "q" }
  expect broken_rule("cy", from: inviting, db => db.invitations.put("i", theirs)) == rule
}

// These users have no accounts, so an empty address is theirs.
test "whoever is invited can accept or decline, and nothing else" {
  (open, joined) = (Invitation { ..invitation, email: "" }, Membership { plan_id: "p" })
  declined = Invitation { ..open, is_declined: true }
  var inviting = family()
  inviting.invitations.insert("i", open)
  expect broken_rule("cy", from: inviting, db => db.invitations.put("i", declined)) is none
  expect broken_rule("cy", from: inviting, db => {
    db.invitations.remove("i")
    db.memberships.put("cy", joined)
  }) is none

  expect broken_rule("cy", from: inviting, db => db.invitations.remove("i"))
    == "only the account holder ends an invitation, unless it's accepted"
  renamed = Invitation { ..declined, name: "Cy" }
  expect broken_rule("cy", from: inviting, db => db.invitations.put("i", renamed))
    == "only the account holder invites someone"

  inviting.invitations.put("i", declined)
  expect broken_rule("cy", from: inviting, db => db.invitations.put("i", open))
    == "only the account holder invites someone"
  expect broken_rule("cy", from: inviting, db => db.memberships.put("cy", joined))
    == "nobody gets onto a plan unless they start it or accept"
}

test "only they or the account holder take someone off a plan" {
  expect broken_rule(each("ann", "bo"), db => take_off(edit db, "bo")) is none
  expect broken_rule("cy", db => take_off(edit db, "bo"))
    == "only they or the account holder take someone off a plan"
}

fn departure(day: Str = "2027-03-10") -> Departure {
  Departure { at: date(day).start_of_day(), headcount: 2 }
}

fn take_off(edit db: State, user_id: Str, on: Str = "2027-03-10") {
  db.memberships.remove(user_id)
  db.departures.put(("p", user_id), departure(on))
}

test "the hour that someone leaves is saved, and then stands" {
  rule = "the hour that someone leaves is saved, and then stands"
  expect broken_rule("bo", db => db.memberships.remove("bo")) == rule
  expect broken_rule("bo", db => take_off(edit db, "bo", on: "2027-03-09")) == rule

  var alone = family()
  take_off(edit alone, "bo", on: "2027-03-09")
  expect broken_rule("ann", from: alone, db => db.departures.remove(("p", "bo"))) == rule
  key = each(("p", "ann"), ("p", "bo"), ("p", "cy"), ("nobody's", "cy"))
  expect broken_rule("ann", from: alone, db => db.departures.put(key, departure())) == rule
}

fn held_by(holder_id: Str) -> Plan { Plan { holder_id, terms: family_terms } }

test "the account holder is always on the plan" {
  rule = "the account holder is always on the plan"
  expect broken_rule("ann", db => take_off(edit db, "ann")) == rule
  expect broken_rule("ann", db => db.plans.put("p", held_by("cy"))) == rule
  expect broken_rule("ann", db => db.plans.put("p", held_by("bo"))) is none
}

// ## Cycles

test "a member can only move a cycle on, once it has ended" {
  rule = "only the account holder changes a cycle's dates or allowance"
  expect broken_rule("bo", db => db.cycles.put("p", Cycle { ..march(), allowance: 50 })) == rule

  april = cycle_around(date("2027-04-01"), family_terms, 3)
  expect broken_rule("bo", db => db.save_cycle("p", april)) == rule
  expect broken_rule("bo", on: "2027-04-01", db => db.save_cycle("p", april)) is none
}

test "a past cycle doesn't change while the first day stands" {
  rule = "a past cycle only changes by giving up days to an earlier first day"
  expect broken_rule("ann", db => db.past_cycles.put(("p", 1), march())) == rule
  expect broken_rule("ann", db => db.past_cycles.remove(("p", 1))) == rule
}

test "only the cycle that was running becomes a past one" {
  rule = "only the cycle that was running becomes a past one"
  january = cycle_around(date("2027-01-01"), family_terms, 0)
  made_up = each(january, march())
  expect broken_rule(each("ann", "cy"), db => db.past_cycles.put(("p", made_up.number), made_up))
    == rule
}

test "new dates never carry a reading into another cycle" {
  expect broken_rule("ann", db => set_terms(edit db, Terms { ..family_terms, renewal_day: 5 }))
    is none
  expect broken_rule("ann", db => set_terms(edit db, Terms { ..family_terms, renewal_day: 6 }))
    == "new dates never carry a reading into another cycle"
}

test "a cycle is saved with today's dates, by its plan's terms" {
  rule = "a cycle is saved with today's dates, by its plan's terms"

  // The first would end at once, and the board would go on to March again with no readings.
  wrong = each(Cycle { ..march(), renews: date("2027-03-10") }, Cycle { ..march(), allowance: 50 })
  expect broken_rule("ann", db => db.cycles.put("p", wrong)) == rule
  expect broken_rule("ann", db => db.cycles.remove("p")) == rule
  expect broken_rule("cy", db => db.cycles.put("nobody's", march())) == rule
  expect broken_rule("ann", db => db.plans.put("p", Plan { holder_id: "ann", terms: bigger }))
    == rule
}

test "a cycle only closes when it's over, or has readings and gets a later first day" {
  rule = "a cycle only closes when it's over, or has readings and gets a later first day"
  (fifth, sixth) = (Terms { ..bigger, renewal_day: 5 }, Terms { ..bigger, renewal_day: 6 })
  for later in [fifth, sixth] {
    expect broken_rule("ann", db => set_terms(edit db, later, number: 3)) is none
  }

  // A new number for the very same dates, or for earlier ones that still have Bo's reading.
  for terms in [family_terms, Terms { ..bigger, renewal_day: 20 }] {
    expect broken_rule("ann", db => set_terms(edit db, terms, number: 3)) == rule
  }

  // A later first day for a cycle that has no readings.
  var unread = family()
  unread.tallies.remove(("p", 2, "bo"))
  expect broken_rule("ann", from: unread, db => set_terms(edit db, fifth, number: 3)) == rule

  // A past cycle's number, or one that's older still.
  expect broken_rule("ann", db => set_terms(edit db, sixth, number: each(0, 1))) == rule

  // The cycle that's closed has to be kept.
  april = cycle_around(date("2027-04-01"), family_terms, 3)
  expect broken_rule("bo", on: "2027-04-01", db => db.cycles.put("p", april)) == rule
}

test "no cycle starts over" {
  rule = "no cycle starts over"

  // At midnight on March 1 in UTC, it's still February in Honolulu.
  honolulu = Terms { ..family_terms, zone: "Pacific/Honolulu" }
  var unread = family()
  unread.tallies.remove(("p", 2, "bo"))
  expect broken_rule("ann", on: "2027-03-01", from: unread, db => {
    db.plans.put("p", Plan { holder_id: "ann", terms: honolulu })
    db.save_cycle("p", cycle_around(date("2027-02-28"), honolulu, 2))
  }) == rule

  // The holder has started afresh from March 6, and goes back to the 1st.
  var restarted = family()
  set_terms(edit restarted, Terms { ..family_terms, renewal_day: 6 }, number: 3)
  expect broken_rule("ann", from: restarted, db => set_terms(edit db, family_terms, number: 3))
    == rule
  expect broken_rule("ann", from: restarted, db => {
    set_terms(edit db, Terms { ..family_terms, renewal_day: 7 }, number: 3)
  }) is none

  // With no February saved, it's the renewal to come that would repeat March.
  var young = copy restarted
  young.past_cycles.remove(("p", 1))
  expect broken_rule("ann", on: "2027-03-01", from: young, db => {
    db.plans.put("p", Plan { holder_id: "ann", terms: honolulu })
    db.save_cycle("p", cycle_around(date("2027-02-28"), honolulu, 3))
  }) == rule
}

// An earlier release could save this, and the family mustn't be locked out by it.
test "a plan whose cycle did start over can still be used" {
  var repeated = family()
  repeated.save_cycle("p", Cycle { ..march(), number: 3 })
  expect invariants.cycles_end_on_renewal_days(State {}, repeated)
  expect invariants.latest_cycle_has_highest_number(State {}, repeated)
  expect broken_rule("ann", from: repeated, db => set_terms(edit db, bigger, number: 3)) is none
  april = cycle_around(date("2027-04-01"), family_terms, 4)
  expect broken_rule("bo", on: "2027-04-01", from: repeated, db => db.save_cycle("p", april))
    is none
}

// ## Readings

test "people only enter their own readings, on their own plan" {
  rule = "people only enter their own readings"
  both = row_of([reading(3, "2027-03-05"), reading(4, "2027-03-10")])
  expect broken_rule("bo", db => db.tallies.put(("p", 2, "bo"), both)) is none
  expect broken_rule("ann", db => db.tallies.put(("p", 2, "bo"), both)) == rule
  expect broken_rule("cy", db => db.tallies.put(("p", 2, "cy"), both)) == rule
}

test "a reading is only saved in the cycle that it was taken in" {
  rule = "a reading is only saved in the cycle that it was taken in"
  inside = row_of([reading(1, "2027-03-01")])
  expect broken_rule("ann", on: "2027-03-01", db => db.tallies.put(("p", 2, "ann"), inside)) is none
  outside = row_of([reading(1, each("2027-02-28", "2027-04-01"))])
  expect broken_rule("ann", db => db.tallies.put(("p", each(1, 2, 3), "ann"), outside)) == rule
}

// Returns the rule that Bo breaks by saving these as his readings.
fn broken_by_readings(on: Str, readings: [Reading]) -> Text? {
  broken_rule("bo", on: on, db => db.tallies.put(("p", 2, "bo"), row_of(readings)))
}

test "a reading is never dated later than now" {
  (first, fresh) = (reading(3, "2027-03-05"), reading(4, "2027-03-10"))
  backdated = Reading { ..fresh, taken: WallTime { day: date("2027-03-09"), hour: 23 } }
  expect broken_by_readings("2027-03-10", [first, each(fresh, backdated)]) is none

  postdated = each(
    Reading { ..fresh, taken: WallTime { day: date("2027-03-11"), hour: 0 } },
    Reading { ..fresh, taken: WallTime { day: date("2027-03-10"), hour: 1 } },
    Reading { ..fresh, entered_at: fresh.entered_at + 1ms },
    Reading { ..fresh, entered_at: fresh.entered_at - 1ms },
  )
  expect broken_by_readings("2027-03-10", [first, postdated])
    == "a reading is never dated later than now"
}

test "once the date has gone back, a reading is no later than the one before it" {
  first = reading(3, "2027-03-05")
  shared = Reading { ..first, total: 4, entered_at: date("2027-03-04").start_of_day() }
  expect broken_by_readings("2027-03-04", [first, shared]) is none
  later = Reading { ..shared, taken: WallTime { day: first.taken.day, hour: 1 } }
  expect broken_by_readings("2027-03-04", [first, later])
    == "a reading is never dated later than now"
}

test "a reading that's an hour old is never changed or removed" {
  replaced: List<Reading> = each([], [reading(4, "2027-03-05")], [reading(2, "2027-03-05")])
  expect broken_by_readings("2027-03-10", replaced)
    == "a reading that's an hour old is never changed or removed"
}

test "a total only falls when its latest reading is taken back" {
  expect broken_by_readings("2027-03-05", []) is none
  expect broken_by_readings("2027-03-05", [reading(4, "2027-03-05")]) is none
  expect broken_by_readings("2027-03-05", [reading(2, "2027-03-05")])
    == "a total only falls when its latest reading is taken back"
}

// ## Heavy days

const film = HeavyDay { extra: 3, note: "A film", from_hour: 0 }

test "people only flag their own heavy days, on their own plan" {
  (day, row) = (date("2027-03-12"), Private("p", film))
  rule = "people only flag their own heavy days"
  expect broken_rule("bo", db => db.heavy_days.put(("p", day, "bo"), row)) is none
  expect broken_rule("ann", db => db.heavy_days.put(("p", day, "bo"), row)) == rule
  expect broken_rule("cy", db => db.heavy_days.put(("p", day, "cy"), row)) == rule
}

test "a row can only be opened by its own plan" {
  day = date("2027-03-12")
  expect broken_rule("bo", db => db.heavy_days.put(("p", day, "bo"), Private("q", film)))
    == "a heavy day can only be opened by its own plan"
  theirs = Private("q", Tally { readings: [reading(1, "2027-03-10")] })
  expect broken_rule("ann", db => db.tallies.put(("p", 2, "ann"), theirs))
    == "people only enter their own readings"
}

// ## Starting figures

fn starting_figure_for(owner: Str, amount: Counter = 61.4) -> Private<StartingFigure> {
  Private(owner, StartingFigure { amount, day: date("2027-03-01") })
}

test "people only save or clear their own starting figure, on their own plan" {
  rule = "people only save or clear their own starting figure"
  var saved = family()
  saved.starting_figures.put(("p", "bo"), starting_figure_for("bo", 614))
  for user_id in ["ann", "bo", "cy"] {
    broken = if user_id == "bo" { none } else { some(rule) }
    for from in [family(), copy saved] {
      expect broken_rule(user_id, from: from, db => {
        db.starting_figures.put(("p", "bo"), starting_figure_for(user_id))
      }) == broken
    }

    expect broken_rule(user_id, from: saved, db => db.starting_figures.remove(("p", "bo")))
      == broken
  }

  expect broken_rule("cy", db => db.starting_figures.put(("p", "cy"), starting_figure_for("cy")))
    == rule

  // The whole plan could open this one.
  expect broken_rule("bo", db => db.starting_figures.put(("p", "bo"), starting_figure_for("p")))
    == rule
}

test "nobody enters a reading while their starting figure is for another first day" {
  rule = "nobody enters a reading while their starting figure is for another first day"
  day = each("2027-02-01", "2027-03-01", "2027-03-05")
  var saved = family()
  saved.starting_figures.put(("p", "bo"), Private("bo", StartingFigure {
    amount: 10,
    day: date(day),
  }))

  (first, second) = (reading(3, "2027-03-05"), reading(4, "2027-03-05"))
  readings: List<Reading> = each([first, second], [second], [])
  is_allowed = day == "2027-03-01" or readings.is_empty()
  expect broken_rule("bo", on: "2027-03-05", from: saved, db => {
    db.tallies.put(("p", 2, "bo"), row_of(readings))
  }) == if is_allowed { none } else { some(rule) }

  expect broken_rule("ann", from: saved, db => db.tallies.put(("p", 2, "ann"), row_of([
    reading(1, "2027-03-10"),
  ]))) is none
}

// ## Extra data

const march_top_up: (Text, Date, Text) = ("p", date("2027-03-08"), "a")
const february_top_up: (Text, Date, Text) = ("p", date("2027-02-25"), "b")

fn saved_top_up(cycle_number: Int, amount: Bought = 5, owner: Str = "p") -> SavedTopUp {
  SavedTopUp { cycle_number, amount: Private(owner, amount) }
}

fn topped_up() -> State {
  var db = family()
  db.top_ups.insert(march_top_up, saved_top_up(2))
  db.top_ups.insert(february_top_up, saved_top_up(1))
  db
}

test "only the account holder adds or removes a top-up, while its cycle runs" {
  rule = "only the account holder adds or removes a top-up, while its cycle runs"
  for user_id in ["ann", "bo", "cy"] {
    broken = if user_id == "ann" { none } else { some(rule) }
    expect broken_rule(user_id, db => db.top_ups.put(march_top_up, saved_top_up(2))) == broken
    expect broken_rule(user_id, from: topped_up(), db => db.top_ups.remove(march_top_up)) == broken
  }

  expect broken_rule("ann", db => db.top_ups.put(february_top_up, saved_top_up(1))) == rule
  expect broken_rule("ann", db => db.top_ups.put(march_top_up, saved_top_up(2, owner: "q"))) == rule
  expect broken_rule("ann", on: "2027-03-07", db => db.top_ups.put(march_top_up, saved_top_up(2)))
    == rule
  expect broken_rule("ann", from: topped_up(), db => db.top_ups.remove(february_top_up)) == rule
  expect broken_rule("ann", on: "2027-04-01", from: topped_up(), db => {
    db.top_ups.remove(march_top_up)
  }) == rule
}

test "a top-up is never altered, and new dates never lose or double one" {
  slip = each(0..4)
  expect broken_rule("ann", from: topped_up(), db => {
    set_terms(edit db, Terms { ..family_terms, renewal_day: 2 })
    match slip {
      0 => db.top_ups.put(march_top_up, saved_top_up(2, amount: 6))
      1 => db.top_ups.put(march_top_up, saved_top_up(1))
      2 => db.top_ups.remove(march_top_up)
      else => db.top_ups.put(("p", march_top_up.1, "copy"), saved_top_up(2))
    }
  }) == "a top-up is never altered, and new dates never lose or double one"
}

test "a carried-over figure is for one first day, while the setting is on" {
  rule = "a carried-over figure is for one first day, while the setting is on"
  (on, carried) =
    (Plan { ..held_by("ann"), carries_over: true }, Cycle { ..march(), carried_over: 3 })
  expect broken_rule("ann", db => db.cycles.put("p", carried)) == rule

  var carrying = family()
  carrying.plans.put("p", on)
  expect broken_rule("ann", from: carrying, db => db.cycles.put("p", carried)) is none
  expect broken_rule("bo", from: carrying, db => db.cycles.put("p", carried))
    == "only the account holder changes a cycle's dates or allowance"

  carrying.cycles.put("p", carried)
  expect broken_rule("ann", from: carrying, db => db.plans.put("p", held_by("ann"))) == rule
  expect broken_rule("ann", from: carrying, db => {
    terms = Terms { ..family_terms, renewal_day: 2 }
    db.plans.put("p", Plan { ..on, terms })
    db.cycles.put("p", Cycle { ..cycle_around(date("2027-03-10"), terms, 2), carried_over: 3 })
  }) == rule
}

test "a top-up counts in a cycle whose dates hold its day" {
  before = topped_up()
  expect invariants.top_ups_are_in_their_cycles(State {}, before)
  var db = copy before
  match each(0..6) {
    0 => db.top_ups.put(march_top_up, saved_top_up(1))
    1 => db.top_ups.put(february_top_up, saved_top_up(2))
    2 => db.top_ups.put(("p", date("2027-04-01"), "c"), saved_top_up(2))
    3 => db.cycles.put("p", Cycle { ..march(), starts: date("2027-03-09") })
    4 => db.past_cycles.put(("p", 1), february("2027-02-25"))
    else => db.past_cycles.remove(("p", 1))
  }

  expect not invariants.top_ups_are_in_their_cycles(before, db)
}

// ## Invariants
// The rules above would refuse the first two's changes, so they test rows as a start finds them.

test "a cycle ends on its plan's renewal day" {
  var db = family()
  expect invariants.cycles_end_on_renewal_days(State {}, db)
  db.cycles.put(each("p", "nobody's"), Cycle { ..march(), renews: date("2027-03-31") })
  expect not invariants.cycles_end_on_renewal_days(State {}, db)
}

test "a plan's latest cycle has its highest number" {
  var db = family()
  expect invariants.latest_cycle_has_highest_number(State {}, db)
  match each(0..3) {
    0 => db.past_cycles.put(("p", 2), march())
    1 => db.past_cycles.put(("p", 0), march())
    else => db.tallies.put(("p", 3, "bo"), row_of([reading(1, "2027-04-01")]))
  }

  expect not invariants.latest_cycle_has_highest_number(State {}, db)
}

test "a closed plan leaves nothing behind" {
  var alone = family()
  take_off(edit alone, "bo")
  alone.invitations.insert("i", invitation)
  alone.heavy_days.insert(("p", date("2027-03-12"), "ann"), Private("p", film))
  alone.starting_figures.insert(("p", "bo"), starting_figure_for("bo"))
  expect broken_rule("ann", from: alone, db => close(edit db)) is none

  left_behind = each(0..5)
  expect broken_rule("ann", from: alone, db => {
    close(edit db)
    match left_behind {
      0 => db.memberships.put("ann", Membership { plan_id: "p" })
      1 => db.invitations.put("i", invitation)
      2 => db.departures.put(("p", "bo"), departure())
      3 => db.starting_figures.put(("p", "bo"), starting_figure_for("bo"))
      else => db.heavy_days.put(("p", date("2027-03-12"), "ann"), Private("p", film))
    }
  }) == "a closed plan leaves nothing behind"
}

// ## An earlier first day

// Bo also read twice in February, on either side of the 20th.
fn with_february() -> State {
  var db = family()
  db.tallies.insert(("p", 1, "bo"), row_of([reading(1, "2027-02-10"), reading(2, "2027-02-25")]))
  db
}

fn february(renews: Str) -> Cycle {
  Cycle { number: 1, starts: date("2027-02-01"), renews: date(renews), allowance: 31 }
}

// Returns the rule that's broken if `user_id` moves the first day to February 20, with this slip.
fn broken_by_slip(user_id: Str = "ann", slip: fn(edit State)) -> Text? {
  broken_rule(user_id, from: with_february(), db => {
    set_terms(edit db, Terms { ..family_terms, renewal_day: 20 })
    db.past_cycles.put(("p", 1), february("2027-02-20"))
    db.tallies.put(("p", 1, "bo"), row_of([reading(1, "2027-02-10")]))
    db.tallies.put(("p", 2, "bo"), row_of([reading(2, "2027-02-25"), reading(3, "2027-03-05")]))
    slip(edit db)
  })
}

test "only the account holder brings readings back" {
  expect broken_by_slip(_ => {}) is none
  expect broken_by_slip(user_id: "bo", _ => {}) == "only the account holder changes a plan"
}

test "an earlier first day never alters, loses or doubles a reading" {
  rule = "an earlier first day never alters, loses or doubles a reading"
  (back, own) = (reading(2, "2027-02-25"), reading(3, "2027-03-05"))
  wrong: List<Reading> = each(
    [own],
    [back],
    [back, back, own],
    [Reading { ..back, total: 2.5 }, own],
    [Reading { ..back, entered_at: own.entered_at }, own],
  )
  expect broken_by_slip(db => db.tallies.put(("p", 2, "bo"), row_of(wrong))) == rule
  expect broken_by_slip(db => db.tallies.put(("p", 2, "ann"), row_of([back]))) == rule
}

test "a closed cycle keeps its readings from before an earlier first day" {
  rule = "a closed cycle keeps its readings from before an earlier first day"
  expect broken_by_slip(db => {
    db.tallies.remove(("p", 1, "bo"))
    db.past_cycles.put(("p", 1), Cycle { ..february("2027-02-20"), sets_first_guess: false })
  }) == rule

  expect broken_by_slip(db => db.tallies.put(("p", 2, "ann"), Private("q", Tally {}))) == rule
}

test "a closed cycle ends the day before an earlier first day, and only goes if it's empty" {
  rule = "a past cycle only changes by giving up days to an earlier first day"
  wrong = each(
    february("2027-02-19"),
    Cycle { ..february("2027-02-20"), allowance: 50 },
    Cycle { ..february("2027-02-20"), sets_first_guess: false },
  )
  expect broken_by_slip(db => db.past_cycles.put(("p", 1), wrong)) == rule
  expect broken_by_slip(db => db.past_cycles.remove(("p", 1))) == rule
}

test "a renewal that hasn't been saved isn't taken for an earlier first day" {
  expect broken_rule("bo", on: "2027-04-01", db => db.tallies.put(("p", 2, "bo"), row_of([])))
    == "a reading that's an hour old is never changed or removed"
}
