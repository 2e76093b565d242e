// How the saved rows agree with one another. `State.invariants` asks each of these after every
// change, and of all the rows when a new release starts. state.tests breaks each on purpose.
import time { Date }
import ./state { State }

// What the proofs of the rules may take for granted. The first three invariants add up to this.
pub spec fn is_valid(db: State) -> Bool {
  cycles_have_plans(db)
    and past_cycles_are_earlier(db)
    and no_readings_are_ahead(db)
    and no_top_ups_stray(db)
}

pub spec fn cycles_have_plans(db: State) -> Bool {
  every plan_id: Text {
    if db.cycles.row(plan_id) is some(cycle) {
      db.plans.row(plan_id) is some(plan) and plan.terms.renews_on(cycle.renews)
    }
  }
}

pub spec fn past_cycles_are_earlier(db: State) -> Bool {
  every key: (Text, Int) {
    if db.past_cycles.row(key) is some(past) {
      db.cycles.row(key.0) is some(cycle) and past.number == key.1 and key.1 < cycle.number
    }
  }
}

pub spec fn no_readings_are_ahead(db: State) -> Bool {
  every key: (Text, Int, Text) {
    if db.tallies.row(key) is not none {
      db.cycles.row(key.0) is some(cycle) and key.1 <= cycle.number
    }
  }
}

pub spec fn no_top_ups_stray(db: State) -> Bool {
  every key: (Text, Date, Text) { is_placed(db, key) }
}

// The top-up counts in one cycle, whose dates hold its day. That's the latest, if its dates do.
pub spec fn is_placed(db: State, key: (Text, Date, Text)) -> Bool {
  top_up = db.top_ups.row(key) else return true
  latest = db.cycles.row(key.0) else return false
  if key.1 >= latest.renews { return false }
  if latest.starts <= key.1 {
    top_up.cycle_number == latest.number
  } else {
    db.past_cycles.row((key.0, top_up.cycle_number)) is some(closed)
      and closed.starts <= key.1 < closed.renews
  }
}

pub proof fn new_state_is_valid() { claim is_valid(State {}) }

// This and the next two invariants are inline, so that the proof of a start can see in.
pub inline fn cycles_end_on_renewal_days(before: State, after: State) -> Bool {
  after.plans.all_changes(before.plans, (plan_id, _, _) => ends_on_renewal_day(after, plan_id))
    and after.cycles.all_changes(
      before.cycles,
      (plan_id, _, _) => ends_on_renewal_day(after, plan_id),
    )
}

fn ends_on_renewal_day(db: State, plan_id: Str) -> Bool {
  cycle = db.cycles.get(plan_id) else return true
  db.plans.get(plan_id) is some(plan) and plan.terms.renews_on(cycle.renews)
}

// So a new cycle's number is never a past one's, and it starts with no readings.
pub inline fn latest_cycle_has_highest_number(before: State, after: State) -> Bool {
  past_are_lower =
    after.past_cycles.all_changes(before.past_cycles, (key, _, _) => is_earlier(after, key))
  none_are_ahead =
    after.tallies.all_changes(before.tallies, (key, _, _) => is_not_ahead(after, key))
  none_went_back = after.cycles.all_changes(before.cycles, (plan_id, old_cycle, new_cycle) => {
    earlier = old_cycle else return true
    if new_cycle is some(cycle) { return cycle.number >= earlier.number }
    not has_cycle_rows(after, plan_id)
  })

  past_are_lower and none_are_ahead and none_went_back
}

fn has_cycle_rows(db: State, plan_id: Str) -> Bool {
  claim result or every key: (Text, Int) { key.0 != plan_id or db.past_cycles.row(key) is none }
  claim result or every key: (Text, Int, Text) { key.0 != plan_id or db.tallies.row(key) is none }

  db.past_cycles.count_under(plan_id) > 0 or db.tallies.count_under(plan_id) > 0
}

fn is_earlier(db: State, key: (Text, Int)) -> Bool {
  past = db.past_cycles.get(key) else return true
  db.cycles.get(key.0) is some(cycle) and past.number == key.1 and key.1 < cycle.number
}

fn is_not_ahead(db: State, key: (Text, Int, Text)) -> Bool {
  not db.tallies.has(key) or (db.cycles.get(key.0) is some(cycle) and key.1 <= cycle.number)
}

pub inline fn top_ups_are_in_their_cycles(before: State, after: State) -> Bool {
  after.top_ups.all_changes(before.top_ups, (key, _, _) => after.holds_top_up(key))
    and after.cycles.all_changes(before.cycles, (id, _, _) => after.stray_top_up(id) is none)
    and after.past_cycles.all_changes(before.past_cycles, (key, old_cycle, _) => {
      old_cycle is none or after.stray_top_up(key.0) is none
    })
}

// Those above already see to its cycles, readings and top-ups.
pub fn closed_plans_leave_nothing(before: State, after: State) -> Bool {
  after.plans.all_changes(before.plans, (plan_id, _, plan) => {
    plan is not none
      or (after.memberships.count_by(it => it.plan, plan_id) == 0
        and after.invitations.count_by(it => it.plan, plan_id) == 0
        and after.departures.count_under(plan_id) == 0
        and after.heavy_days.count_under(plan_id) == 0
        and after.starting_figures.count_under(plan_id) == 0)
  })
}
