// Starting a plan, and changing its terms. new_dates.stet moves the running cycle to fit them.
import calls { Edit }
import tzdata
import server/backend { Now, Tx, User }
import ../share/cycle { Cycle, cycle_around }
import ../share/terms { Terms }
import ./access
import ./account
import ./invariants
import ./new_dates { Answer, Outcome }
import ./refused_dates
import ./reopening
import ./rules { EarlierStart }
import ./same_readings
import ./state { Membership, Plan, State }
import ./wall_clock { wall_time }

pub data Overview {
  id: Text,
  terms: Terms,
  carries_over: Bool,
  cycle: Cycle,
  holder_name: Text,
  is_holder: Bool,
}

export query has_plan(user: User, db: State) -> Bool { access.find_viewer(db, user) is not none }

export query overview(user: User, db: State, now: Now) -> Overview {
  viewer = access.member(db, user)
  Overview {
    id: viewer.plan_id,
    terms: viewer.plan.terms,
    carries_over: viewer.plan.carries_over,
    cycle: viewer.cycle(db, now),
    holder_name: account.name_of(db, viewer.plan.holder_id),
    is_holder: viewer.is_holder(),
  }
}

export query zone_names(_user: User) -> List<Text> { tzdata.names() }

// Whoever starts a plan is its account holder.
export mutation start(user: User, edit db: State, edit tx: Tx, terms: Terms) {
  access.check_on_no_plan(db, user)
  check_zone(terms.zone)
  plan_id = tx.new_id()
  db.plans.insert(plan_id, Plan { holder_id: user.id, terms })
  db.memberships.insert(user.id, Membership { plan_id })
  db.cycles.insert(plan_id, cycle_around(wall_time(tx.now, terms.zone).day, terms, 1))
}

// `agreed` is what the holder chose when they were asked. A reading may have come in since.
export mutation set_terms(
  user: User,
  edit db: State,
  edit tx: Tx,
  change: Edit<Terms>,
  agreed: Outcome? = none,
) -> Terms {
  // No reading is altered, lost or doubled.
  claim if succeeds { same_readings.are_kept(old db, db) }

  // If the first day moves earlier, no reading from that day on is left in another cycle.
  claim if succeeds and rules.earlier_start(old db, db, user.id, old tx.now) is some(start) {
    every number: Int, user_id: Text {
      db.cycles.row(start.plan_id)?.number == number
        or every it in db.readings_of(start.plan_id, number, user_id) { it.taken.day < start.day }
    }
  }

  // Unless they agree to close it, the cycle keeps its number, and so its readings.
  claim if succeeds and agreed != :closes_cycle and (old db).memberships.row(user.id) is some(own) {
    (old db).plans.row(own.plan_id) is some(plan)
      and (old db).cycles.row(own.plan_id) is some(saved)
      and db.cycles.row(own.plan_id)?.number
        == saved.as_of(wall_time(old tx.now, plan.terms.zone).day, plan.terms).number
  }

  // No total is given a later first day than it was typed for, unless they say that it was wrong.
  claim if succeeds
      and agreed != :keeps_readings
      and (old db).memberships.row(user.id) is some(own) {
    (old db).cycles.row(own.plan_id) is some(saved)
      and db.cycles.row(own.plan_id) is some(next)
      and (next.number != saved.number
        or next.starts <= saved.starts
        or every user_id: Text { db.readings_of(own.plan_id, next.number, user_id).is_empty() })
  }

  // Nobody joins or leaves, and no plan changes hands. Without these, the prover gives up on the
  // rules that come after `holder_stays_on_plan`.
  claim identical(db.memberships, (old db).memberships)
  claim every plan_id: Text {
    db.plans.row(plan_id)?.holder_id == (old db).plans.row(plan_id)?.holder_id
  }

  // The rest are what the rules need to know of new dates.
  claim if succeeds {
    only_moves_readings(old db, db, rules.earlier_start(old db, db, user.id, old tx.now))
  }

  claim if succeeds {
    keeps_closed_cycles(old db, db, rules.earlier_start(old db, db, user.id, old tx.now))
  }

  claim if succeeds and invariants.is_valid(old db) { invariants.is_valid(db) }
  claim if succeeds and invariants.is_valid(old db) {
    closes_fairly(old db, db, old tx.now, rules.earlier_start(old db, db, user.id, old tx.now))
  }

  claim if succeeds and invariants.is_valid(old db) { repeats_no_cycle(old db, db) }
  claim every plan_id: Text {
    if succeeds and invariants.is_valid(old db) and rules.first_days_differ(old db, plan_id) {
      rules.first_days_differ(db, plan_id)
    }
  }

  viewer = access.holder(db, user)
  terms = change.over(viewer.plan.terms)
  check_zone(terms.zone)
  proposal = new_dates.propose(db, viewer, terms, tx.now)
  answer = if agreed == :keeps_readings { Answer.day_was_wrong } else { Answer.plan_renewed }
  outcome = proposal.question.outcome(answer)
  unmoved = db.dated_rows_of(viewer.plan_id)  // A refusal leaves `db` partly edited.
  db.plans.put(viewer.plan_id, Plan { ..viewer.plan, terms })
  _ = proposal.save(edit db, viewer, outcome) catch obstacle {
    fail refused_dates.explained(obstacle, proposal, unmoved, viewer)
  }

  // This comes last so that dates which can't be had are refused for that. Failing saves nothing.
  if outcome is not none and outcome != agreed {
    fail calls.invalid(
      "These dates would now affect a reading or a top-up. Save again to decide on that."
    )
  }

  // This leads the prover to the rules for a cycle's new dates.
  prove rules.earlier_start(old db, db, user.id, tx.now) == proposal.earlier_start(viewer)

  terms
}

// What the holder has to choose from before these terms are saved, if anything.
export query choices_for(user: User, db: State, now: Now, terms: Terms) -> List<Outcome> {
  viewer = access.holder(db, user)
  check_zone(terms.zone)
  proposal = new_dates.propose(db, viewer, terms, now)

  // Nobody is asked about dates that would be refused whatever they answered.
  _ = proposal.try_on_copy(db, viewer, :plan_renewed) catch obstacle {
    fail refused_dates.explained(obstacle, proposal, db, viewer)
  }

  proposal.question.choices()
}

fn check_zone(name: Str) {
  if tzdata.load(name) is none {
    fail calls.invalid("Choose a time zone from the list.", field: "zone")
  }
}

// ## For the claims above

spec fn only_moves_readings(before: State, after: State, moved_back: EarlierStart?) -> Bool {
  start = moved_back else return identical(after.tallies, before.tallies)
  next = after.cycles.row(start.plan_id) else return false
  next.starts == start.day
    and every key: (Text, Int, Text) { reopening.is_split(key, before, after, start.plan_id, next) }
}

spec fn keeps_closed_cycles(before: State, after: State, moved_back: EarlierStart?) -> Bool {
  every key: (Text, Int) {
    if before.past_cycles.row(key) is some(closed) {
      rules.is_as_closed(closed, key, after, moved_back)
    } else if after.past_cycles.row(key) is not none {
      before.cycles.row(key.0) is some(ended)
        and after.cycles.row(key.0) is some(next)
        and ended.number == key.1
        and next.number != key.1
        and rules.is_as_closed(ended, key, after, moved_back)
    } else {
      true
    }
  }
}

spec fn closes_fairly(before: State, after: State, now: Moment, moved_back: EarlierStart?) -> Bool {
  every plan_id: Text {
    if before.cycles.row(plan_id) is some(ended)
        and after.cycles.row(plan_id) is some(next)
        and next.number != ended.number {
      before.plans.row(plan_id) is some(plan)
        and next.number > ended.number
        and rules.is_as_closed(ended, (plan_id, ended.number), after, moved_back)
        and (ended.renews <= wall_time(now, plan.terms.zone).day
          or (next.starts > ended.starts and not before.is_unread(plan_id, ended.number)))
    }
  }
}

spec fn repeats_no_cycle(before: State, after: State) -> Bool {
  every plan_id: Text {
    if after.cycles.row(plan_id) is some(next) {
      before.cycles.row(plan_id) is some(ended)
        and (ended.renews <= next.starts or next.has_dates_of(ended) or every number: Int {
          if after.past_cycles.row((plan_id, number)) is some(closed) {
            closed.starts != next.starts and closed.starts < next.renews
          }
        })
    }
  }
}
