// Moving the running cycle's dates to fit new terms. reopening.stet has what an earlier first day
// does to the closed cycles, and refused_dates.stet words the refusals.
import time { Date }
import ../share/cycle { Cycle }
import ../share/terms { Terms }
import ./access { Viewer }
import ./invariants
import ./reopening
import ./rules { EarlierStart }
import ./same_readings
import ./state { State }
import ./top_ups { TopUp }
import ./wall_clock { wall_time }

// New terms that haven't been saved. `proposed` is what they'd make of the running cycle.
pub data Proposal { terms: Terms, running: Cycle, proposed: Cycle, question: Question }

// `at` is when the terms would be saved.
pub fn propose(db: State, viewer: Viewer, terms: Terms, at: Moment) -> Proposal {
  running = viewer.cycle(db, at)
  proposed = running.under(terms, wall_time(at, terms.zone).day)
  Proposal { terms, running, proposed, question: question_about(running, proposed, db, viewer) }
}

// ## What the holder is asked

// What new dates can do to readings and top-ups. Each needs the holder's agreement.
pub type Outcome =
  | closes_cycle         // The running cycle's readings all become history.
  | keeps_readings       // The first day was wrong, so they stay under a later one.
  | brings_back          // An earlier first day takes in readings from History, which count again.
  | brings_back_top_ups  // It takes in top-ups, and no readings.

pub type Question = not_needed | confirm(Outcome) | wrong_day_or_renewal

// This only matters if the question is `:wrong_day_or_renewal`. Dates that are refused for
// `:plan_renewed` are refused for both, since closing leaves no earlier top-up without a cycle.
pub type Answer = day_was_wrong | plan_renewed

pub fn Question.outcome(self, answer: Answer) -> Outcome? {
  match self {
    :not_needed => none
    :confirm(only) => only
    :wrong_day_or_renewal if answer is :day_was_wrong => :keeps_readings
    :wrong_day_or_renewal => :closes_cycle
  }
}

pub fn Question.choices(self) -> List<Outcome> {
  match self {
    :not_needed => []
    :confirm(only) => [only]
    :wrong_day_or_renewal => [:keeps_readings, :closes_cycle]
  }
}

// A reading only counts in the cycle that it was taken in, so if one would be left before the new
// dates, a fresh cycle has to start.
fn question_about(running: Cycle, proposed: Cycle, db: State, viewer: Viewer) -> Question {
  // A cycle can only close, and has to be asked about, when it has readings and starts later.
  spec is_later =
    proposed.starts > running.starts and not db.is_unread(viewer.plan_id, running.number)
  claim result.choices().has(:closes_cycle) == is_later
  claim if is_later {
    not result.choices().has(:brings_back) and not result.choices().has(:brings_back_top_ups)
  }

  if proposed.starts < running.starts {
    closed = viewer.saved_cycles(db).filter(saved => saved.number != running.number)
    takes_in_readings = closed.any(saved => {
      tallies = viewer.tallies(db, saved.number)
      tallies.any((_, tally) => tally.readings.any(it => proposed.has(it.taken.day)))
    })

    if takes_in_readings { return :confirm(:brings_back) }
    takes_in_top_ups = closed.any(saved => {
      saved.renews > proposed.starts
        and viewer.top_ups(db, saved.number).any(it => proposed.has(it.day))
    })

    return if takes_in_top_ups { :confirm(:brings_back_top_ups) } else { :not_needed }
  }

  tallies = viewer.tallies(db, running.number)
  if proposed.starts == running.starts or tallies.is_empty() { return :not_needed }

  // Only the holder knows whether totals within the new dates were counted from their first day.
  if tallies.all((_, tally) => tally.is_within(proposed)) {
    :wrong_day_or_renewal
  } else {
    :confirm(:closes_cycle)
  }
}

// ## Saving the dates

// Why new dates can't be had.
pub type Obstacle =
  | falling_total(user_id: Text)
  | late_reading
  | stray_top_up(TopUp)
  | repeated_cycle

// Fails with the Obstacle that `save` would meet, if the holder gave this answer.
pub fn Proposal.try_on_copy(self, db: State, viewer: Viewer, answer: Answer) {
  var trial = db.dated_rows_of(viewer.plan_id)

  // allow(lost-edit): all that matters is whether it fails.
  @save(edit trial, viewer, @question.outcome(answer))
}

// Saves the running cycle's new dates, or fails with an Obstacle. `outcome` is one of the
// holder's choices, or none if there were none.
pub fn Proposal.save(self, edit db: State, viewer: Viewer, outcome: Outcome?) {
  spec plan_id = viewer.plan_id
  spec number = if outcome == :closes_cycle { @proposed.number + 1 } else { @proposed.number }
  spec is_earlier = @proposed.starts < @running.starts
  claim if succeeds { same_readings.are_kept(old db, db) }
  claim if succeeds {
    db.cycles.row(plan_id) == Cycle { ..@proposed, number }
      and db.cycles.differs_only_at((old db).cycles, plan_id)
  }

  claim if succeeds {
    db.has_readings_within(plan_id, number, Cycle { ..@proposed, number })
  }

  claim if succeeds {
    every key: (Text, Date, Text) {
      db.is_gathered(key, old db, plan_id, Cycle { ..@proposed, number })
        and (key.0 != plan_id or invariants.is_placed(db, key))
    }
  }

  claim if succeeds and not is_earlier { identical(db.tallies, (old db).tallies) }
  claim if succeeds and is_earlier {
    every key: (Text, Int, Text) {
      reopening.is_split(key, old db, db, plan_id, Cycle { ..@proposed, number })
    }
  }

  // The saved cycle joins the past ones if it's followed. Only an earlier first day changes any.
  claim if succeeds {
    every key: (Text, Int) {
      if (old db).past_cycles.row(key) is some(closed) {
        rules.is_as_closed(closed, key, db, @earlier_start(viewer))
      } else {
        db.past_cycles.row(key) is none
          or (key.0 == plan_id
            and key.1 != number
            and (old db).cycles.row(plan_id)?.number == key.1)
      }
    }
  }

  claim if succeeds and (old db).cycles.row(plan_id) is some(ended) and ended.number != number {
    rules.is_as_closed(ended, (plan_id, ended.number), db, @earlier_start(viewer))
  }

  claim if succeeds and db.cycles.row(plan_id) is some(saved) and not saved.has_dates_of(@running) {
    every other: Int {
      if db.past_cycles.row((plan_id, other)) is some(closed) and closed.number != number {
        closed.starts != saved.starts and closed.starts < saved.renews
      }
    }
  }

  next = if outcome == :closes_cycle {
    Cycle { ..@proposed, number: @proposed.number + 1 }
  } else {
    @proposed
  }

  db.save_cycle(viewer.plan_id, next)
  db.gather_top_ups(viewer.plan_id, next)
  if next.starts < @running.starts {
    _ = viewer.bring_back_readings(edit db, next) catch fall {
      fail Obstacle.falling_total(fall.user_id)
    }
  }

  if not viewer.tallies(db, next.number).all((_, tally) => tally.is_within(next)) {
    fail Obstacle.late_reading
  }

  check_top_ups(db, viewer)
  if not next.has_dates_of(@running) { check_no_repeat(next, viewer.saved_cycles(db)) }
}

fn check_top_ups(db: State, viewer: Viewer) {
  key = db.stray_top_up(viewer.plan_id) else return
  stray = viewer.top_up(db, key) else panic("a top-up can be opened by its own plan")
  fail Obstacle.stray_top_up(stray)
}

// An earlier release could leave a closed cycle that began after the running one. It keeps its
// readings, so if its first day began another, everyone's total since that day would fall to 0.
fn check_no_repeat(next: Cycle, saved: [Cycle]) {
  claim succeeds == every closed in saved {
    closed.number == next.number or (closed.starts != next.starts and closed.starts < next.renews)
  }

  for closed in saved {
    if closed.number == next.number { continue }
    if closed.starts == next.starts or closed.starts >= next.renews { fail Obstacle.repeated_cycle }
  }
}

// ## For the claims above

// What the rules will see of these dates.
pub spec fn Proposal.earlier_start(self, viewer: Viewer) -> EarlierStart? {
  if @proposed.starts < @running.starts {
    EarlierStart { plan_id: viewer.plan_id, day: @proposed.starts }
  } else {
    none
  }
}
