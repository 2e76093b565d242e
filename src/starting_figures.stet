// What a person's counter showed when the cycle began. None of these takes a person's id, since a
// figure is its owner's alone.
import calls { Seen }
import time { Date }
import server/backend { Now, User }
import ../share/gigabytes { Counter }
import ../share/starting_figure { StartingFigure }
import ./access
import ./date_checks { check_same_cycle }
import ./state { State }

// It may be for another first day than the running cycle's.
export query mine(user: User, db: State) -> StartingFigure? {
  claim succeeds and result == db.starting_figure_of(user.id)

  (try access.find_viewer(db, user)).own_starting_figure(db)
}

// This replaces any earlier figure.
export mutation save(user: User, edit db: State, now: Now, cycle_start: Date, amount: Counter) {
  claim if succeeds {
    db.starting_figure_of(user.id) == StartingFigure { amount, day: cycle_start }
  }

  claim identical(db, State { ..old db, starting_figures: db.starting_figures })

  viewer = access.member(db, user)
  check_same_cycle(viewer.cycle(db, now), cycle_start, "Check the figure again.")
  viewer.save_own_starting_figure(edit db, StartingFigure { amount, day: cycle_start })
}

// allow(mass-assignment): `seen` is only compared with the saved figure.
export mutation clear(user: User, edit db: State, seen: Seen<StartingFigure>) {
  claim if succeeds { db.starting_figure_of(user.id) is none }
  claim identical(db, State { ..old db, starting_figures: db.starting_figures })

  viewer = access.member(db, user)
  seen.check_unchanged(viewer.own_starting_figure(db) else return)
  viewer.clear_own_starting_figure(edit db)
}
