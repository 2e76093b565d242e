import ../share/cycle { date }
import ./access { viewer_in }
import ./state { family, march }
import ./usage { Estimate }

test "nothing is estimated for someone who left before that hour was saved" {
  var db = family()
  db.memberships.remove("bo")
  [_, bo] = on_plan(db, viewer_in(db, "ann"), march()) else panic("two should be listed")
  expect bo.standing is :left and bo.phone.known() == 3000
  expect bo.phone.unseen_by(744) == Estimate {} and bo.phone.pace() == 0
}

// Bo read 3 GB after four days of March. An even share is 500 MB a day in both March and May.
test "a first guess passes over a cycle in which no reading or terms were saved" {
  is_april_touched = each(false, true)
  var db = family()
  viewer = viewer_in(db, "ann")
  april = viewer.cycle(db, date("2027-04-10").start_of_day())
  db.save_cycle(
    "p",
    if is_april_touched { Cycle { ..april, sets_first_guess: true } } else { april },
  )
  may = viewer.cycle(db, date("2027-05-10").start_of_day())
  if each(false, true) { db.save_cycle("p", may) }

  // (3000 + 3 × 500) / 7
  expect Estimator(db, viewer, may).phone("bo", Tally {}, 2).usual_pace
    == if is_april_touched { 500 } else { 642 }
}
