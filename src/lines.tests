import ./access { viewer_in }
import ./state { family, march }
import ./usage { Estimate }

test "nothing is estimated for someone who left before that hour was saved" {
  var db = family()
  db.memberships.remove("bo")
  [_, bo] = on_plan(db, viewer_in(db, "ann"), march()) else panic("two should be listed")
  expect bo.standing is :left and bo.phone.known() == 3000
  expect bo.phone.unseen_by(744) == Estimate {} and bo.phone.pace() == 0
}
