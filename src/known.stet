// What "Known" means, in terms of the saved rows alone. It's for claims, and none of it is run.
import server/private_rows { Private }
import ./state { State }
import ./tally { Reading, Tally }

type Key = (Text, Int, Text)

// The sum of everyone's latest readings in one of a plan's cycles.
pub spec fn known_mb(db: State, plan_id: Str, number: Int) -> Int {
  db.tallies.entries().sum(row => share_of(row.0, db, plan_id, number))
}

spec fn share_of(key: Key, db: State, plan_id: Str, number: Int) -> Int {
  if key.0 == plan_id and key.1 == number {
    latest_mb(db.readings_of(plan_id, number, key.2))
  } else {
    0
  }
}

pub spec fn latest_mb(readings: [Reading]) -> Int {
  if readings.last() is some(latest) { latest.total.units * 10 } else { 0 }
}

// A map that has just everyone's saved readings adds up to what's known.
pub proof fn adds_up(found: Map<Text, Tally>, db: State, plan_id: Str, number: Int) {
  require every user_id: Text {
    saved = db.readings_of(plan_id, number, user_id)
    if found.get(user_id) is some(theirs) {
      theirs.readings == saved and saved.size > 0
    } else {
      saved.size == 0
    }
  }

  claim found.values().sum(it => latest_mb(it.readings)) == known_mb(db, plan_id, number)

  rows_add_up(SpecMap.of(found), db.tallies.entries(), db, plan_id, number)
}

// This takes off the last row, and its entry in the map, until there are none.
proof fn rows_add_up(
  found: SpecMap<Text, Tally>,
  rows: [(Key, Private<Tally>)],
  db: State,
  plan_id: Str,
  number: Int,
) {
  require every j in 0..rows.size {
    every i in 0..j { rows[i].0 != rows[j].0 }
  }

  require every user_id: Text {
    if found.has(user_id) {
      any row in rows { row.0 == (plan_id, number, user_id) }
    }
  }

  require every row in rows {
    if row.0.0 == plan_id and row.0.1 == number {
      share_of(row.0, db, plan_id, number)
        == if found.get(row.0.2) is some(theirs) { latest_mb(theirs.readings) } else { 0 }
    }
  }

  claim found.entry_list().sum(it => latest_mb(it.value.readings))
    == rows.sum(row => share_of(row.0, db, plan_id, number))

  if rows.last() is some((key, _)) {
    rest = if key.0 == plan_id and key.1 == number { found.without(key.2) } else { found }
    rows_add_up(rest, rows[..rows.size - 1], db, plan_id, number)
    prove rest.entry_list().sum(it => latest_mb(it.value.readings))
        + share_of(key, db, plan_id, number)
      == found.entry_list().sum(it => latest_mb(it.value.readings))
  }
}
