// What becomes of a plan's closed cycles when the running one's first day moves earlier. `reader`
// is that plan's, and `cycle` has the new dates.
import server/private_rows { Private, Reader }
import ../share/cycle { Cycle }
import ./same_readings { times_saved }
import ./state { State, tally_in }
import ./tally { Reading, Tally }

type Key = (Text, Int, Text)

// This person's readings can't all count in one cycle.
pub data TotalWouldFall { user_id: Text }

// Every reading from the new first day on counts in `cycle`. If this fails, it leaves `db` partly
// edited, for the caller to throw away.
pub fn bring_back(edit db: State, reader: Reader, cycle: Cycle) fails TotalWouldFall {
  claim if succeeds { same_readings.are_kept(old db, db) }
  claim if succeeds {
    every key: Key { is_split(key, old db, db, reader.owner, cycle) }
  }

  // The newest cycle is first, so that readings from the same hour stay in the order entered.
  keys = db.tallies.keys_in(:under(reader.owner)).reversed()
  for done, at in keys {
    invariant same_readings.are_kept(old db, db)
    invariant every key: Key {
      if key.1 != cycle.number and keys[done..].has(key) {
        db.tallies.row(key) == (old db).tallies.row(key)
      } else {
        is_split(key, old db, db, reader.owner, cycle)
      }
    }

    move_readings(edit db, reader, at.1, at.2, cycle)
  }
}

fn move_readings(edit db: State, reader: Reader, number: Int, user_id: Str, cycle: Cycle) {
  claim if succeeds { same_readings.are_kept(old db, db) }
  claim if succeeds {
    every key: Key {
      if key.0 == reader.owner and key.2 == user_id and (key.1 == number or key.1 == cycle.number) {
        is_split(key, old db, db, reader.owner, cycle)
      } else {
        db.tallies.row(key) == (old db).tallies.row(key)
      }
    }
  }

  tally = tally_in(db.tallies.get((reader.owner, number, user_id)), reader)
  returning = tally.readings.filter(it => it.taken.day >= cycle.starts)
  if number == cycle.number or returning.is_empty() { return }

  since = tally_in(db.tallies.get((reader.owner, cycle.number, user_id)), reader)
  joined = since.joined_by(returning) else fail TotalWouldFall { user_id }
  kept = tally.before(cycle.starts)
  prove every it: Reading {
    joined.readings.count_of(it) + kept.readings.count_of(it)
      == since.readings.count_of(it) + tally.readings.count_of(it)
  }

  save(edit db, (reader.owner, cycle.number, user_id), joined)
  save(edit db, (reader.owner, number, user_id), kept)
}

fn save(edit db: State, key: Key, tally: Tally) {
  claim every plan_id: Text, user_id: Text, it: Reading {
    times_saved(db, plan_id, user_id, it) - times_saved(old db, plan_id, user_id, it)
      == if plan_id == key.0 and user_id == key.2 {
        tally.readings.count_of(it) - (old db).readings_of(key.0, key.1, key.2).count_of(it)
      } else {
        0
      }
  }

  if tally.readings.is_empty() {
    db.tallies.remove(key)
  } else {
    db.tallies.put(key, Private(key.0, tally))
  }

  prove every plan_id: Text, user_id: Text, it: Reading {
    times_saved(db, plan_id, user_id, it) - times_saved(old db, plan_id, user_id, it)
      == if plan_id == key.0 and user_id == key.2 {
        db.readings_of(key.0, key.1, key.2).count_of(it)
          - (old db).readings_of(key.0, key.1, key.2).count_of(it)
      } else {
        0
      }
  } by {
    same_readings.follow_one_row(old db, db, key, plan_id, user_id, it)
  }
}

// Each closed cycle that overlaps `cycle` ends the day before it, or goes if it has no reading or
// top-up. One that only stays for a top-up sets no first guess, just as if it had gone.
pub fn shorten_closed(edit db: State, reader: Reader, cycle: Cycle) {
  claim every key: (Text, Int) { is_shortened(key, old db, db, reader.owner, cycle) }

  keys = db.past_cycles.keys_in(:under(reader.owner))
  for done, at in keys {
    invariant every key: (Text, Int) {
      if keys[done..].has(key) {
        db.past_cycles.row(key) == (old db).past_cycles.row(key)
      } else {
        is_shortened(key, old db, db, reader.owner, cycle)
      }
    }

    closed = db.past_cycles.get(at) else continue
    if closed.renews <= cycle.starts { continue }
    has_readings = db.has_readings(reader, at.1)
    if has_readings or db.has_top_ups(reader.owner, at.1) {
      db.past_cycles.put(at, Cycle {
        ..closed,
        renews: cycle.starts,
        sets_first_guess: has_readings,
      })
    } else {
      db.past_cycles.remove(at)
    }
  }
}

// ## For the claims above

// If it's in one of the plan's closed cycles, this row has just its readings from before `cycle`.
pub spec fn is_split(key: Key, before: State, after: State, plan_id: Str, cycle: Cycle) -> Bool {
  (was, row) = (before.tallies.row(key), after.tallies.row(key))
  if key.0 != plan_id { return row == was }
  (row == was or row is none or row?.owner == plan_id)
    and (key.1 == cycle.number
      or ((row is none or was is not none)
        and after.readings_of(plan_id, key.1, key.2)
          == before.readings_of(plan_id, key.1, key.2).filter(it => it.taken.day < cycle.starts)))
}

pub spec fn is_shortened(
  key: (Text, Int),
  before: State,
  after: State,
  plan_id: Str,
  cycle: Cycle,
) -> Bool {
  row = after.past_cycles.row(key)
  if key.0 == plan_id
      and before.past_cycles.row(key) is some(closed)
      and closed.renews > cycle.starts {
    is_unread = after.is_unread(plan_id, key.1)
    if is_unread and after.lacks_top_ups(plan_id, key.1) {
      row is none
    } else {
      row == Cycle { ..closed, renews: cycle.starts, sets_first_guess: not is_unread }
    }
  } else {
    row == before.past_cycles.row(key)
  }
}
