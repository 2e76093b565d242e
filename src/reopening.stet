// What becomes of a plan's closed cycles when the running one's first day moves earlier. `reader`
// is that plan's, and `cycle` has the new dates.
import server/private_rows { Private, Reader }
import ../share/cycle { Cycle }
import ./state { State, tally_in }
import ./tally { Reading, Tally }

// This person's readings can't all count in one cycle.
pub data TotalWouldFall { user_id: Text }

// Every reading from the new first day on counts in `cycle`. If this fails, it leaves `db` partly
// edited, for the caller to throw away.
pub fn bring_back(edit db: State, reader: Reader, cycle: Cycle) fails TotalWouldFall {
  // The newest cycle is first, so that readings from the same hour stay in the order entered.
  for key in db.tallies.keys_in(:under(reader.owner)).reversed() {
    move_readings(edit db, reader, key.1, key.2, cycle)
  }

  for key in db.past_cycles.keys_in(:under(reader.owner)) {
    closed = db.past_cycles.get(key) else continue
    if closed.renews <= cycle.starts { continue }
    if db.has_readings(reader, key.1) {
      db.past_cycles.put(key, Cycle { ..closed, renews: cycle.starts })
    } else {
      db.past_cycles.remove(key)
    }
  }
}

fn move_readings(edit db: State, reader: Reader, number: Int, user_id: Str, cycle: Cycle) {
  from = (reader.owner, number, user_id)
  to = (reader.owner, cycle.number, user_id)
  tally = tally_in(db.tallies.get(from), reader)
  returning = tally.readings.filter(it => it.taken.day >= cycle.starts)
  if number == cycle.number or returning.is_empty() { return }

  joined = tally_in(db.tallies.get(to), reader).joined_by(returning)
    else fail TotalWouldFall { user_id }
  db.tallies.put(to, Private(reader.owner, joined))
  kept = tally.before(cycle.starts)
  if kept.readings.is_empty() {
    db.tallies.remove(from)
  } else {
    db.tallies.put(from, Private(reader.owner, kept))
  }
}
