// What it means that no reading is altered, lost or doubled. It's for claims, and none of it is
// run.
import server/private_rows { Private }
import ./state { State }
import ./tally { Reading, Tally }

type Key = (Text, Int, Text)

// Each person has each reading just as often in one state as in the other, in whichever cycles.
pub spec fn are_kept(before: State, after: State) -> Bool {
  opaque
  every plan_id: Text, user_id: Text, it: Reading {
    times_saved(after, plan_id, user_id, it) == times_saved(before, plan_id, user_id, it)
  }
}

pub spec fn times_saved(db: State, plan_id: Str, user_id: Str, reading: Reading) -> Int {
  times_among(db.tallies.contents(), plan_id, user_id, reading)
}

spec fn times_among(
  rows: SpecMap<Key, Private<Tally>>,
  plan_id: Str,
  user_id: Str,
  reading: Reading,
) -> Int {
  rows.entry_list().sum(it => times_in(it.key, it.value, plan_id, user_id, reading))
}

spec fn times_in(
  key: Key,
  row: Private<Tally>,
  plan_id: Str,
  user_id: Str,
  reading: Reading,
) -> Int {
  if key.0 != plan_id or key.2 != user_id { return 0 }
  if row.read(private_rows.read_as(plan_id)) is some(saved) {
    saved.readings.count_of(reading)
  } else {
    0
  }
}

// If only one row has changed, each count has moved by just as much as that row's.
pub proof fn follow_one_row(
  before: State,
  after: State,
  key: Key,
  plan_id: Str,
  user_id: Str,
  it: Reading,
) {
  require after.tallies.differs_only_at(before.tallies, key)
  claim times_saved(after, plan_id, user_id, it) - times_saved(before, plan_id, user_id, it)
    == if plan_id == key.0 and user_id == key.2 {
      after.readings_of(key.0, key.1, key.2).count_of(it)
        - before.readings_of(key.0, key.1, key.2).count_of(it)
    } else {
      0
    }

  same_rows_agree(
    before.tallies.contents().without(key),
    after.tallies.contents().without(key),
    plan_id,
    user_id,
    it,
  )
}

// This takes a row off each, until there are none.
proof fn same_rows_agree(
  a: SpecMap<Key, Private<Tally>>,
  b: SpecMap<Key, Private<Tally>>,
  plan_id: Str,
  user_id: Str,
  it: Reading,
) {
  require every key: Key { identical(a.get(key), b.get(key)) }
  claim times_among(a, plan_id, user_id, it) == times_among(b, plan_id, user_id, it)
  decreases a.size()

  if a.entry_list().last() is some(row) {
    same_rows_agree(a.without(row.key), b.without(row.key), plan_id, user_id, it)
  } else if b.entry_list().last() is some(row) {
    prove b.has(row.key)
  }
}
