// Which cycle each saved top-up counts in.
part of state

pub fn State.has_top_ups(self, plan_id: Str, number: Int) -> Bool {
  claim result == not @lacks_top_ups(plan_id, number)

  @top_ups.keys_in(:under(plan_id)).any(key => @top_ups.get(key)?.cycle_number == number)
}

// Every top-up of the plan's from `cycle`'s first day on counts in it.
pub fn State.gather_top_ups(edit self, plan_id: Str, cycle: Cycle) {
  claim every key: (Text, Date, Text) { @is_gathered(key, old self, plan_id, cycle) }

  keys = @top_ups.keys_in(:under(plan_id))
  for done, at in keys {
    invariant every key: (Text, Date, Text) {
      if keys[done..].has(key) {
        @top_ups.row(key) == (old @top_ups).row(key)
      } else {
        @is_gathered(key, old self, plan_id, cycle)
      }
    }

    saved = @top_ups.get(at) else continue
    if at.1 >= cycle.starts and saved.cycle_number != cycle.number {
      @top_ups.put(at, SavedTopUp { ..saved, cycle_number: cycle.number })
    }
  }
}

// The key of a top-up that isn't where it should be, if the plan has one.
pub fn State.stray_top_up(self, plan_id: Str) -> (Text, Date, Text)? {
  claim (result is none)
    == every key: (Text, Date, Text) { key.0 != plan_id or invariants.is_placed(self, key) }

  for key in @top_ups.keys_in(:under(plan_id)) {
    if not @holds_top_up(key) { return key }
  }

  none
}

// A cycle that was closed early overlaps the next, which has the top-ups of the days they share.
pub fn State.holds_top_up(self, key: (Text, Date, Text)) -> Bool {
  claim result == invariants.is_placed(self, key)

  number = (@top_ups.get(key) else return true).cycle_number
  latest = @cycles.get(key.0) else return false
  if key.1 >= latest.renews { return false }
  if key.1 >= latest.starts { return number == latest.number }
  @past_cycles.get((key.0, number)) is some(closed) and closed.has(key.1)
}

// ## For claims

// Whether no top-up is saved under this number.
pub spec fn State.lacks_top_ups(self, plan_id: Str, number: Int) -> Bool {
  opaque
  every key: (Text, Date, Text) {
    key.0 != plan_id or @top_ups.row(key)?.cycle_number != number
  }
}

// What `gather_top_ups` makes of one row.
pub spec fn State.is_gathered(
  self,
  key: (Text, Date, Text),
  before: State,
  plan_id: Str,
  cycle: Cycle,
) -> Bool {
  if key.0 == plan_id and key.1 >= cycle.starts and before.top_ups.row(key) is some(saved) {
    @top_ups.row(key) == SavedTopUp { ..saved, cycle_number: cycle.number }
  } else {
    @top_ups.row(key) == before.top_ups.row(key)
  }
}

// Whether `listed` has each top-up that's saved under this number once, and no other.
pub spec fn State.has_just_top_ups(self, plan_id: Str, number: Int, listed: [TopUp]) -> Bool {
  opaque
  (every it in listed { @amount_of((plan_id, it.day, it.id), number) == it.amount })
    and (every key: (Text, Date, Text) {
      if key.0 == plan_id and @amount_of(key, number) is not none {
        any it in listed { it.day == key.1 and it.id == key.2 }
      }
    })
    and every j in 0..listed.size {
      every i in 0..j {
        listed[i].day != listed[j].day or listed[i].id != listed[j].id
      }
    }
}

// It's none unless that top-up is saved under this number.
pub spec fn State.amount_of(self, key: (Text, Date, Text), number: Int) -> Bought? {
  saved = try @top_ups.row(key)
  if saved.cycle_number != number { return none }
  try saved.amount.read(private_rows.read_as(key.0))
}
