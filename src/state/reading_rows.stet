// Looking up the saved readings and starting figures.
part of state

// Someone who has no row has no readings.
pub fn tally_in(stored: Private<Tally>?, reader: Reader) -> Tally {
  claim if stored is some(row) and row.read(reader) is some(saved) {
    result == saved
  } else {
    result.readings.is_empty()
  }

  row = stored else return Tally {}
  row.read(reader) else Tally {}
}

// Whether anyone has a reading in this cycle of the reader's plan.
pub fn State.has_readings(self, reader: Reader, number: Int) -> Bool {
  claim result == not @is_unread(reader.owner, number)

  for key in @tallies.keys_in(:under((reader.owner, number))) {
    if not tally_in(@tallies.get(key), reader).readings.is_empty() {
      prove @readings_of(reader.owner, number, key.2).size > 0
      return true
    }
  }

  false
}

// ## For claims

// The readings that are saved for one person in one cycle, oldest first.
pub spec fn State.readings_of(self, plan_id: Str, number: Int, user_id: Str) -> [Reading] {
  row = @tallies.row((plan_id, number, user_id)) else return []
  if row.read(private_rows.read_as(plan_id)) is some(saved) { saved.readings } else { [] }
}

// Whether no reading is saved under this number.
pub spec fn State.is_unread(self, plan_id: Str, number: Int) -> Bool {
  opaque
  every user_id: Text { @readings_of(plan_id, number, user_id).is_empty() }
}

// Whether every reading that's saved under this number was taken on one of `dates`.
pub spec fn State.has_readings_within(self, plan_id: Str, number: Int, dates: Cycle) -> Bool {
  opaque
  every user_id: Text {
    every it in @readings_of(plan_id, number, user_id) {
      dates.starts <= it.taken.day < dates.renews
    }
  }
}

// The starting figure that someone has saved on the plan that they're on.
pub spec fn State.starting_figure_of(self, user_id: Str) -> StartingFigure? {
  plan_id = (try @memberships.row(user_id)).plan_id
  if @plans.row(plan_id) is none { return none }
  try (try @starting_figures.row((plan_id, user_id))).read(private_rows.read_as(user_id))
}
