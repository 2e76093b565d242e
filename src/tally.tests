import ../share/cycle { date }

fn reading(total: Total) -> Reading {
  Reading {
    total,
    taken: WallTime { day: date("2027-03-01"), hour: 9 },
    entered_at: Moment.epoch(),
  }
}

test "whatever is entered, the total is the highest so far" (totals: List<Total>) {
  var tally = Tally {}, highest: Total = 0
  for total in totals[..min(totals.size, max_readings)] {
    tally = tally.with_reading(reading(total)) catch _ { copy tally }
    if total > highest { highest = total }
    expect tally.total() == highest
  }
}

test "a cycle holds 500 readings" {
  var tally = Tally {}
  for _ in 0..500 { tally = tally.with_reading(reading(1)) }
  expect tally.with_reading(reading(1)) fails Refusal.too_many
}

expect never_falls([reading(1), reading(1), reading(2)])
expect not never_falls([reading(1), reading(3), reading(2)])
