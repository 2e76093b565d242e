pub fn date(text: Str) -> Date { Date.parse(text) else panic("not a date") }

fn renewing_on(renewal_day: RenewalDay) -> Terms {
  Terms { name: "Family", allowance: 30, renewal_day, zone: "UTC" }
}

fn dates(today: Str, renewal_day: RenewalDay) -> Text {
  cycle = cycle_around(date(today), renewing_on(renewal_day), 1)
  "{cycle.starts} to {cycle.renews}"
}

test "a cycle starts on the renewal day, and ends the day before the next" {
  expect dates("2027-03-12", 12) == "2027-03-12 to 2027-04-12"
  expect dates("2027-03-11", 12) == "2027-02-12 to 2027-03-12"
  expect dates("2027-01-05", 12) == "2026-12-12 to 2027-01-12"
}

test "a short month renews on its last day, and the next goes back to the usual one" {
  expect dates("2027-02-27", 31) == "2027-01-31 to 2027-02-28"
  expect dates("2027-02-28", 31) == "2027-02-28 to 2027-03-31"
  expect dates("2028-02-29", 30) == "2028-02-29 to 2028-03-30"
}

test "for four years, every day is in a cycle that starts where the last one ended" {
  terms = renewing_on(each(1..=31))
  var cycle = cycle_around(date("2027-01-01"), terms, 1)
  for today in date("2027-01-01").through(date("2031-01-01")) {
    next = cycle.as_of(today, terms)
    expect next.has(today) and 28 <= next.length() <= 31
    expect next == cycle or (next.starts == cycle.renews and next.number == cycle.number + 1)
    cycle = next
  }
}
