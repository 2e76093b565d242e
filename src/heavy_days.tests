import test_tabs { css, wait }
import server/scenarios { TestClient }
import ../share/cycle { date }
import ../share/gigabytes { Gb }
import ../share/terms { Terms }
import ./helpers {
  ann_and_bo, board_of, change_terms, family_terms, flag_day, forecast_for, forty, mid_cycle,
  own_plan, report, terms_of, with_plan,
}
import ./main { play }
import ./family

test "a flag brings the run-out forward, until it's removed" with scenarios, test_tabs {
  play(() => {
    (ann, bo) = mid_cycle()
    flag_day(ann, "2027-03-17", 9)
    tab = bo.open_tab("/")
    tab.click("Flag a heavy day")
    tab.type("Day", "2027-02-28")
    tab.type("Extra GB", "4")
    tab.type("What for? (optional)", "Coach trip")
    tab.click("Flag it")
    expect tab.is_visible("That day has passed. Enter a new reading instead.")
    tab.type("Day", "2027-03-05")
    tab.click("Flag it")

    expect tab.texts(css(".heavy-days li p")) == ["bo, ≈ 4.0 GB extra", "ann, ≈ 9.0 GB extra"]
    expect tab.texts(css(".heavy-days li div small")) == ["Coach trip", "After the plan renews"]
    expect tab.is_visible("It may run out around Mar 10")
    expect tab.texts(css(".figures .known")) == ["9.5 GB"] and forecast_for(bo) == 31_202 + 4000

    expect not tab.is_visible("Remove your flag for Mar 17")
    tab.click("Remove your flag for Mar 5")
    expect tab.is_visible("It may run out around Mar 14")
  })
}

test "a flag is from 0.01 to 1,000 GB, with a note of up to 80 characters"
    with scenarios, test_tabs {
  play(() => {
    ann = with_plan("ann", forty)
    tab = ann.open_tab("/")
    tab.click("Flag a heavy day")
    for (amount, note_size, why) in [
      ("0", 0, "Enter an amount from 0.01 to 1,000 GB."),
      ("1000.01", 0, "Enter an amount from 0.01 to 1,000 GB."),
      ("1000", 81, "Keep the note to 80 characters."),
    ] {
      tab.type("Extra GB", amount)
      tab.type("What for? (optional)", "x".repeat(note_size))
      tab.click("Flag it")
      expect tab.texts(css(".field-error")) == [why]
      expect ann.send(Server.heavy_days.upcoming()).is_empty()
    }

    tab.type("What for? (optional)", "x".repeat(80))
    tab.click("Flag it")
    expect ann.send(Server.heavy_days.upcoming()).map(it => it.flag)
      == [Flag { day: date("2027-03-02"), extra: 1000, note: "x".repeat(80) }]
    expect forecast_for(ann) == 1_039_990  // 31 days at 1290 MB, and the flag
  })
}

test "a second flag replaces the first, and only its owner removes it" with scenarios, test_tabs {
  play(() => {
    (ann, bo) = mid_cycle()
    flag_day(bo, "2027-03-05", 4)
    seen = Seen.of(bo.send(Server.heavy_days.upcoming())[0].flag)
    expect ann.send(Server.heavy_days.remove(seen)) fails e and e.kind is :not_found
    flag_day(bo, "2027-03-05", 1)
    expect bo.send(Server.heavy_days.remove(seen)) fails e and e.message.contains("changed since")
    expect forecast_for(ann) == 31_202 + 1000

    flag_day(bo, "2027-04-30", 1)
    expect flag_day(bo, "2027-05-01", 1) fails e and e.message.contains("next 60 days")
    bo.send(Server.family.leave(own_plan(bo)))
    expect ann.send(Server.heavy_days.upcoming()).is_empty()
  })
}

test "today's flag counts from now, until a reading takes its place" with scenarios, test_tabs {
  play(() => {
    (ann, _) = mid_cycle()
    flag_day(ann, "2027-03-01", 6)
    expect board_of(ann).most_needed?.name == "bo" and forecast_for(ann) == 31_202 + 6000

    wait(12h)
    board = board_of(ann)
    expect board.most_needed?.name == "ann" and board.people[0].unseen.likely == 1757 + 6000
    expect ann.send(Server.heavy_days.upcoming()).is_empty()

    report(ann, 15)
    expect board_of(ann).outlook.unseen.likely == 3400  // All of that is Bo's.
    expect board_of(ann).people[1].pace == 656          // (15,000 − 6000 + 3 × 500) / 16
  })
}

// It's noon when the first 3 GB is flagged. Ann's pace accounts for 1669 MB by 21:00.
test "each raise is spread from its own hour, and the latest is undone first"
    with scenarios, test_tabs {
  play(() => {
    (ann, _) = mid_cycle()
    flag_day(ann, "2027-03-01", 3)
    wait(6h)
    flag_day(ann, "2027-03-01", 6)
    expect board_of(ann).people[0].unseen.likely == 1581 + 1500
    wait(2h)
    flag_day(ann, "2027-03-01", 10)
    wait(1h)
    expect board_of(ann).people[0].unseen.likely == 1669 + 2250 + 1500 + 1000

    flag_day(ann, "2027-03-01", 8)
    expect board_of(ann).people[0].unseen.likely == 1669 + 2250 + 1500 + 500
    flag_day(ann, "2027-03-01", 5)
    expect board_of(ann).people[0].unseen.likely == 1669 + 2250 + 1000
    flag_day(ann, "2027-03-01", 2)
    expect board_of(ann).people[0].unseen.likely == 1669 + 1500
  })
}

test "a raise explains none of an earlier reading, even once a later one covers it"
    with scenarios, test_tabs {
  play(() => {
    ann = with_plan("ann")
    flag_day(ann, "2027-03-01", 1)
    wait(11h)
    report(ann, 6)
    flag_day(ann, "2027-03-01", 8)
    wait(4h)
    report(ann, 6.5)
    expect board_of(ann).outlook.pace == 2000  // (6500 − 1000 − 500 + 3 × 1000) / 4
  })
}

test "raising today's flag after a reading adds use to come, and lowering it undoes that"
    with scenarios, test_tabs {
  play(() => {
    (ann, _) = ann_and_bo(Terms { ..family_terms, allowance: 40 })
    wait(24h * 9)
    flag_day(ann, "2027-03-10", 1)
    wait(11h)
    report(ann, 6)
    before = board_of(ann)
    expect before.outlook.at_renewal.likely == 38_135

    flag_day(ann, "2027-03-10", 8)
    raised = board_of(ann).outlook
    expect raised.at_renewal.likely == 45_135
    expect raised.verdict is :runs_out and raised.pace == before.outlook.pace

    flag_day(ann, "2027-03-10", 1)
    expect board_of(ann) == before
  })
}

// An even share is 642 MB a day, and the second reading is 345 hours into the cycle.
test "a heavy day that didn't happen doesn't make the data last" with scenarios, test_tabs {
  play(() => {
    ann = with_plan("ann", Terms { ..family_terms, allowance: 18, renewal_day: 17 })
    report(ann, 9.5)
    flag_day(ann, "2027-03-02", 7)
    wait(48h)
    report(ann, 10)
    outlook = board_of(ann).outlook
    expect outlook.verdict == :runs_out
    expect outlook.pace == 657  // (10,000 − 500 + 3 × 642) / 17.375
  })
}

test "last cycle's heavy day doesn't become this cycle's habit" with scenarios, test_tabs {
  play(() => {
    ann = with_plan("ann", Terms { ..family_terms, renewal_day: 3 })
    flag_day(ann, "2027-03-01", 10)
    wait(27h)
    report(ann, 24)
    wait(12h)
    expect board_of(ann).outlook.pace == 557  // (24,000 − 10,000 + 3 × 1000) / 30.5
  })
}

type WholeGb = Int where 0 <= it <= 9
data DayOfUse { flagged: WholeGb, rise: WholeGb? }

// The allowance is changed with the cycle's length, so that an even share stays 1 GB a day.
test "a renewal doesn't change a pace that the allowance could bear" (days: [DayOfUse; 4])
    with scenarios, test_tabs {
  set_time_limit(5m)
  play(() => {
    terms = Terms { ..family_terms, allowance: 28, renewal_day: 5 }
    ann = with_plan("ann", terms)
    var total = 0, last_pace = 0
    for i, day in days {
      if day.flagged > 0 {
        flag_day(ann, "2027-03-0{i + 1}", Gb.units(day.flagged * 100))
      }

      if day.rise is some(rise) {
        total += rise
        report(ann, Gb.units(total * 100))
      }

      last_pace = board_of(ann).outlook.pace
      wait(24h)
    }

    change_terms(ann, Terms { ..terms, allowance: 31 })
    expect board_of(ann).outlook.pace == min(last_pace, 1000)
  })
}

// ## Generated hours

type Hours = Int where 1 <= it <= 9

// A scene starts at 09:00 in UTC, when the first of these is still in the day before.
table Place | zone: Str {
  honolulu  | "Pacific/Honolulu"
  new_york  | "America/New_York"
  tokyo     | "Asia/Tokyo"
}

type Step = pause(Hours) | read(WholeGb) | flag(WholeGb) | move(Place) | start_afresh
type Steps = List<Step> where it.size <= 8

fn own_flag(client: TestClient, day: Date) -> Gb {
  client.send(Server.heavy_days.upcoming()).first_where(it => it.flag.day == day)?.flag.extra else 0
}

fn take_step(ann: TestClient, step: Step) {
  (board, terms) = (board_of(ann), terms_of(ann))
  match step {
    :pause(hours) => wait(1h * hours)
    :read(rise) => report(ann, board.known + Gb.units(rise * 100))
    :flag(extra) => flag_day(ann, "{board.today}", Gb.units(extra * 100 + 50))
    :move(place) => change_terms(ann, Terms { ..terms, zone: place.zone })
    :start_afresh => change_terms(ann, Terms { ..terms, renewal_day: 20 })
  }
}

fn expect_raise_is_to_come(ann: TestClient, days_ahead: Int) {
  before = board_of(ann)
  day = before.today.plus_days(days_ahead) else panic("too far off")
  flagged = own_flag(ann, day)
  flag_day(ann, "{day}", flagged + 4)
  (was, raised) = (before.outlook, board_of(ann).outlook)
  expect raised.at_renewal.likely == was.at_renewal.likely + 4000
  expect raised.at_renewal.low >= was.at_renewal.low
  expect raised.at_renewal.high >= was.at_renewal.high
  expect raised.pace == was.pace and raised.unseen == was.unseen

  if flagged > 0 {
    flag_day(ann, "{day}", flagged)
  } else {
    ann.send(Server.heavy_days.remove(Seen.of(Flag { day, extra: 4, note: "" })))
  }

  expect board_of(ann) == before
}

fn play_steps(steps: [Step]) {
  play(() => {
    ann = with_plan("ann", Terms { ..family_terms, allowance: 100, renewal_day: 10 })
    report(ann, 1, day: "2027-02-15")
    for step in steps {
      take_step(ann, step)
      for days_ahead in 0..=1 { expect_raise_is_to_come(ann, days_ahead) }
    }
  })
}

test "whatever came before, a raise adds just its amount, all of it still to come" (steps: Steps)
    with scenarios, test_tabs {
  set_time_limit(5m)
  play_steps(steps)
}

test "a raise doesn't explain a reading that the plan's clock has gone back over"
    with scenarios, test_tabs {
  place = each(Place.honolulu, Place.new_york)
  play_steps([:flag(1), :read(9), :move(place), :start_afresh, :read(1)])
}
