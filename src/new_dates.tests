// What a new renewal day or time zone does to readings and top-ups. The days that refusals promise
// are in refused_dates.tests.
import calls { Edit }
import tasks
import test_tabs { BrowserTab, css, wait }
import server/scenarios { TestClient }
import ../share/cycle { cycle_around, date }
import ./access { viewer_in }
import ./account { signed_in }
import ./helpers {
  ann_and_bo, board_of, change_terms, family_terms, forty, latest, listed, on_the_second,
  past_pools, past_readings, report, running_pool, running_short, save_renewal_day, terms_of,
  top_up, with_plan,
}
import ./history
import ./main { play }
import ./plans
import ./readings
import ./refused_dates
import ./state { family }

// ## A later first day

test "a new renewal day keeps the readings, unless it leaves one behind" with scenarios, test_tabs {
  play(() => {
    ann = with_plan("ann", Terms { ..family_terms, renewal_day: 10 })
    report(ann, 5, day: "2027-02-20")
    tab = ann.open_tab("/plan")
    tab.type("Renews on day", "20")
    tab.click("Save")
    tab.click("The day was wrong")
    expect tab.is_visible("This cycle runs Feb 20 – Mar 19.") and latest(ann).total == 5

    tab.type("Renews on day", "21")
    tab.click("Save")
    tab.click("Cancel")
    expect latest(ann).total == 5
    tab.click("Save")
    tab.click("Start afresh")
    expect tab.is_visible("This cycle runs Feb 21 – Mar 20.")
    expect ann.send(Server.readings.mine()) is none
  })
}

test "a reading that arrives with a new renewal day is kept in the cycle that it was typed for"
    with scenarios {
  simulate(only: [], () => play(() => {
    terms = Terms { ..family_terms, renewal_day: 20 }
    (ann, bo) = ann_and_bo(terms)
    change = Edit.of(terms, Terms { ..terms, renewal_day: 27 })
    (is_saved, _) = tasks.all(
      () => bo.post_call(Server.readings.enter(date("2027-02-20"), 2, date("2027-02-25"))).status()
        == 200,
      () => ann.send(Server.plans.set_terms(change, agreed: :closes_cycle)),
    )

    expect bo.send(Server.readings.mine()) is none
    expect bo.send(Server.history.past_cycles()).map(it => it.known.units)
      == if is_saved { [200] } else { [] }
  }))
}

test "a reading that arrives as new dates are being saved doesn't close the cycle unasked"
    with scenarios, test_tabs {
  play(() => {
    (ann, bo) = ann_and_bo(Terms { ..family_terms, renewal_day: 10 })
    tab = ann.open_tab("/plan")
    report(ann, 5)
    tab.set_network(:late_request(1s), only: "/_calls/plans/set_terms")
    tab.type("Renews on day", "21")
    tab.click("Save")
    tab.click("The day was wrong")
    report(bo, 2, day: "2027-02-15")
    wait(5s)
    expect ann.send(Server.readings.mine())?.latest.total == 5
    expect tab.has_text(css(".form-error"), "Save again")

    tab.set_network(:ok)
    tab.click("Save")
    tab.click("Start afresh")
    expect tab.is_visible("This cycle runs Feb 21 – Mar 20.")
  })
}

test "agreeing to anything else isn't agreeing to close the cycle" with scenarios {
  agreed: Outcome = each(:brings_back, :keeps_readings)
  play(() => {
    terms = Terms { ..family_terms, renewal_day: 10 }
    ann = with_plan("ann", terms)
    report(ann, 5, day: "2027-02-15")
    change = Edit.of(terms, Terms { ..terms, renewal_day: 21 })
    expect ann.send(Server.plans.set_terms(change, agreed: agreed)) fails e
      and e.message.contains("Save again")
  })
}

// ## A wrong day, or a renewal

// Returns Ann, and her page as it asks about her 25 GB.
fn asked_about_first_day() -> (TestClient, BrowserTab) {
  (ann, _) = ann_and_bo(on_the_second)
  report(ann, 25)
  tab = save_renewal_day(ann, "1")
  expect tab.is_visible("This cycle runs Feb 2 – Mar 1.")
  expect tab.is_visible("Was the day wrong, or has the plan renewed?")
  (ann, tab)
}

test "if the plan really renewed, its readings go to History" with scenarios, test_tabs {
  play(() => {
    (ann, tab) = asked_about_first_day()
    tab.click("The plan renewed")
    expect tab.is_visible("This cycle runs Mar 1 – Mar 31.") and board_of(ann).known == 0
    expect ann.send(Server.history.past_cycles()).map(it => it.known) == [25]
    report(ann, 0.3)
  })
}

test "if the day was wrong, the readings stay" with scenarios, test_tabs {
  play(() => {
    (ann, tab) = asked_about_first_day()
    tab.click("The day was wrong")
    expect tab.is_visible("This cycle runs Mar 1 – Mar 31.") and board_of(ann).known == 25
    expect ann.send(Server.history.past_cycles()).is_empty()
    expect report(ann, 0.3) fails e and e.message.starts_with("Your last reading was 25 GB")
  })
}

test "with no answer nothing is saved, and the holder is asked again" with scenarios, test_tabs {
  is_escaped = each(false, true)
  play(() => {
    (ann, tab) = asked_about_first_day()
    if is_escaped { tab.press("escape") } else { tab.click("Cancel") }
    expect terms_of(ann) == on_the_second and board_of(ann).known == 25
    tab.click("Save")
    expect tab.is_visible("Was the day wrong, or has the plan renewed?")
  })
}

test "a first reading that arrives as a later day is being saved isn't carried over unasked"
    with scenarios, test_tabs {
  play(() => {
    (ann, bo) = ann_and_bo(on_the_second)
    tab = ann.open_tab("/plan")
    tab.set_network(:late_request(1s), only: "/_calls/plans/set_terms")
    tab.type("Renews on day", "1")
    tab.click("Save")
    report(bo, 25)
    wait(5s)
    expect terms_of(ann) == on_the_second
    expect tab.has_text(css(".form-error"), "Save again")
  })
}

// ## An earlier first day

test "a late correction brings back the readings within its dates" with scenarios, test_tabs {
  play(() => {
    (ann, bo) = ann_and_bo(on_the_second)
    report(ann, 2, day: "2027-02-05")
    report(ann, 30)
    wait(24h)
    report(bo, 6)
    tab = save_renewal_day(ann, "10")
    expect tab.is_visible("Bring earlier readings back?")
    tab.click("Cancel")
    expect board_of(ann).known == 6

    tab.click("Save")
    tab.click("Bring them back")
    expect tab.is_visible("This cycle runs Feb 10 – Mar 9.") and board_of(ann).known == 36
    expect report(ann, 1) fails e and e.message.starts_with("Your last reading was 30 GB")
    tab.click("History")
    expect tab.texts(css(".this-cycle td")).chunks(4).map(row => row.join(" | "))
      == ["bo | Tue, Mar 2 | 6 GB | 6 GB", "ann | Mon, Mar 1 | 30 GB | 30 GB"]
    expect tab.texts(css(".past-cycles td"))[0] == "Feb 2 – Feb 9, 2027"
    expect tab.texts(css(".past-cycles td p")) == ["ann: 2 GB on Feb 5"]
  })
}

test "a mistyped day can be put back, which reopens its cycle" with scenarios, test_tabs {
  play(() => {
    terms = Terms { ..on_the_second, renewal_day: 10 }
    (ann, bo) = ann_and_bo(terms)
    report(ann, 5, day: "2027-02-15")
    report(bo, 12)
    change_terms(ann, Terms { ..terms, renewal_day: 20 })
    expect board_of(ann).known == 0

    tab = save_renewal_day(ann, "10")
    tab.click("Bring them back")
    expect tab.is_visible("This cycle runs Feb 10 – Mar 9.") and board_of(ann).known == 17
    expect past_readings(ann).is_empty()
    expect report(bo, 11) fails e and e.message.starts_with("Your last reading was 12 GB")
  })
}

test "readings come back in the order taken, among those entered since" with scenarios, test_tabs {
  play(() => {
    terms = Terms { ..family_terms, renewal_day: 3 }
    ann = with_plan("ann", terms)
    report(ann, 5, day: "2027-02-20")
    report(ann, 9, day: "2027-02-27")
    change_terms(ann, Terms { ..terms, renewal_day: 21 })
    report(ann, 7, day: "2027-02-24")
    change_terms(ann, terms)
    expect ann.send(Server.history.this_cycle()).map(it => it.total) == [9, 7, 5]
  })
}

test "a reopened cycle still takes its first guess from the one before it"
    with scenarios, test_tabs {
  play(() => {
    ann = with_plan("ann", on_the_second)
    report(ann, 10)
    wait(48h)
    report(ann, 1)
    before = board_of(ann)
    change_terms(ann, Terms { ..on_the_second, renewal_day: 3 }, has_renewed: true)
    change_terms(ann, on_the_second)
    expect board_of(ann).outlook == before.outlook
    expect past_readings(ann) == ["2027-02-02 to 2027-03-01: ann 10.00"]
  })
}

test "a reading that arrives with an earlier first day is never lost, or followed by a lower one"
    with scenarios, test_tabs {
  simulate(only: [], () => play(() => {
    (ann, bo) = ann_and_bo(on_the_second)
    report(bo, 30)
    wait(15h)
    change = Edit.of(on_the_second, Terms { ..on_the_second, renewal_day: 10 })
    statuses = tasks.all(
      () => bo.post_call(Server.readings.enter(date("2027-03-02"), 1, none)).status(),
      () => ann.post_call(Server.plans.set_terms(change, agreed: :brings_back)).status(),
    )

    is_back = past_readings(ann).is_empty()
    expect statuses == if is_back { (400, 200) } else { (200, 400) }
    expect board_of(ann).known.units == if is_back { 3000 } else { 100 }
  }))
}

test "a new time zone can reopen the cycle that has just ended" with scenarios, test_tabs {
  play(() => {
    terms = Terms { ..family_terms, renewal_day: 2 }
    ann = with_plan("ann", terms)
    report(ann, 5)
    wait(15h)
    change_terms(ann, Terms { ..terms, zone: "America/New_York" })
    expect board_of(ann).cycle.starts == date("2027-02-02") and latest(ann).total == 5
    wait(5h)
    expect past_readings(ann) == ["2027-02-02 to 2027-03-01: ann 5.00"]
  })
}

test "a reading that goes to History as earlier dates are being saved doesn't come back unasked"
    with scenarios, test_tabs {
  agreed: Outcome? = each(none, :closes_cycle, :keeps_readings)
  play(() => {
    terms = Terms { ..family_terms, renewal_day: 2 }
    ann = with_plan("ann", terms)
    on_the_tenth = Terms { ..terms, renewal_day: 10 }
    expect ann.send(Server.plans.choices_for(on_the_tenth)).is_empty()
    report(ann, 30)
    wait(15h)
    expect ann.send(Server.plans.set_terms(Edit.of(terms, on_the_tenth), agreed: agreed)) fails e
      and e.message.contains("Save again")
    expect past_readings(ann) == ["2027-02-02 to 2027-03-01: ann 30.00"]
  })
}

// An earlier release could close March, with Bo's reading, and then run from February 20.
test "a closed cycle that overlaps from an earlier release isn't started over, but can come back" {
  var db = family()
  running = cycle_around(date("2027-03-10"), Terms { ..family_terms, renewal_day: 20 }, 3)
  db.save_cycle("p", running)
  viewer = viewer_in(db, "ann")

  now = date("2027-03-10").start_of_day()
  repeating = propose(db, viewer, family_terms, now)
  expect repeating.try_on_copy(db, viewer, each(Answer.all)) fails e
    and refused_dates.explained(e, repeating, db, viewer).message
      == "That would start a closed cycle over, without its readings. You can make this change from Apr 1."

  earlier = propose(db, viewer, Terms { ..family_terms, renewal_day: 19 }, now)
  expect earlier.question.choices() == [:brings_back]
  earlier.save(edit db, viewer, :brings_back)
  expect viewer.tally_of(db, earlier.proposed, "bo").total() == 3 and db.past_cycles.size() == 0
}

// ## Top-ups

test "a later first day splits the top-ups if the plan renewed, and going back joins them"
    with scenarios, test_tabs {
  play(() => {
    (ann, bo) = ann_and_bo(Terms { ..forty, renewal_day: 10 })
    report(bo, 12)
    top_up(ann, 2, day: "2027-02-15")
    top_up(ann, 5, day: "2027-02-25")
    first = board_of(ann)
    expect first.pool == 47

    tab = save_renewal_day(ann, "20")
    tab.click("The day was wrong")
    expect tab.texts(css(".form-error")) == [
      "These dates would leave the 2 GB top-up from Feb 15 in no cycle. You can remove that top-up on the board.",
    ]
    expect board_of(ann) == first and terms_of(ann).renewal_day == 10

    tab.click("Save")
    tab.click("The plan renewed")
    expect running_pool(ann) == "2027-02-20 to 2027-03-19: 0.00 of 45.00"
    expect past_pools(ann) == ["2027-02-10 to 2027-03-09: 12.00 of 42.00"]

    save_renewal_day(ann, "10").click("Bring them back")
    expect running_pool(ann) == "2027-02-10 to 2027-03-09: 12.00 of 47.00"
    expect board_of(ann).top_ups == first.top_ups and past_pools(ann).is_empty()
  })
}

test "with no readings there's no cycle to close, so a top-up stops a later first day"
    with scenarios {
  play(() => {
    ann = with_plan("ann", Terms { ..forty, renewal_day: 10 })
    top_up(ann, 2.5, day: "2027-02-15")
    expect ann.send(Server.plans.choices_for(Terms { ..forty, renewal_day: 16 })) fails e
      and e.message.contains("the 2.5 GB top-up from Feb 15")
    change_terms(ann, Terms { ..forty, renewal_day: 15 })
    expect running_pool(ann) == "2027-02-15 to 2027-03-14: 0.00 of 42.50"
  })
}

test "a top-up isn't handed to a closed cycle whose dates still hold its day" with scenarios {
  play(() => {
    ann = with_plan("ann", Terms { ..forty, renewal_day: 10 })
    report(ann, 1, day: "2027-02-12")
    change_terms(ann, Terms { ..forty, renewal_day: 20 })
    top_up(ann, 2, day: "2027-02-22")
    expect change_terms(ann, Terms { ..forty, renewal_day: 25 }) fails e
      and e.message.contains("from Feb 22 in no cycle")
  })
}

test "an earlier first day asks before top-ups come back, though no reading does"
    with scenarios, test_tabs {
  play(() => {
    terms = Terms { ..forty, renewal_day: 2 }
    ann = with_plan("ann", terms)
    top_up(ann, 2, day: "2027-02-05")
    top_up(ann, 5)
    wait(24h)
    expect past_pools(ann) == ["2027-02-02 to 2027-03-01: 0.00 of 47.00"]
    expect ann.send(Server.plans.set_terms(Edit.of(terms, Terms {
      ..terms,
      renewal_day: 10,
    }))) fails e and e.message.contains("Save again")

    tab = save_renewal_day(ann, "10")
    expect tab.is_visible("Bring earlier top-ups back?") and board_of(ann).pool == 40
    tab.click("Bring them back")
    expect running_pool(ann) == "2027-02-10 to 2027-03-09: 0.00 of 45.00"
    expect past_pools(ann) == ["2027-02-02 to 2027-02-09: 0.00 of 42.00"]
  })
}

test "a closed cycle that only stays for its top-up doesn't set the first guess"
    with scenarios, test_tabs {
  is_topped_up = each(false, true)
  play(() => {
    _ = running_short()
    wait(24h * 28)
    report(signed_in("ann"), 1)
    if is_topped_up { top_up(signed_in("ann"), 5, day: "2027-04-02") }
    wait(24h * 17)
    ann = signed_in("ann")
    change_terms(ann, Terms { ..forty, renewal_day: 10 })
    expect past_pools(ann).size == if is_topped_up { 2 } else { 1 }
    expect listed(ann, "bo")?.pace == 807  // (8000 + 3 × 666) / 12.375, from March
  })
}

test "a top-up that arrives with a later first day is refused, or stays with its cycle"
    with scenarios {
  simulate(only: [], () => play(() => {
    terms = Terms { ..forty, renewal_day: 10 }
    ann = with_plan("ann", terms)
    report(ann, 1, day: "2027-02-12")
    change = Edit.of(terms, Terms { ..terms, renewal_day: 20 })
    (status, _) = tasks.all(
      () => ann.post_call(Server.top_ups.record(date("2027-02-10"), 2, date("2027-02-15")))
        .status(),
      () => ann.send(Server.plans.set_terms(change, agreed: :closes_cycle)),
    )

    expect board_of(ann).pool == 40
    expect (status, ann.send(Server.history.past_cycles())[0].pool.units) is (200, 4200)
      | (400, 4000)
  }))
}
