import calls { Edit }
import tasks
import test_tabs { BrowserTab, becomes_true, css, wait }
import server/scenarios { TestClient, kill, start }
import ../share/cycle { date }
import ../share/terms { Terms }
import ./account { joined }
import ./helpers {
  ann_and_bo, board_of, change_terms, family_terms, forty, latest, on_the_second, report,
  save_by_form, save_renewal_day, terms_of, with_plan,
}
import ./main { play }
import ./plans { Outcome }
import ./history

test "a reading replaces the last one, can't be lower, and is only that person's" with scenarios {
  play(() => {
    (ann, bo) = ann_and_bo()
    report(ann, 2)
    report(ann, 3.5)
    report(ann, 3.5)
    expect report(ann, 3.49) fails e and e.message.starts_with("Your last reading was 3.5 GB")
    report(bo, 1)
    expect latest(ann).total == 3.5 and latest(bo).total == 1
    expect joined("cy").send(Server.readings.enter(date("2027-03-01"), 1, none)) fails e
      and e.message == "You aren't on a plan."
  })
}

test "nothing carries past a renewal, even a reading that was typed before it"
    with scenarios, test_tabs {
  play(() => {
    ann = with_plan("ann", Terms { ..family_terms, renewal_day: 2 })
    report(ann, 20)
    wait(15h)
    expect ann.send(Server.readings.mine()) is none
    expect ann.send(Server.readings.enter(date("2027-02-02"), 21, none)) fails e
      and e.message.starts_with("A new cycle has begun")
    expect report(ann, 21, day: "2027-03-01") fails e and e.message.contains("an earlier cycle")
    report(ann, 0.1)
    expect latest(ann) == Latest { number: 1, total: 0.1, day: date("2027-03-02") }
  })
}

test "a reading can be from an earlier day, but not before the latest or in the future"
    with scenarios {
  play(() => {
    ann = with_plan("ann", Terms { ..family_terms, renewal_day: 20 })
    report(ann, 2, day: "2027-02-25")
    expect report(ann, 3, day: "2027-02-24") fails e and e.message.contains("from a later day")
    expect report(ann, 3, day: "2027-03-02") fails e and e.message == "That day hasn't come yet."
    report(ann, 3, day: "2027-02-25")
    expect latest(ann) == Latest { number: 2, total: 3, day: date("2027-02-25") }
  })
}

test "an evening's reading can be corrected upward the next morning" with scenarios, test_tabs {
  play(() => {
    ann = with_plan("ann")
    wait(11h)
    report(ann, 1)
    wait(12h)
    report(ann, 1.5, day: "2027-03-01")
    expect latest(ann) == Latest { number: 2, total: 1.5, day: date("2027-03-01") }
  })
}

test "a reading can be entered just after the plan's clock has gone back" with scenarios {
  play(() => {
    ann = with_plan("ann")
    report(ann, 1)
    change_terms(ann, Terms { ..family_terms, zone: "America/New_York" })
    report(ann, 2)
    expect latest(ann) == Latest { number: 2, total: 2, day: date("2027-03-01") }
  })
}

// It's March 1 in UTC, and still February 28 in Honolulu.
test "a reading can be entered when a new time zone has turned the date back" with scenarios {
  play(() => {
    terms = Terms { ..family_terms, renewal_day: 15 }
    ann = with_plan("ann", terms)
    report(ann, 1)
    change_terms(ann, Terms { ..terms, zone: "Pacific/Honolulu" })
    report(ann, 2)
    expect latest(ann) == Latest { number: 2, total: 2, day: date("2027-03-01") }
  })
}

test "a typo can be taken back once, and only for an hour" with scenarios, test_tabs {
  play(() => {
    ann = with_plan("ann")
    report(ann, 4)
    report(ann, 45)
    typo = Seen.of(latest(ann))
    wait(59m)
    ann.send(Server.readings.take_back(typo))
    expect ann.send(Server.readings.take_back(typo)) fails e and e.message.contains("changed since")
    wait(1m)
    expect ann.send(Server.readings.mine())?.may_take_back == false
    expect ann.send(Server.readings.take_back(Seen.of(latest(ann)))) fails e
      and e.message.contains("in the hour after")
    expect latest(ann).total == 4
  })
}

test "a reading is saved once, even if it's sent again after the server is killed" with scenarios {
  play(() => {
    ann = with_plan("ann")
    same_call = ann.with_header("idempotency-key", "k1")
    same_call.send(Server.readings.enter(date("2027-03-01"), 2, none))
    kill()
    start([])
    same_call.send(Server.readings.enter(date("2027-03-01"), 2, none))
    expect latest(ann) == Latest { number: 1, total: 2, day: date("2027-03-01") }
  })
}

test "a new renewal day keeps the readings, unless it leaves one behind" with scenarios, test_tabs {
  play(() => {
    ann = with_plan("ann", Terms { ..family_terms, renewal_day: 10 })
    report(ann, 5, day: "2027-02-20")
    tab = ann.open_tab("/plan")
    tab.type("Renews on day", "20")
    tab.click("Save")
    tab.click("The day was wrong")
    expect tab.is_visible("This cycle runs Feb 20 – Mar 19.") and latest(ann).total == 5

    tab.type("Renews on day", "21")
    tab.click("Save")
    tab.click("Cancel")
    expect latest(ann).total == 5
    tab.click("Save")
    tab.click("Start afresh")
    expect tab.is_visible("This cycle runs Feb 21 – Mar 20.")
    expect ann.send(Server.readings.mine()) is none
  })
}

test "a reading that arrives with a new renewal day is kept in the cycle that it was typed for"
    with scenarios {
  simulate(only: [], () => play(() => {
    terms = Terms { ..family_terms, renewal_day: 20 }
    (ann, bo) = ann_and_bo(terms)
    change = Edit.of(terms, Terms { ..terms, renewal_day: 27 })
    (is_saved, _) = tasks.all(
      () => bo.post_call(Server.readings.enter(date("2027-02-20"), 2, date("2027-02-25"))).status()
        == 200,
      () => ann.send(Server.plans.set_terms(change, agreed: :closes_cycle)),
    )

    expect bo.send(Server.readings.mine()) is none
    expect bo.send(Server.history.past_cycles()).map(it => it.known.units)
      == if is_saved { [200] } else { [] }
  }))
}

test "a reading that arrives as new dates are being saved doesn't close the cycle unasked"
    with scenarios, test_tabs {
  play(() => {
    (ann, bo) = ann_and_bo(Terms { ..family_terms, renewal_day: 10 })
    tab = ann.open_tab("/plan")
    report(ann, 5)
    tab.set_network(:late_request(1s), only: "/_calls/plans/set_terms")
    tab.type("Renews on day", "21")
    tab.click("Save")
    tab.click("The day was wrong")
    report(bo, 2, day: "2027-02-15")
    wait(5s)
    expect ann.send(Server.readings.mine())?.latest.total == 5
    expect tab.has_text(css(".form-error"), "Save again")

    tab.set_network(:ok)
    tab.click("Save")
    tab.click("Start afresh")
    expect tab.is_visible("This cycle runs Feb 21 – Mar 20.")
  })
}

test "a reading that goes to History as earlier dates are being saved doesn't come back unasked"
    with scenarios, test_tabs {
  agreed: Outcome? = each(none, :closes_cycle, :keeps_readings)
  play(() => {
    terms = Terms { ..family_terms, renewal_day: 2 }
    ann = with_plan("ann", terms)
    on_the_tenth = Terms { ..terms, renewal_day: 10 }
    expect ann.send(Server.plans.choices_for(on_the_tenth)).is_empty()
    report(ann, 30)
    wait(15h)
    expect ann.send(Server.plans.set_terms(Edit.of(terms, on_the_tenth), agreed: agreed)) fails e
      and e.message.contains("Save again")
    expect past_cycles(ann) == ["2027-02-02 to 2027-03-01: ann 30.00"]
  })
}

test "agreeing to anything else isn't agreeing to close the cycle" with scenarios {
  agreed: Outcome = each(:brings_back, :keeps_readings)
  play(() => {
    terms = Terms { ..family_terms, renewal_day: 10 }
    ann = with_plan("ann", terms)
    report(ann, 5, day: "2027-02-15")
    change = Edit.of(terms, Terms { ..terms, renewal_day: 21 })
    expect ann.send(Server.plans.set_terms(change, agreed: agreed)) fails e
      and e.message.contains("Save again")
  })
}

// ## A wrong day, or a renewal

// Returns Ann, and her page as it asks about her 25 GB.
fn asked_about_first_day() -> (TestClient, BrowserTab) {
  (ann, _) = ann_and_bo(on_the_second)
  report(ann, 25)
  tab = save_renewal_day(ann, "1")
  expect tab.is_visible("This cycle runs Feb 2 – Mar 1.")
  expect tab.is_visible("Was the day wrong, or has the plan renewed?")
  (ann, tab)
}

test "if the plan really renewed, its readings go to History" with scenarios, test_tabs {
  play(() => {
    (ann, tab) = asked_about_first_day()
    tab.click("The plan renewed")
    expect tab.is_visible("This cycle runs Mar 1 – Mar 31.") and board_of(ann).known == 0
    expect ann.send(Server.history.past_cycles()).map(it => it.known) == [25]
    report(ann, 0.3)
  })
}

test "if the day was wrong, the readings stay" with scenarios, test_tabs {
  play(() => {
    (ann, tab) = asked_about_first_day()
    tab.click("The day was wrong")
    expect tab.is_visible("This cycle runs Mar 1 – Mar 31.") and board_of(ann).known == 25
    expect ann.send(Server.history.past_cycles()).is_empty()
    expect report(ann, 0.3) fails e and e.message.starts_with("Your last reading was 25 GB")
  })
}

test "with no answer nothing is saved, and the holder is asked again" with scenarios, test_tabs {
  is_escaped = each(false, true)
  play(() => {
    (ann, tab) = asked_about_first_day()
    if is_escaped { tab.press("escape") } else { tab.click("Cancel") }
    expect terms_of(ann) == on_the_second and board_of(ann).known == 25
    tab.click("Save")
    expect tab.is_visible("Was the day wrong, or has the plan renewed?")
  })
}

test "a first reading that arrives as a later day is being saved isn't carried over unasked"
    with scenarios, test_tabs {
  play(() => {
    (ann, bo) = ann_and_bo(on_the_second)
    tab = ann.open_tab("/plan")
    tab.set_network(:late_request(1s), only: "/_calls/plans/set_terms")
    tab.type("Renews on day", "1")
    tab.click("Save")
    report(bo, 25)
    wait(5s)
    expect terms_of(ann) == on_the_second
    expect tab.has_text(css(".form-error"), "Save again")
  })
}

// ## An earlier first day

fn past_cycles(client: TestClient) -> List<Text> {
  client.send(Server.history.past_cycles()).map(past => {
    "{past.starts} to {past.last_day}: {past.readings.map(it => "{it.name} {it.total}").join(", ")}"
  })
}

test "a late correction brings back the readings within its dates" with scenarios, test_tabs {
  play(() => {
    (ann, bo) = ann_and_bo(on_the_second)
    report(ann, 2, day: "2027-02-05")
    report(ann, 30)
    wait(24h)
    report(bo, 6)
    tab = save_renewal_day(ann, "10")
    expect tab.is_visible("Bring earlier readings back?")
    tab.click("Cancel")
    expect board_of(ann).known == 6

    tab.click("Save")
    tab.click("Bring them back")
    expect tab.is_visible("This cycle runs Feb 10 – Mar 9.") and board_of(ann).known == 36
    expect report(ann, 1) fails e and e.message.starts_with("Your last reading was 30 GB")
    tab.click("History")
    expect tab.texts(css(".this-cycle td")).chunks(4).map(row => row.join(" | "))
      == ["bo | Tue, Mar 2 | 6 GB | 6 GB", "ann | Mon, Mar 1 | 30 GB | 30 GB"]
    expect tab.texts(css(".past-cycles td"))[0] == "Feb 2 – Feb 9, 2027"
    expect tab.texts(css(".past-cycles td p")) == ["ann: 2 GB on Feb 5"]
  })
}

test "a correction that would make a total fall is refused, until the day that it names"
    with scenarios, test_tabs {
  play(() => {
    (ann, _) = ann_and_bo(on_the_second)
    report(ann, 30)
    wait(24h)
    report(ann, 1)
    tab = save_renewal_day(ann, "10")
    expect tab.has_text(css(".form-error"), "ann's total would fall")
    expect tab.has_text(css(".form-error"), "You can make this change from Mar 10.")
    expect tab.is_visible("This cycle runs Mar 2 – Apr 1.") and board_of(ann).known == 1
    expect past_cycles(ann) == ["2027-02-02 to 2027-03-01: ann 30.00"]
    tab.close()

    on_the_tenth = Terms { ..on_the_second, renewal_day: 10 }
    wait(24h * 7)
    expect change_terms(ann, on_the_tenth) fails e and e.message.ends_with("from Mar 10.")
    wait(15h)
    change_terms(ann, on_the_tenth)
  })
}

test "a mistyped day can be put back, which reopens its cycle" with scenarios, test_tabs {
  play(() => {
    terms = Terms { ..on_the_second, renewal_day: 10 }
    (ann, bo) = ann_and_bo(terms)
    report(ann, 5, day: "2027-02-15")
    report(bo, 12)
    change_terms(ann, Terms { ..terms, renewal_day: 20 })
    expect board_of(ann).known == 0

    tab = save_renewal_day(ann, "10")
    tab.click("Bring them back")
    expect tab.is_visible("This cycle runs Feb 10 – Mar 9.") and board_of(ann).known == 17
    expect past_cycles(ann).is_empty()
    expect report(bo, 11) fails e and e.message.starts_with("Your last reading was 12 GB")
  })
}

test "readings come back in the order taken, among those entered since" with scenarios, test_tabs {
  play(() => {
    terms = Terms { ..family_terms, renewal_day: 3 }
    ann = with_plan("ann", terms)
    report(ann, 5, day: "2027-02-20")
    report(ann, 9, day: "2027-02-27")
    change_terms(ann, Terms { ..terms, renewal_day: 21 })
    report(ann, 7, day: "2027-02-24")
    change_terms(ann, terms)
    expect ann.send(Server.history.this_cycle()).map(it => it.total) == [9, 7, 5]
  })
}

test "a reopened cycle still takes its first guess from the one before it"
    with scenarios, test_tabs {
  play(() => {
    ann = with_plan("ann", on_the_second)
    report(ann, 10)
    wait(48h)
    report(ann, 1)
    before = board_of(ann)
    change_terms(ann, Terms { ..on_the_second, renewal_day: 3 }, has_renewed: true)
    change_terms(ann, on_the_second)
    expect board_of(ann).outlook == before.outlook
    expect past_cycles(ann) == ["2027-02-02 to 2027-03-01: ann 10.00"]
  })
}

test "a reading that arrives with an earlier first day is never lost, or followed by a lower one"
    with scenarios, test_tabs {
  simulate(only: [], () => play(() => {
    (ann, bo) = ann_and_bo(on_the_second)
    report(bo, 30)
    wait(15h)
    change = Edit.of(on_the_second, Terms { ..on_the_second, renewal_day: 10 })
    statuses = tasks.all(
      () => bo.post_call(Server.readings.enter(date("2027-03-02"), 1, none)).status(),
      () => ann.post_call(Server.plans.set_terms(change, agreed: :brings_back)).status(),
    )

    is_back = past_cycles(ann).is_empty()
    expect statuses == if is_back { (400, 200) } else { (200, 400) }
    expect board_of(ann).known.units == if is_back { 3000 } else { 100 }
  }))
}

// It's March 1 in UTC, and February 28 in Honolulu for one more hour.
test "a new time zone can't go back over a renewal" with scenarios, test_tabs {
  play(() => {
    ann = with_plan("ann")
    report(ann, 5)
    honolulu = Terms { ..family_terms, zone: "Pacific/Honolulu" }
    expect change_terms(ann, honolulu) fails e
      and e.message
        == "A reading would lie after this cycle's new last day. You can make this change from Mar 1. That's by the clock in Pacific/Honolulu."
    wait(1h)
    change_terms(ann, honolulu)
    expect latest(ann).total == 5
  })
}

test "a new time zone can reopen the cycle that has just ended" with scenarios, test_tabs {
  play(() => {
    terms = Terms { ..family_terms, renewal_day: 2 }
    ann = with_plan("ann", terms)
    report(ann, 5)
    wait(15h)
    change_terms(ann, Terms { ..terms, zone: "America/New_York" })
    expect board_of(ann).cycle.starts == date("2027-02-02") and latest(ann).total == 5
    wait(5h)
    expect past_cycles(ann) == ["2027-02-02 to 2027-03-01: ann 5.00"]
  })
}

// ## Through the page

fn known_total(tab: BrowserTab) -> Text { copy tab.texts(css(".figures .known"))[0] }

test "someone enters readings in MB and GB, and is told why a lower one is refused"
    with scenarios, test_tabs {
  play(() => {
    tab = with_plan("ann", Terms { ..family_terms, renewal_day: 25 }).open_tab("/")
    expect tab.is_visible("Waiting for a first reading")
    tab.type("Unit", "MB")
    tab.type("As of", "Sat, Feb 27")
    save_by_form(tab, "846")
    expect tab.is_visible("A new one replaces your 0.85 GB from 2 days ago.")
    expect tab.texts(css("select[name=day] option")) == ["Right now", "Sun, Feb 28", "Sat, Feb 27"]

    save_by_form(tab, "2.5")
    expect known_total(tab) == "2.5 GB" and tab.value(css("#total")) == ""
    save_by_form(tab, "2")
    expect tab.has_text(css(".field-error"), "Your last reading was 2.5 GB")
    save_by_form(tab, "-1")
    expect tab.is_visible("Enter a total from 0 to 10,000 GB.") and known_total(tab) == "2.5 GB"
  })
}

test "a negative total is refused in either unit, however small" with scenarios, test_tabs {
  (unit, typed) = (each("MB", "GB"), each("-3", "-0.01"))
  play(() => {
    ann = with_plan("ann")
    tab = ann.open_tab("/")
    tab.type("Unit", unit)
    save_by_form(tab, typed)
    expect ann.send(Server.readings.mine()) is none
    expect tab.is_visible("Enter a total from 0 to 10,000 GB.")

    tab.type("Unit", "MB")
    save_by_form(tab, "3")
    expect latest(ann) == Latest { number: 1, total: 0, day: date("2027-03-01") }
  })
}

test "the page asks about a likely typo, which can be taken back for an hour"
    with scenarios, test_tabs {
  play(() => {
    tab = with_plan("ann").open_tab("/")
    save_by_form(tab, "0.4")
    save_by_form(tab, "45")
    tab.click("Cancel")
    expect known_total(tab) == "0.4 GB"
    save_by_form(tab, "45")
    tab.click("Yes, save it")
    expect tab.is_visible("The data has run out")
    tab.click("Typo? Take it back")
    expect known_total(tab) == "0.4 GB"
    tab.hide()
    wait(1h)
    tab.show()
    expect not tab.is_visible("Typo? Take it back")
  })
}

// Ann's estimate is 6046 MB. Three times that, and a tenth of the allowance, come to 22,138.
test "the page only asks about a total that's over the line" with scenarios, test_tabs {
  play(() => {
    (ann, _) = ann_and_bo(forty)
    wait(24h * 9)
    tab = ann.open_tab("/")
    save_by_form(tab, "22.14")
    expect tab.is_visible("Is 22.14 GB right?")
    tab.click("Cancel")
    expect ann.send(Server.readings.mine()) is none
    save_by_form(tab, "22.13")
    expect not tab.is_visible("Is 22.13 GB right?") and latest(ann).total == 22.13
  })
}

test "a reading whose reply is lost is saved once" with scenarios, test_tabs {
  play(() => {
    ann = with_plan("ann")
    tab = ann.open_tab("/")
    tab.set_network(:lost_reply(1), only: "/_calls/readings/enter")
    save_by_form(tab, "1.5")
    expect becomes_true(1m, () => known_total(tab) == "1.5 GB" and tab.value(css("#total")) == "")
    expect latest(ann).number == 1
  })
}

test "a total that's left in the field overnight doesn't reach the next cycle"
    with scenarios, test_tabs {
  play(() => {
    tab = with_plan("ann", Terms { ..family_terms, renewal_day: 2 }).open_tab("/")
    tab.type(css("#total"), "2")
    tab.hide()
    wait(15h)
    tab.show()
    expect tab.is_visible("Total used since Mar 2") and tab.value(css("#total")) == ""
    tab.reload()
    expect tab.value(css("#total")) == ""
  })
}

test "whichever of two devices is slower, the higher reading stands" with scenarios, test_tabs {
  is_lower_late = each(true, false)
  play(() => {
    (ann, bo) = ann_and_bo()
    (tab, bos_tab) = (ann.open_tab("/"), bo.open_tab("/"))
    for slow in [tab, bos_tab] {
      slow.set_network(:late_request(5s), only: "/_calls/readings/enter")
    }

    save_by_form(tab, if is_lower_late { "1" } else { "2" })
    save_by_form(bos_tab, "0.5")
    report(ann, if is_lower_late { 2 } else { 1 })
    wait(10s)
    expect known_total(tab) == "2.5 GB" and known_total(bos_tab) == "2.5 GB"
    expect tab.has_text(css("#reading"), "Your last reading was 2 GB") == is_lower_late
  })
}
