import tasks
import test_tabs { BrowserTab, becomes_true, css, wait }
import server/scenarios { kill, start }
import ../share/cycle { date }
import ../share/terms { Terms }
import ./account { joined }
import ./helpers {
  ann_and_bo, change_terms, family_terms, forty, latest, report, save_by_form, with_plan,
}
import ./main { play }

test "a reading replaces the last one, can't be lower, and is only that person's" with scenarios {
  play(() => {
    (ann, bo) = ann_and_bo()
    report(ann, 2)
    report(ann, 3.5)
    report(ann, 3.5)
    expect report(ann, 3.49) fails e and e.message.starts_with("Your last reading was 3.5 GB")
    report(bo, 1)
    expect latest(ann).total == 3.5 and latest(bo).total == 1
    expect joined("cy").send(Server.readings.enter(date("2027-03-01"), 1, none)) fails e
      and e.message == "You aren't on a plan."
  })
}

test "nothing carries past a renewal, even a reading that was typed before it"
    with scenarios, test_tabs {
  play(() => {
    ann = with_plan("ann", Terms { ..family_terms, renewal_day: 2 })
    report(ann, 20)
    wait(15h)
    expect ann.send(Server.readings.mine()) is none
    expect ann.send(Server.readings.enter(date("2027-02-02"), 21, none)) fails e
      and e.message.starts_with("A new cycle has begun")
    expect report(ann, 21, day: "2027-03-01") fails e and e.message.contains("an earlier cycle")
    report(ann, 0.1)
    expect latest(ann) == Latest { number: 1, total: 0.1, day: date("2027-03-02") }
  })
}

test "a reading can be from an earlier day, but not before the latest or in the future"
    with scenarios {
  play(() => {
    ann = with_plan("ann", Terms { ..family_terms, renewal_day: 20 })
    report(ann, 2, day: "2027-02-25")
    expect report(ann, 3, day: "2027-02-24") fails e and e.message.contains("from a later day")
    expect report(ann, 3, day: "2027-03-02") fails e and e.message == "That day hasn't come yet."
    report(ann, 3, day: "2027-02-25")
    expect latest(ann) == Latest { number: 2, total: 3, day: date("2027-02-25") }
  })
}

test "an evening's reading can be corrected upward the next morning" with scenarios, test_tabs {
  play(() => {
    ann = with_plan("ann")
    wait(11h)
    report(ann, 1)
    wait(12h)
    report(ann, 1.5, day: "2027-03-01")
    expect latest(ann) == Latest { number: 2, total: 1.5, day: date("2027-03-01") }
  })
}

test "a reading can be entered just after the plan's clock has gone back" with scenarios {
  play(() => {
    ann = with_plan("ann")
    report(ann, 1)
    change_terms(ann, Terms { ..family_terms, zone: "America/New_York" })
    report(ann, 2)
    expect latest(ann) == Latest { number: 2, total: 2, day: date("2027-03-01") }
  })
}

// It's March 1 in UTC, and still February 28 in Honolulu.
test "a reading can be entered when a new time zone has turned the date back" with scenarios {
  play(() => {
    terms = Terms { ..family_terms, renewal_day: 15 }
    ann = with_plan("ann", terms)
    report(ann, 1)
    change_terms(ann, Terms { ..terms, zone: "Pacific/Honolulu" })
    report(ann, 2)
    expect latest(ann) == Latest { number: 2, total: 2, day: date("2027-03-01") }
  })
}

test "a typo can be taken back once, and only for an hour" with scenarios, test_tabs {
  play(() => {
    ann = with_plan("ann")
    report(ann, 4)
    report(ann, 45)
    typo = Seen.of(latest(ann))
    wait(59m)
    ann.send(Server.readings.take_back(typo))
    expect ann.send(Server.readings.take_back(typo)) fails e and e.message.contains("changed since")
    wait(1m)
    expect ann.send(Server.readings.mine())?.may_take_back == false
    expect ann.send(Server.readings.take_back(Seen.of(latest(ann)))) fails e
      and e.message.contains("in the hour after")
    expect latest(ann).total == 4
  })
}

test "a reading is saved once, even if it's sent again after the server is killed" with scenarios {
  play(() => {
    ann = with_plan("ann")
    same_call = ann.with_header("idempotency-key", "k1")
    same_call.send(Server.readings.enter(date("2027-03-01"), 2, none))
    kill()
    start([])
    same_call.send(Server.readings.enter(date("2027-03-01"), 2, none))
    expect latest(ann) == Latest { number: 1, total: 2, day: date("2027-03-01") }
  })
}

// ## Through the page

fn known_total(tab: BrowserTab) -> Text { copy tab.texts(css(".figures .known"))[0] }

test "someone enters readings in MB and GB, and is told why a lower one is refused"
    with scenarios, test_tabs {
  play(() => {
    tab = with_plan("ann", Terms { ..family_terms, renewal_day: 25 }).open_tab("/")
    expect tab.is_visible("Waiting for a first reading")
    tab.type("Unit", "MB")
    tab.type("As of", "Sat, Feb 27")
    save_by_form(tab, "846")
    expect tab.is_visible("A new one replaces your 0.85 GB from 2 days ago.")
    expect tab.texts(css("select[name=day] option")) == ["Right now", "Sun, Feb 28", "Sat, Feb 27"]

    save_by_form(tab, "2.5")
    expect known_total(tab) == "2.5 GB" and tab.value(css("#total")) == ""
    save_by_form(tab, "2")
    expect tab.has_text(css(".field-error"), "Your last reading was 2.5 GB")
    save_by_form(tab, "-1")
    expect tab.is_visible("Enter a total from 0 to 10,000 GB.") and known_total(tab) == "2.5 GB"
  })
}

test "a negative total is refused in either unit, however small" with scenarios, test_tabs {
  (unit, typed) = (each("MB", "GB"), each("-3", "-0.01"))
  play(() => {
    ann = with_plan("ann")
    tab = ann.open_tab("/")
    tab.type("Unit", unit)
    save_by_form(tab, typed)
    expect ann.send(Server.readings.mine()) is none
    expect tab.is_visible("Enter a total from 0 to 10,000 GB.")

    tab.type("Unit", "MB")
    save_by_form(tab, "3")
    expect latest(ann) == Latest { number: 1, total: 0, day: date("2027-03-01") }
  })
}

test "the page asks about a likely typo, which can be taken back for an hour"
    with scenarios, test_tabs {
  play(() => {
    tab = with_plan("ann").open_tab("/")
    save_by_form(tab, "0.4")
    save_by_form(tab, "45")
    tab.click("Cancel")
    expect known_total(tab) == "0.4 GB"
    save_by_form(tab, "45")
    tab.click("Yes, save it")
    expect tab.is_visible("The data has run out")
    tab.click("Typo? Take it back")
    expect known_total(tab) == "0.4 GB"
    tab.hide()
    wait(1h)
    tab.show()
    expect not tab.is_visible("Typo? Take it back")
  })
}

// Ann's estimate is 6046 MB. Three times that, and a tenth of the allowance, come to 22,138.
test "the page only asks about a total that's over the line" with scenarios, test_tabs {
  play(() => {
    (ann, _) = ann_and_bo(forty)
    wait(24h * 9)
    tab = ann.open_tab("/")
    save_by_form(tab, "22.14")
    expect tab.is_visible("Is 22.14 GB right?")
    tab.click("Cancel")
    expect ann.send(Server.readings.mine()) is none
    save_by_form(tab, "22.13")
    expect not tab.is_visible("Is 22.13 GB right?") and latest(ann).total == 22.13
  })
}

test "a reading whose reply is lost is saved once" with scenarios, test_tabs {
  play(() => {
    ann = with_plan("ann")
    tab = ann.open_tab("/")
    tab.set_network(:lost_reply(1), only: "/_calls/readings/enter")
    save_by_form(tab, "1.5")
    expect becomes_true(1m, () => known_total(tab) == "1.5 GB" and tab.value(css("#total")) == "")
    expect latest(ann).number == 1
  })
}

test "a total that's left in the field overnight doesn't reach the next cycle"
    with scenarios, test_tabs {
  play(() => {
    tab = with_plan("ann", Terms { ..family_terms, renewal_day: 2 }).open_tab("/")
    tab.type(css("#total"), "2")
    tab.hide()
    wait(15h)
    tab.show()
    expect tab.is_visible("Total used since Mar 2") and tab.value(css("#total")) == ""
    tab.reload()
    expect tab.value(css("#total")) == ""
  })
}

test "whichever of two devices is slower, the higher reading stands" with scenarios, test_tabs {
  is_lower_late = each(true, false)
  play(() => {
    (ann, bo) = ann_and_bo()
    (tab, bos_tab) = (ann.open_tab("/"), bo.open_tab("/"))
    for slow in [tab, bos_tab] {
      slow.set_network(:late_request(5s), only: "/_calls/readings/enter")
    }

    save_by_form(tab, if is_lower_late { "1" } else { "2" })
    save_by_form(bos_tab, "0.5")
    report(ann, if is_lower_late { 2 } else { 1 })
    wait(10s)
    expect known_total(tab) == "2.5 GB" and known_total(bos_tab) == "2.5 GB"
    expect tab.has_text(css("#reading"), "Your last reading was 2 GB") == is_lower_late
  })
}
