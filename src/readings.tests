import test_tabs { wait }
import server/scenarios { TestClient, kill, start }
import ../share/cycle { date }
import ../share/terms { Terms }
import ./account { joined }
import ./invitations { relative }
import ./main { play }
import ./plans { family_terms, with_plan }

// Enters a reading in the cycle that's running, as taken now or on `day`.
pub fn report(client: TestClient, total: Total, day: Str? = none) {
  starts = client.send(Server.plans.overview()).cycle.starts
  client.send(Server.readings.enter(starts, total, day.map(text => date(text))))
}

fn latest(client: TestClient) -> Latest {
  (client.send(Server.readings.mine()) else panic("there's no reading")).latest
}

test "a reading replaces the last one, can't be lower, and is only that person's" with scenarios {
  play(() => {
    ann = with_plan("ann")
    bo = relative(ann, "bo")
    report(ann, 2)
    report(ann, 3.5)
    report(ann, 3.5)
    expect report(ann, 3.49) fails e and e.message.starts_with("Your last reading was 3.5 GB")
    report(bo, 1)
    expect latest(ann).total == 3.5 and latest(bo).total == 1
    expect joined("cy").send(Server.readings.enter(date("2027-03-01"), 1, none)) fails e
      and e.message == "You aren't on a plan."
  })
}

test "nothing carries past a renewal, even a reading that was typed before it"
    with scenarios, test_tabs {
  play(() => {
    ann = with_plan("ann", Terms { ..family_terms, renewal_day: 2 })
    report(ann, 20)
    wait(15h)
    expect ann.send(Server.readings.mine()) is none
    expect ann.send(Server.readings.enter(date("2027-02-02"), 21, none)) fails e
      and e.message.starts_with("A new cycle has begun")
    expect report(ann, 21, day: "2027-03-01") fails e and e.message.contains("an earlier cycle")
    report(ann, 0.1)
    expect latest(ann) == Latest { number: 1, total: 0.1, day: date("2027-03-02") }
  })
}

test "a reading can be from an earlier day, but not before the latest or in the future"
    with scenarios {
  play(() => {
    ann = with_plan("ann", Terms { ..family_terms, renewal_day: 20 })
    report(ann, 2, day: "2027-02-25")
    expect report(ann, 3, day: "2027-02-24") fails e and e.message.contains("from a later day")
    expect report(ann, 3, day: "2027-03-02") fails e and e.message == "That day hasn't come yet."
    report(ann, 3, day: "2027-02-25")
    expect latest(ann) == Latest { number: 2, total: 3, day: date("2027-02-25") }
  })
}

test "a typo can be taken back once, and only for an hour" with scenarios, test_tabs {
  play(() => {
    ann = with_plan("ann")
    report(ann, 4)
    report(ann, 45)
    typo = Seen.of(latest(ann))
    wait(59m)
    ann.send(Server.readings.take_back(typo))
    expect ann.send(Server.readings.take_back(typo)) fails e and e.message.contains("changed since")
    wait(1m)
    expect ann.send(Server.readings.mine())?.may_take_back == false
    expect ann.send(Server.readings.take_back(Seen.of(latest(ann)))) fails e
      and e.message.contains("in the hour after")
    expect latest(ann).total == 4
  })
}

test "a reading is saved once, even if it's sent again after the server is killed" with scenarios {
  play(() => {
    ann = with_plan("ann")
    same_call = ann.with_header("idempotency-key", "k1")
    same_call.send(Server.readings.enter(date("2027-03-01"), 2, none))
    kill()
    start([])
    same_call.send(Server.readings.enter(date("2027-03-01"), 2, none))
    expect latest(ann) == Latest { number: 1, total: 2, day: date("2027-03-01") }
  })
}

test "a new renewal day keeps the readings, unless it leaves one behind" with scenarios, test_tabs {
  play(() => {
    ann = with_plan("ann", Terms { ..family_terms, renewal_day: 10 })
    report(ann, 5, day: "2027-02-20")
    tab = ann.open_tab("/plan")
    tab.type("Renews on day", "20")
    tab.click("Save")
    expect tab.is_visible("This cycle runs Feb 20 – Mar 19.") and latest(ann).total == 5

    tab.type("Renews on day", "21")
    tab.click("Save")
    tab.click("Cancel")
    expect latest(ann).total == 5
    tab.click("Save")
    tab.click("Start afresh")
    expect tab.is_visible("This cycle runs Feb 21 – Mar 20.")
    expect ann.send(Server.readings.mine()) is none
  })
}
