// The days that refusals of new dates promise. model.tests waits for them on generated plans too.
import test_tabs { css, wait }
import server/scenarios { TestClient }
import ./account { signed_in }
import ./helpers {
  ann_and_bo, board_of, change_terms, family_terms, forty, latest, on_the_second, past_readings,
  report, save_renewal_day, top_up, with_plan,
}
import ./main { play }

test "a correction that would make a total fall is refused, until the day that it names"
    with scenarios, test_tabs {
  play(() => {
    (ann, _) = ann_and_bo(on_the_second)
    report(ann, 30)
    wait(24h)
    report(ann, 1)
    tab = save_renewal_day(ann, "10")
    expect tab.has_text(css(".form-error"), "ann's total would fall")
    expect tab.has_text(css(".form-error"), "You can make this change from Mar 10.")
    expect tab.is_visible("This cycle runs Mar 2 – Apr 1.") and board_of(ann).known == 1
    expect past_readings(ann) == ["2027-02-02 to 2027-03-01: ann 30.00"]
    tab.close()

    on_the_tenth = Terms { ..on_the_second, renewal_day: 10 }
    wait(24h * 7)
    expect change_terms(ann, on_the_tenth) fails e and e.message.ends_with("from Mar 10.")
    wait(15h)
    change_terms(ann, on_the_tenth)
  })
}

// It's March 1 in UTC, and February 28 in Honolulu for one more hour.
test "a new time zone can't go back over a renewal" with scenarios, test_tabs {
  play(() => {
    ann = with_plan("ann")
    report(ann, 5)
    honolulu = Terms { ..family_terms, zone: "Pacific/Honolulu" }
    expect change_terms(ann, honolulu) fails e
      and e.message
        == "A reading would lie after this cycle's new last day. You can make this change from Mar 1. That's by the clock in Pacific/Honolulu."
    wait(1h)
    change_terms(ann, honolulu)
    expect latest(ann).total == 5
  })
}

// It's March 1 in UTC, and February 28 in Honolulu for one more hour.
test "a new time zone can't leave a top-up after the last day" with scenarios, test_tabs {
  play(() => {
    ann = with_plan("ann", forty)
    top_up(ann, 5)
    honolulu = Terms { ..forty, zone: "Pacific/Honolulu" }
    expect change_terms(ann, honolulu) fails e
      and e.message.ends_with(
        "from Mar 1 in no cycle. You can remove that top-up on the board. You can make this change from Mar 1. That's by the clock in Pacific/Honolulu."
      )
    wait(1h)
    change_terms(ann, honolulu)
    expect board_of(ann).pool == 45
  })
}

// Returns Ann on April 2, when she has started afresh. Renewal day 5 would bring back her 10 GB
// from March 30, and then her 1 GB from April 1.
fn started_afresh() -> TestClient {
  _ = with_plan("ann", forty)
  wait(24h * 29)
  report(signed_in("ann"), 10)
  wait(24h * 2)
  ann = signed_in("ann")
  report(ann, 1)
  wait(24h)
  change_terms(ann, Terms { ..forty, renewal_day: 2 })
  ann
}

const would_fall = "Readings would come back from History, and ann's total would fall."

test "a refusal promises no day on which a top-up would be in the way" with scenarios, test_tabs {
  play(() => {
    ann = started_afresh()
    top_up(ann, 5)
    expect change_terms(ann, Terms { ..forty, renewal_day: 5 }) fails e and e.message == would_fall

    wait(24h * 3)
    tab = save_renewal_day(ann, "5")
    expect tab.texts(css(".form-error")) == [
      "These dates would leave the 5 GB top-up from Apr 2 in no cycle. You can remove that top-up on the board.",
    ]

    tab.click("Board")
    tab.click("Remove the 5 GB top-up from Apr 2")
    expect save_renewal_day(ann, "5").is_visible("This cycle runs Apr 5 – May 4.")
  })
}

test "with no top-up in the way, a refusal promises the day and keeps to it"
    with scenarios, test_tabs {
  play(() => {
    (ann, on_the_fifth) = (started_afresh(), Terms { ..forty, renewal_day: 5 })
    expect change_terms(ann, on_the_fifth) fails e
      and e.message == "{would_fall} You can make this change from Apr 5."
    wait(24h * 3)
    change_terms(ann, on_the_fifth)
  })
}

// At 09:00 on April 5 in UTC, it's still April 4 in Honolulu.
test "a day that's promised for a new time zone says whose clock it goes by"
    with scenarios, test_tabs {
  play(() => {
    (ann, honolulu) =
      (started_afresh(), Terms { ..forty, renewal_day: 5, zone: "Pacific/Honolulu" })
    wait(24h * 3)
    expect change_terms(ann, honolulu) fails e
      and e.message.ends_with("from Apr 5. That's by the clock in Pacific/Honolulu.")
    wait(1h)
    change_terms(ann, honolulu)
  })
}

// At 10:00 on March 1 in UTC, March 2 begins in Kiritimati, and it's February 28 in Pago Pago.
test "a refusal doesn't offer to remove a top-up whose cycle has ended" with scenarios, test_tabs {
  play(() => {
    ann = with_plan("ann", Terms { ..forty, renewal_day: 2, zone: "Pacific/Kiritimati" })
    top_up(ann, 5)
    wait(1h)
    expect change_terms(ann, Terms { ..forty, zone: "Pacific/Pago_Pago" }) fails e
      and e.message.contains("from Mar 1 in no cycle. You can make this change from Mar 1.")
  })
}
