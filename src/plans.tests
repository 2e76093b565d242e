import test_tabs { css, open_blank_tab, open_tab, wait }
import server/scenarios { anonymous }
import ./account { join_by_form, joined, sign_in_by_form }
import ./helpers { family_terms, terms_of, with_plan }
import ./main { play }

test "someone signs up and starts a plan, after a mistake" with scenarios, test_tabs {
  play(() => {
    tab = open_tab("/")
    join_by_form(tab, "ann")
    tab.type("Plan name", "The Parks")
    tab.type("Allowance in GB", "40")
    tab.type("Renews on day", "32")
    tab.click("Start the plan")
    expect tab.is_visible("Enter a day of the month, from 1 to 31.")
    tab.type("Renews on day", "12")
    tab.click("Start the plan")
    expect tab.texts(css("h1")) == ["The Parks"]
  })
}

test "a second plan, an unknown zone and a visitor are refused" with scenarios {
  play(() => {
    expect with_plan("ann").send(Server.plans.start(family_terms)) fails e
      and e.message.contains("already on a plan")
    expect joined("bo").send(Server.plans.start(Terms { ..family_terms, zone: "Mars" })) fails e
      and e.message == "Choose a time zone from the list."
    expect anonymous().send(Server.plans.start(family_terms)) fails e and e.kind is :signed_out
  })
}

test "the account holder corrects the allowance and the renewal day" with scenarios, test_tabs {
  play(() => {
    ann = with_plan("ann")
    tab = ann.open_tab("/plan")
    expect tab.is_visible("This cycle runs Mar 1 – Mar 31.")
    tab.type("Allowance in GB", "50")
    tab.type("Renews on day", "20")
    tab.click("Save")
    expect tab.is_visible("This cycle runs Feb 20 – Mar 19.")
    expect ann.send(Server.plans.overview()).cycle.allowance == 50
  })
}

test "terms from an out-of-date form don't undo a newer change" with scenarios {
  play(() => {
    ann = with_plan("ann")
    _ = ann.send(Server.plans.set_terms(Edit.of(family_terms, Terms {
      ..family_terms,
      allowance: 50,
    })))

    stale = Edit.of(family_terms, Terms { ..family_terms, renewal_day: 5 })
    expect ann.send(Server.plans.set_terms(stale)) fails _
    expect terms_of(ann) == Terms { ..family_terms, allowance: 50 }
  })
}

test "a plan renews at midnight in its own zone" with test_tabs, scenarios {
  play(() => {
    // It's just after 18:00 on March 1 in Tokyo.
    ann = with_plan("ann", Terms { ..family_terms, renewal_day: 2, zone: "Asia/Tokyo" })
    wait(5h + 50m)
    expect "{ann.send(Server.plans.overview()).cycle.starts}" == "2027-02-02"
    wait(10m)
    expect "{ann.send(Server.plans.overview()).cycle.starts}" == "2027-03-02"
  })
}

test "the time zone starts as the device's, and can be picked by typing" with scenarios, test_tabs {
  play(() => {
    (ann, tab) = (joined("ann"), open_blank_tab())
    tab.set_time_zone("America/New_York")
    tab.visit("/")
    sign_in_by_form(tab, "ann", "a-password")
    tab.type("Plan name", "The Parks")
    tab.type("Allowance in GB", "40")
    tab.type("Renews on day", "12")
    tab.click("Start the plan")
    expect terms_of(ann).zone == "America/New_York"

    tab.click("Plan")
    tab.type("Time zone", "los ang")
    tab.click("America/Los Angeles")
    tab.click("Save")
    expect terms_of(ann).zone == "America/Los_Angeles"
  })
}
