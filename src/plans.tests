import test_tabs { css, open_tab }
import server/scenarios { TestClient, anonymous }
import ./account { join_by_form, joined }
import ./main { play }

// A scene starts on March 1, so this plan has 1 GB for each day of its first cycle.
pub const family_terms = Terms { name: "The Parks", allowance: 31, renewal_day: 1, zone: "UTC" }

pub fn holder(name: Str, terms: Terms = family_terms) -> TestClient {
  client = joined(name)
  client.send(Server.plans.start(terms))
  client
}

test "someone signs up and starts a plan, after a mistake" with scenarios, test_tabs {
  play(() => {
    tab = open_tab("/")
    join_by_form(tab, "ann")
    tab.type("Plan name", "The Parks")
    tab.type("Allowance in GB", "40")
    tab.type("Renews on day", "32")
    tab.click("Start the plan")
    expect tab.is_visible("Enter a day of the month, from 1 to 31.")
    tab.type("Renews on day", "12")
    tab.click("Start the plan")
    expect tab.texts(css("h1")) == ["The Parks"]
  })
}

test "a second plan, an unknown zone and a visitor are refused" with scenarios {
  play(() => {
    expect holder("ann").send(Server.plans.start(family_terms)) fails e
      and e.message.contains("already on a plan")
    expect joined("bo").send(Server.plans.start(Terms { ..family_terms, zone: "Mars" })) fails e
      and e.message == "Choose a time zone from the list."
    expect anonymous().send(Server.plans.start(family_terms)) fails e and e.kind is :signed_out
  })
}
