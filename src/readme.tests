// Plays the example in README.md, so change the two together.
import test_tabs { becomes_true, css, open_tab, wait }
import time { Date }
import server/scenarios
import ../share/cycle { date }
import ./account { join_by_form }
import ./helpers { save_by_form }
import ./main { play }
import ./wall_clock { short }

fn plus(day: Date, days: Int) -> Date { day.plus_days(days) else panic("too far off") }

// The cycles have 28, 31, 30 and 29 days. One renews on the 31st, and one spans a new year.
test "the README's example works on any day, at any hour" with scenarios, test_tabs {
  today = date(each("2027-03-02", "2027-03-08", "2027-04-07", "2028-01-03", "2028-02-20"))
  hour = each(0, 23)
  play(() => {
    wait(today.start_of_day() + 1h * hour - Clock.now())
    ann = open_tab("/")
    join_by_form(ann, "Ann")
    ann.type("Plan name", "The Parks")
    ann.type("Allowance in GB", "40")
    ann.type("Renews on day", "{plus(today, -7).day}")
    ann.click("Start the plan")
    ann.click("Invite your family")
    ann.type("Their name", "Bo")
    ann.type("Their email", "bo@example.com")
    ann.click("Invite")
    ann.click("Board")
    save_by_form(ann, "8")

    bo = open_tab("/", browser: "private")
    join_by_form(bo, "Bo")
    bo.click("Join The Parks")
    bo.type("As of", bo.texts(css("select[name=day] option"))[3])
    save_by_form(bo, "4")

    expect becomes_true(5s, () => ann.texts(css(".figures .known")) == ["12 GB"])
    expect ann.texts(css(".named strong, .named small")) == ["Bo", "Read 3 days ago"]
    expect any tenths in 20..=30 {
      ann.texts(css(".figures .estimated"))[0] == "≈ {tenths / 10}.{tenths % 10} GB"
    }

    expect [13, 14, 15].any(
      days => ann.is_visible("It may run out around {short(plus(today, days))}")
    )
  })
}
