import calls { Edit }
import test_tabs { css, wait }
import server/scenarios { kill, start }
import ../share/cycle { date }
import ../share/terms { Terms }
import ./account { signed_in }
import ./helpers {
  board_of, family_terms, forty, mid_cycle, relative, report, terms_of, top_up, with_plan,
}
import ./main { play }
import ./plans

test "this cycle's readings are listed, newest first" with scenarios, test_tabs {
  play(() => {
    (ann, bo) = mid_cycle()
    report(ann, 8.25)
    tab = bo.open_tab("/")
    tab.click("History")
    expect tab.texts(css(".this-cycle td")).chunks(4).map(row => row.join(" | ")) == [
      "ann | Mon, Mar 1 | 8.25 GB | 0.25 GB",
      "ann | Sat, Feb 27 | 8 GB | 6 GB",
      "bo | Sun, Feb 21 | 1.5 GB | 1.5 GB",
      "ann | Fri, Feb 19 | 2 GB | 2 GB",
    ]
    expect tab.is_visible("A cycle is listed here once the plan has renewed.")
  })
}

test "a past cycle keeps its last readings and its allowance" with scenarios, test_tabs {
  play(() => {
    ann = with_plan("ann", Terms { ..family_terms, renewal_day: 2 })
    report(ann, 2, day: "2027-02-10")
    report(ann, 7, day: "2027-02-26")
    report(relative(ann, "bo"), 9.25)
    wait(15h)
    expect ann.send(Server.history.past_cycles()).map(it => it.known) == [16.25]
    expect with_plan("cy").send(Server.history.past_cycles()).is_empty()

    terms = terms_of(ann)
    _ = ann.send(Server.plans.set_terms(Edit.of(terms, Terms { ..terms, allowance: 50 })))
    kill()
    start([])
    tab = ann.open_tab("/history")
    expect tab.is_visible("Nobody has entered a reading yet.")
    expect tab.is_visible("Feb 2 – Mar 1, 2027")
    expect tab.texts(css(".past-cycles td p")) == ["bo: 9.25 GB on Mar 1", "ann: 7 GB on Feb 26"]
    expect tab.texts(css(".past-cycles td"))[2..] == ["16.25 GB", "31 GB", "31 GB allowance"]
  })
}

test "a cycle with only top-ups is listed, with its pool and the parts" with scenarios, test_tabs {
  play(() => {
    ann = with_plan("ann", Terms { ..family_terms, renewal_day: 2 })
    top_up(ann, 5)
    top_up(ann, 2.25, day: "2027-02-05")
    wait(15h)
    tab = relative(ann, "bo").open_tab("/history")
    expect tab.texts(css(".past-cycles td"))[..4]
      == ["Feb 2 – Mar 1, 2027", "None", "0 GB", "38.25 GB"]
    expect tab.texts(css(".pool-parts li"))
      == ["31 GB allowance", "2.25 GB top-up on Feb 5", "5 GB top-up on Mar 1"]
    expect with_plan("cy").send(Server.history.past_cycles()).is_empty()
  })
}

test "History lists the last 24 cycles" with scenarios, test_tabs {
  play(() => {
    _ = with_plan("ann", forty)
    for _ in 0..26 {
      holder = signed_in("ann")  // A session only lasts for 30 days.
      report(holder, 1)
      wait(24h * board_of(holder).cycle.length())
    }

    ann = signed_in("ann")
    past = ann.send(Server.history.past_cycles())
    expect board_of(ann).today == date("2029-05-01") and past.size == 24
    expect past[0].starts == date("2029-04-01") and past[23].starts == date("2027-05-01")

    rows = ann.open_tab("/history").texts(css(".past-cycles td:first-child"))
    expect rows.size == 24
    expect rows[0] == "Apr 1 – Apr 30, 2029" and rows[23] == "May 1 – May 31, 2027"
  })
}
