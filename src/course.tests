import test_tabs { BrowserTab, css, wait }
import server/scenarios
import ../share/gigabytes { Allowance, Gb, Total }
import ../share/terms { Terms }
import ./helpers { family_terms, flag_day, mid_cycle, report, running_short, top_up, with_plan }
import ./history
import ./main { play }

fn points_of(tab: BrowserTab, shape: Str) -> Text { tab.attribute(css(shape), "points") else "" }

// The drawing is 1000 by 400. It spans 672 hours, and 41,116 MB, which is a tenth over the range.
test "the chart draws readings as steps, and the forecast from now on" with scenarios, test_tabs {
  play(() => {
    tab = mid_cycle().0.open_tab("/")

    // 2 GB at hour 60, 3.5 at hour 108 and 9.5 at hour 252, until hour 300.
    expect points_of(tab, ".known-area")
      == "0,400 89,400 89,381 160,381 160,366 375,366 375,308 446,308 446,400"
    expect points_of(tab, ".likely-area").ends_with(" 446,263 446,400")  // 14,106 MB
    forecast = points_of(tab, "polyline.forecast")
    expect forecast.starts_with("446,263 ") and forecast.ends_with(" 1000,97")  // 31,202 MB
    expect points_of(tab, ".band").contains(" 1000,37 1000,157 ")  // 37,379 and 25,025 MB
    expect points_of(tab, ".pool-line") == "0,128 1000,128"
    expect tab.attribute(css(".known-now"), "style") == "left: 44.64%; bottom: 23.1%;"

    expect tab.texts(css(".y-label")) == ["0 GB", "10 GB", "20 GB", "30 GB", "40 GB"]
    expect tab.texts(css(".x-label")) == ["Feb 17", "Feb 24", "Mar 3", "Mar 10"]
    expect tab.texts(css(".run-out")) == ["≈ Mar 14"]
    expect tab.attribute(css(".run-out"), "style") == "left: 89.58%; bottom: 68.1%;"  // hour 602
  })
}

// The drawing spans 744 hours, and 60,238 MB.
test "the pool's line steps up on each top-up's day" with scenarios, test_tabs {
  play(() => {
    (ann, _) = running_short()
    expect ann.open_tab("/").texts(css(".pool-label")) == ["40 GB allowance"]
    top_up(ann, 5)
    expect ann.open_tab("/").texts(css(".run-out")) == ["≈ Mar 29"]
    top_up(ann, 5, day: "2027-03-15")
    tab = ann.open_tab("/")

    // 40 GB until hour 336, 45 until hour 408, and then 50.
    expect points_of(tab, ".pool-line") == "0,135 451,135 451,102 548,102 548,68 1000,68"
    expect tab.texts(css(".pool-label")) == ["50 GB pool from Mar 18"]
    expect tab.count(css(".run-out")) == 0
  })
}

test "the arrow keys read the chart out a day at a time" with scenarios, test_tabs {
  play(() => {
    tab = mid_cycle().0.open_tab("/")
    expect tab.is_visible(
      "By the end of Mar 16: ≈ 31.3 GB (25.1 to 37.4), of which 9.5 GB is known."
    )
    for _ in 0..26 { tab.press_in(css(".plot"), "left") }

    // That's four fifths of the way to Ann's first 2 GB, and four ninths of the way to Bo's 1.5.
    expect tab.is_visible("By the end of Feb 18: ≈ 2.3 GB, of which 0 GB is known.")
  })
}

test "a reading just after midnight isn't read out as known the day before"
    with scenarios, test_tabs {
  play(() => {
    ann = with_plan("ann")
    wait(15h + 40m)
    report(ann, 3)
    tab = ann.open_tab("/")
    for _ in 0..30 { tab.press_in(css(".plot"), "left") }
    expect tab.is_visible("By the end of Mar 1: ≈ 3.0 GB, of which 0 GB is known.")
  })
}

// Each pause is in hours, and a scene starts at 09:00. So these reach both sides of midnight.
test "what's read out as known on a day is what History has by then" with scenarios, test_tabs {
  pauses = [each(0, 14, 15, 16), each(0, 1, 24)]
  play(() => {
    ann = with_plan("ann")
    for i, pause in pauses {
      wait(1h * pause)
      report(ann, Gb.units(i * 100 + 100))
    }

    (tab, entries) = (ann.open_tab("/"), ann.send(Server.history.this_cycle()))
    for day in reverse 1..=31 {
      known: Gb = entries.first_where(it => it.day.day <= day)?.total else 0
      expect tab.texts(css(".readout .known")) == [gigabytes.exact(known)]
      tab.press_in(css(".plot"), "left")
    }
  })
}

test "pointing at the chart reads out the day that's under the pointer" with scenarios, test_tabs {
  play(() => {
    tab = mid_cycle().0.open_tab("/")
    tab.point_at(css(".plot"), tab.bounding_box(css(".plot")).width * 26.5 / 28.0, 20.0)
    expect tab.has_text(css(".readout"), "By the end of Mar 15:")
    tab.finger_down(css(".plot"), 5.0, 20.0)
    tab.finger_up()
    expect tab.has_text(css(".readout"), "By the end of Feb 17:")
  })
}

test "only this cycle's heavy days are marked" with scenarios, test_tabs {
  play(() => {
    (ann, _) = mid_cycle()
    flag_day(ann, "2027-03-03", 1)
    flag_day(ann, "2027-03-17", 1)
    expect ann.open_tab("/").attribute(css(".plot .flag"), "style") == "left: 51.78%;"
  })
}

test "the board is drawn for the smallest and largest figures, on a first and a last day"
    with scenarios, test_tabs {
  allowance: Allowance = each(0.01, 10_000)
  total: Total = each(0, 10_000)
  renewal_day = each(1, 2)
  play(() => {
    ann = with_plan("ann", Terms { ..family_terms, allowance, renewal_day })
    report(ann, total)
    flag_day(ann, "2027-03-01", 1000)
    tab = ann.open_tab("/")
    expect tab.texts(css(".figures .known")) == [gigabytes.exact(total)]
    expect tab.is_visible("The data has run out") == (total > 0)
    expect tab.count(css("polyline.forecast")) == 1 and tab.count(css(".y-label")) >= 2
  })
}
