import test_tabs { becomes_true, css, wait }
import server/scenarios { TestClient }
import ../share/cycle { date }
import ../share/terms { Terms }
import ./account { signed_in }
import ./family
import ./helpers {
  address, ann_and_bo, board_of, carry_over, change_terms, family_terms, first_offer, flag_day,
  forecast_for, forty, listed, mid_cycle, own_id, own_plan, relative, report, save_renewal_day,
  terms_of, top_up, with_plan, withdraw_all,
}
import ./history
import ./invitations
import ./main { play }

test "the board combines readings from different days" with scenarios, test_tabs {
  play(() => {
    board = board_of(mid_cycle().0)
    expect board.known == 9.5 and board.most_needed?.name == "bo"
    expect board.people.map(it => it.unseen)
      == [Estimate { likely: 3200, doubt: 1056 }, Estimate { likely: 1406, doubt: 351 }]
    expect board.outlook == Outlook {
      verdict: :runs_out,
      unseen: Estimate { likely: 4606, doubt: 1407 },
      at_renewal: Range { low: 25_025, likely: 31_202, high: 37_379 },
      run_out: RunOut { earliest: date("2027-03-10"), likely: date("2027-03-14"), latest: none },
      pace: 1103,
      daily_budget: 896,
      to_buy: ToBuy { probably_enough: 3300, to_be_safe: 9400 },
    }
  })
}

test "someone who is invited counts before they join" with scenarios, test_tabs {
  play(() => {
    (ann, _) = mid_cycle()
    ann.send(Server.invitations.invite("Gran", address("gran")))
    board = board_of(ann)
    expect board.known == 9.5 and board.most_needed?.name == "Gran"
    expect board.people[0].unseen.likely == 4162  // 333 MB a day
    expect ann.open_tab("/").texts(css(".named small")) == ["Hasn't joined yet"]
  })
}

test "someone who has left is shown with their estimate, but never named"
    with scenarios, test_tabs {
  play(() => {
    (ann, bo) = mid_cycle()
    flag_day(bo, "2027-03-05", 4)
    ann.send(Server.family.remove(own_id(bo)))
    board = board_of(ann)
    expect board.known == 9.5 and board.most_needed?.name == "ann"
    expect board.people[0].standing is :left
    expect board.people[0].unseen == Estimate { likely: 3200, doubt: 1056 }
    expect bo.send(Server.board.current()) is none

    // Ann's first guess is now 1000 MB. Bo's pace and his flag are no longer to come.
    expect board.outlook.pace == 814          // (8000 + 3 × 1000) / 13.5
    expect board.outlook.daily_budget == 882  // (28,000 − 9500 − 3200 − 2 × 814) / 15.5

    tab = ann.open_tab("/")
    expect tab.texts(css(".everyone .who small")) == ["Has left the plan", "Read 2 days ago"]
    expect tab.texts(css(".everyone .estimated")) == ["≈ 3.2 GB", "≈ 1.7 GB"]
    expect tab.texts(css(".named strong")) == ["Yours"]
    report(ann, 9)
    expect becomes_true(5s, () => tab.has_text(css(".most-needed"), "so their estimate stands"))
  })
}

test "a leaver who is invited back is estimated once, and as before if that falls through"
    with scenarios, test_tabs {
  is_declined = each(false, true)
  play(() => {
    (ann, bo) = ann_and_bo()
    wait(15h)
    bo.send(Server.family.leave(own_plan(bo)))
    wait(24h)
    before = board_of(ann)
    expect listed(ann, "bo")?.unseen.likely == 500 and before.should_invite

    for name in ["bo", "cy"] { ann.send(Server.invitations.invite(name, address(name))) }
    expect board_of(ann).people.map(it => it.unseen.likely) == [666, 666, 666]

    if is_declined { bo.send(Server.invitations.decline(first_offer(bo))) }
    withdraw_all(ann)
    expect board_of(ann) == before
  })
}

test "what someone probably used before leaving stays on the board until it renews"
    with scenarios, test_tabs {
  is_removed = each(false, true)
  play(() => {
    (ann, bo) = ann_and_bo(Terms { ..family_terms, allowance: 20 })
    wait(24h * 9)
    report(ann, 3)
    report(bo, 4)
    wait(24h * 8)
    report(ann, 6.5)
    bos = Estimate { likely: 3208, doubt: 802 }
    expect listed(ann, "bo")?.unseen == bos

    if is_removed {
      ann.send(Server.family.remove(own_id(bo)))
    } else {
      bo.send(Server.family.leave(own_plan(bo)))
    }

    board = board_of(ann)
    expect board.outlook.at_renewal.likely == 19_335
    expect board.outlook.at_renewal.high == 21_318 and board.outlook.verdict is :close
    expect board.known == 10.5 and board.most_needed is none

    wait(24h * 7)
    expect listed(ann, "bo")?.unseen == bos and board_of(ann).most_needed?.name == "ann"
    wait(24h * 7)
    expect listed(signed_in("ann"), "bo") is none
  })
}

// It's March 1 in UTC, and February 28 in Honolulu for one more hour.
test "a time zone that turns the date back doesn't put someone's leaving in the future"
    with scenarios, test_tabs {
  play(() => {
    (ann, bo) = ann_and_bo(Terms { ..family_terms, allowance: 28 })
    bo.send(Server.family.leave(own_plan(ann)))
    change_terms(ann, Terms { ..family_terms, allowance: 28, zone: "Pacific/Honolulu" })
    expect board_of(ann).course.points.last()?.hour == 28 * 24
    expect listed(ann, "bo")?.unseen.likely == 13_979  // 671 hours at 500 MB a day
    wait(1h)
    expect listed(ann, "bo") is none
  })
}

test "someone who leaves and comes back is counted once" with scenarios {
  play(() => {
    ann = with_plan("ann")
    bo = relative(ann, "Bo")
    report(bo, 2)
    bo.send(Server.family.leave(own_plan(bo)))
    ann.send(Server.invitations.invite("Bo", address("bo")))
    expect board_of(ann).people.size == 2 and board_of(ann).known == 2
    bo.send(Server.invitations.accept(first_offer(bo)))
    expect board_of(ann).people.size == 2 and board_of(ann).known == 2
    expect report(bo, 1) fails e and e.message.starts_with("Your last reading was 2 GB")
  })
}

test "a new cycle has no readings, and starts from each person's last pace"
    with scenarios, test_tabs {
  play(() => {
    ann = with_plan("ann", Terms { ..family_terms, allowance: 31, renewal_day: 2 })
    report(ann, 9, day: "2027-02-28")
    wait(15h)
    board = board_of(ann)
    expect board.known == 0 and board.people[0].reading is none
    expect board.outlook.verdict is :no_readings
    expect board.outlook.pace == 406  // (9000 + 3 × 1000) / 29.5
    report(ann, 0)
    expect board_of(ann).outlook.pace == 406
  })
}

test "a typo just before a renewal is held to the allowance in the next forecast"
    with scenarios, test_tabs {
  play(() => {
    (ann, bo) = ann_and_bo(Terms { ..family_terms, allowance: 40, renewal_day: 2 })
    wait(14h + 40m)
    report(ann, 450)
    wait(30m)
    report(bo, 0)
    board = board_of(ann)
    expect board.people.map(it => it.pace).sorted() == [645, 1290]
    expect board.outlook.at_renewal.likely == 59_985
    expect ann.send(Server.history.past_cycles()).map(it => it.known) == [450]
  })
}

// The new allowance is set after the renewal, and the new cycle has 31 days.
test "a first guess is last cycle's pace, up to the whole of this cycle's allowance" (
  total: Total,
  allowance: gigabytes.Allowance,
) with scenarios, test_tabs {
  set_time_limit(5m)
  play(() => {
    ann = with_plan("ann", Terms { ..family_terms, renewal_day: 2 })
    report(ann, total)
    wait(15h)
    change_terms(ann, Terms { ..terms_of(ann), allowance })

    // The reading was taken after 657 hours.
    whole = in_mb(allowance) / 31
    last_pace = (in_mb(total) * 24 + whole * 72) / (657 + 72)
    outlook = board_of(ann).outlook
    expect outlook.at_renewal.likely <= in_mb(allowance)
    expect outlook.pace == min(last_pace, whole)
  })
}

// Bo's pace was (30,000 + 3 × 645) / 12.375 = 2580 MB a day, and the limit is 60 GB over 31 days.
test "the limit on a first guess has the top-ups of a cycle that closed early"
    with scenarios, test_tabs {
  play(() => {
    (ann, bo) = ann_and_bo(forty)
    top_up(ann, 20)
    wait(24h * 9)
    report(bo, 30)
    wait(24h * 10)
    tab = save_renewal_day(ann, "20")
    tab.click("Start afresh")
    tab.close()
    report(ann, 0)
    wait(24h * 5)
    expect board_of(ann).pool == 40 and forecast_for(ann) == 77_533
    expect listed(ann, "bo")?.pace == 1935 and listed(ann, "bo")?.unseen.likely == 10_400
  })
}

type FewTopUps = List<gigabytes.Bought> where it.size <= 2
data ExtraData { top_ups: FewTopUps, carried: gigabytes.Carried? }

// Returns how many MB it comes to.
fn add_extra(holder: TestClient, extra: ExtraData) -> Int {
  for amount in extra.top_ups { top_up(holder, amount) }
  if extra.carried is some(amount) { carry_over(holder, amount) }
  extra.top_ups.sum(it => in_mb(it)) + in_mb(extra.carried else 0)
}

// Ann reads after 657 hours of a cycle from Feb 2. The next has 31 days, and the one after it 30.
test "the limit on a first guess has the extra data of the cycle that it comes from, and no other" (
  total: Total,
  allowance: gigabytes.Allowance,
  extras: [ExtraData; 3],
  is_month_skipped: Bool,
) with scenarios, test_tabs {
  set_time_limit(5m)
  play(() => {
    first = with_plan("ann", Terms { ..family_terms, renewal_day: 2 })
    first.send(Server.invitations.invite("Gran", address("gran")))
    report(first, total)
    extra = add_extra(first, extras[0])
    wait(15h)
    if is_month_skipped {
      _ = add_extra(first, extras[1])
      wait(24h * 31)
    }

    ann = signed_in("ann")
    change_terms(ann, Terms { ..terms_of(ann), allowance })
    _ = add_extra(ann, extras[2])

    days = if is_month_skipped { 30 } else { 31 }
    share = in_mb(allowance) / days / 2
    last_pace = (in_mb(total) * 24 + share * 72) / (657 + 72)
    expect listed(ann, "ann")?.pace == min(last_pace, (in_mb(allowance) + extra) / days)
    expect listed(ann, "Gran")?.pace == share
  })
}

// ## Through the page

test "the page shows readings apart from estimates, and names Bo" with scenarios, test_tabs {
  play(() => {
    (ann, bo) = mid_cycle()
    tab = ann.open_tab("/")
    expect tab.is_visible("28 GB for Feb 17 – Mar 16 · renews in 16 days")
    expect tab.texts(css(".figures dd"))
      == ["9.5 GB", "from readings", "≈ 4.7 GB", "give or take 1.5 GB", "≈ 13.8 GB", "of 28 GB"]
    expect tab.texts(css(".budget .estimated")) == ["≈ 1.11 GB", "≈ 0.89 GB"]
    expect tab.attribute(css(".verdict .bar .known-fill"), "style") == "width: 33.92%;"
    expect tab.attribute(css(".verdict .bar .estimated-fill"), "style") == "width: 16.45%;"

    expect tab.texts(css(".everyone strong")) == ["bo", "ann (you)"]
    expect tab.texts(css(".everyone .who small")) == ["Read 8 days ago", "Read 2 days ago"]
    expect tab.texts(css(".everyone .known")) == ["1.5 GB", "8 GB"]
    expect tab.texts(css(".everyone .estimated")) == ["≈ 3.2 GB", "≈ 1.5 GB"]

    // Ann's 9406 MB is the whole width.
    bos_bar = ".everyone li:first-child .bar"
    expect tab.attribute(css("{bos_bar} .known-fill"), "style") == "width: 15.94%;"
    expect tab.attribute(css("{bos_bar} .estimated-fill"), "style") == "width: 34.02%;"

    expect tab.texts(css(".named strong")) == ["bo"]
    expect tab.is_visible(
      "A fresh reading would settle ±1.1 GB of today's doubt, which is ±1.5 GB in all."
    )
    expect tab.texts(css(".doubts .number")) == ["±1.1 GB", "±0.4 GB"]
    tab.click("Copy a reminder")
    expect tab.copied() is some(text) and text.starts_with("Hi bo, ")

    report(bo, 3)
    expect becomes_true(5s, () => tab.texts(css(".named strong")) == ["Yours"])
    expect tab.texts(css(".figures .known")) == ["11 GB"]
  })
}

test "the daily figures are fine enough to agree with what's to spare" with scenarios, test_tabs {
  play(() => {
    (ann, bo) = ann_and_bo(Terms { ..family_terms, allowance: 20 })
    wait(24h * 9)
    report(ann, 3)
    report(bo, 4)
    wait(24h * 8)
    report(ann, 6.5)
    bo.send(Server.family.leave(own_plan(bo)))
    tab = ann.open_tab("/")
    expect tab.has_text(css(".answer p"), "about 0.6 GB to spare")
    expect tab.texts(css(".budget"))
      == ["You're using ≈ 0.42 GB a day between you. Up to ≈ 0.46 GB a day would last."]
  })
}

// There are 735 hours to go, so 310 MB would give 10 MB a day, and 300 would give 9.
test "a daily budget is given down to 0.01 GB" with scenarios, test_tabs {
  (total, budget) = each(
    (Gb.units(69), "Up to ≈ 0.01 GB a day would last."),
    (Gb.units(70), "There's next to nothing to spare for ordinary days."),
  )

  play(() => {
    ann = with_plan("ann", Terms { ..family_terms, allowance: 1 })
    report(ann, total)
    expect ann.open_tab("/").has_text(css(".budget"), budget)
  })
}

// There are 15 hours to go, and Ann's pace is (30,000 + 3 × 1290) / 33.375 = 1014 MB a day.
test "on the last day, the daily budget is all that's left" with scenarios, test_tabs {
  play(() => {
    _ = with_plan("ann", forty)
    wait(24h * 30)
    ann = signed_in("ann")
    report(ann, 30)
    tab = ann.open_tab("/")
    expect tab.is_visible("40 GB for Mar 1 – Mar 31 · renews tomorrow")
    expect forecast_for(ann) == 30_633
    expect tab.has_text(css(".budget"), "Up to ≈ 10.00 GB a day would last.")
  })
}

// Ann's pace is (8000 + 3 × 1290) / 12.375 = 959 MB a day, give or take 25%.
test "someone is named once their doubt is over 0.05 GB" with scenarios, test_tabs {
  play(() => {
    ann = with_plan("ann", forty)
    wait(24h * 9)
    report(ann, 8)
    wait(5h)
    expect listed(ann, "ann")?.unseen.doubt == 49
    tab = ann.open_tab("/")
    expect tab.is_visible("Nobody's, for now. There's hardly any use that a reading hasn't shown.")

    wait(1h)
    tab.reload()
    expect listed(ann, "ann")?.unseen.doubt == 59
    expect tab.texts(css(".named strong")) == ["Yours"]
  })
}

// The allowance also sets the first guess at each pace, so each case has its own figures.
test "the page has words for each verdict" with scenarios, test_tabs {
  (allowance, headline, detail) = each(
    (Gb.units(950), "The data has run out", "The readings alone reach the allowance."),
    (Gb.units(1000), "It has probably run out", "That's only an estimate"),
    (Gb.units(1400), "It may run out tomorrow", "it would be gone by Mar 4."),
    (Gb.units(2800), "It may run out around Mar 14", "as early as Mar 10, or with luck last"),
    (
      Gb.units(3500),
      "It could be close",
      "about 2.1 GB to spare, but it could run out as early as Mar 13.",
    ),
    (Gb.units(5600), "The data should last", "about 18.1 GB to spare when it renews on Mar 17."),
  )

  play(() => {
    (ann, _) = mid_cycle()
    change_terms(ann, Terms { ..terms_of(ann), allowance })
    tab = ann.open_tab("/")
    expect tab.texts(css(".answer h2")) == [headline]
    expect tab.texts(css(".answer p"))[0].contains(detail)
  })
}
