import test_tabs { BrowserTab, becomes_true, css, wait }
import server/scenarios { TestClient }
import ../share/cycle { date }
import ../share/terms { Terms }
import ./account { signed_in }
import ./helpers {
  ann_and_bo, board_of, carry_over, change_terms, forty, parts_shown, past_pools, report,
  running_pool, running_short, save_renewal_day, top_up, with_plan,
}
import ./main { play }

test "only the holder turns it on or enters an amount, and only while it's on" with scenarios {
  play(() => {
    (ann, bo) = ann_and_bo(forty)
    entering = Server.carried_over.enter(date("2027-03-01"), 3)
    expect not board_of(bo).carries_over
    expect ann.send(entering) fails e and e.message == "Carrying over is turned off."
    expect bo.send(Server.carried_over.turn(true)) fails e and e.kind is :forbidden
    ann.send(Server.carried_over.turn(true))
    expect bo.send(entering) fails e and e.kind is :forbidden
    ann.send(entering)
    expect bo.send(Server.carried_over.turn(false)) fails e and e.kind is :forbidden
    report(bo, 1)
    expect board_of(bo).pool == 43
  })
}

test "an amount stays with its cycle, even once the setting is off" with scenarios, test_tabs {
  has_next_amount = each(false, true)
  play(() => {
    ann = with_plan("ann", Terms { ..forty, renewal_day: 2 })
    report(ann, 1)
    carry_over(ann, 3)
    wait(15h)
    expect board_of(ann).pool == 40 and board_of(ann).cycle.carried_over is none
    expect ann.send(Server.carried_over.enter(date("2027-02-02"), 4)) fails e
      and e.message.starts_with("A new cycle has begun")

    if has_next_amount { carry_over(ann, 7) }
    for is_on in [false, true] { ann.send(Server.carried_over.turn(is_on)) }
    expect board_of(ann).pool == 40
    expect past_pools(ann) == ["2027-02-02 to 2027-03-01: 1.00 of 43.00"]
    expect ann.open_tab("/history").texts(css(".pool-parts li"))
      == ["40 GB allowance", "3 GB carried over"]
  })
}

test "an amount is for one first day, and never comes back" with scenarios {
  play(() => {
    terms = Terms { ..forty, renewal_day: 10 }
    ann = with_plan("ann", terms)
    report(ann, 1)
    carry_over(ann, 3)
    change_terms(ann, Terms { ..terms, allowance: 50, zone: "Asia/Tokyo" })
    expect board_of(ann).pool == 53

    for renewal_day in [12, 10] { change_terms(ann, Terms { ..terms, renewal_day }) }
    expect board_of(ann).pool == 40

    carry_over(ann, 3)
    change_terms(ann, Terms { ..terms, renewal_day: 12 }, has_renewed: true)
    expect board_of(ann).pool == 40
    expect past_pools(ann) == ["2027-02-10 to 2027-03-09: 1.00 of 43.00"]
    change_terms(ann, terms)
    expect board_of(ann).pool == 40 and past_pools(ann).is_empty()
  })
}

// ## Through the page

fn enter_by_form(tab: BrowserTab, amount: Str) {
  tab.type("Carried-over GB, from your carrier", amount)
  tab.click("Save the figure")
}

fn flip_setting(holder: TestClient) {
  tab = holder.open_tab("/plan")
  tab.click("Unused data carries over")
  tab.close()
}

test "after a renewal none is counted, until the holder enters the amount"
    with scenarios, test_tabs {
  play(() => {
    (in_march, _) = running_short()
    top_up(in_march, 5)
    flip_setting(in_march)
    wait(24h * 14)
    (ann, bo) = (signed_in("ann"), signed_in("bo"))  // A session only lasts for 30 days.
    (tab, bos_tab) = (ann.open_tab("/"), bo.open_tab("/"))
    expect parts_shown(bos_tab) == ["Allowance: 40 GB", "Carried over: None is counted yet"]
    expect bos_tab.count(css(".pool form")) == 0
    expect past_pools(ann) == ["2027-03-01 to 2027-03-31: 21.00 of 45.00"]

    enter_by_form(tab, "30")
    expect tab.has_text(css("dialog"), "At most 24 GB was left")
    tab.click("Cancel")
    expect board_of(ann).pool == 40
    for amount in ["24", "4", "3"] {
      enter_by_form(tab, amount)
      expect parts_shown(tab) == ["Allowance: 40 GB", "Carried over: {amount} GB"]
    }

    expect becomes_true(5s, () => bos_tab.is_visible("The pool is 43 GB"))
    expect board_of(ann).outlook.at_renewal.likely == 46_290
    enter_by_form(tab, "24.01")
    tab.click("Yes, save it")
    expect board_of(ann).pool == 64.01

    flip_setting(ann)
    expect becomes_true(5s, () => parts_shown(tab) == ["Allowance: 40 GB"])
    expect board_of(ann).pool == 40
  })
}

test "with no last cycle nothing is asked, but an amount has to be in range"
    with scenarios, test_tabs {
  play(() => {
    ann = with_plan("ann", forty)
    flip_setting(ann)
    tab = ann.open_tab("/")
    for amount in ["-0.01", "10000.01"] {
      enter_by_form(tab, amount)
      expect tab.texts(css(".field-error")) == ["Enter a figure from 0 to 10,000 GB."]
    }

    enter_by_form(tab, "10000")
    expect tab.is_visible("The pool is 10,040 GB")
  })
}

test "if the last cycle went over its pool, only 0 is saved unasked" with scenarios, test_tabs {
  play(() => {
    ann = with_plan("ann", Terms { ..forty, renewal_day: 2 })
    report(ann, 41)
    flip_setting(ann)
    wait(15h)
    tab = ann.open_tab("/")
    enter_by_form(tab, "0")
    expect parts_shown(tab)[1] == "Carried over: 0 GB"
    enter_by_form(tab, "0.01")
    expect tab.has_text(css("dialog"), "At most 0 GB was left")
  })
}

test "an amount that's being asked about at the renewal doesn't reach the next cycle"
    with scenarios, test_tabs {
  play(() => {
    _ = running_short()
    wait(24h * 43)
    ann = signed_in("ann")
    flip_setting(ann)
    tab = ann.open_tab("/")
    enter_by_form(tab, "30")
    expect tab.is_visible("Is 30 GB right?")
    tab.hide()
    wait(24h)
    tab.show()
    expect tab.is_visible("This page changed before you could answer “Is 30 GB right?”")
    expect running_pool(ann) == "2027-05-01 to 2027-05-31: 0.00 of 40.00"
    expect tab.value("Carried-over GB, from your carrier") == ""
  })
}

test "an amount that's left in the field isn't put back in the next cycle"
    with scenarios, test_tabs {
  is_reloaded = each(false, true)
  play(() => {
    ann = with_plan("ann", Terms { ..forty, renewal_day: 2 })
    flip_setting(ann)
    tab = ann.open_tab("/")
    tab.type("Carried-over GB, from your carrier", "3")
    if not is_reloaded { tab.click("History") }
    tab.hide()
    wait(15h)
    if is_reloaded {
      tab.reload()
    } else {
      tab.show()
      tab.back()
    }

    expect tab.is_visible("Total used since Mar 2")
    expect tab.value("Carried-over GB, from your carrier") == ""
  })
}

test "an earlier first day clears the amount as it brings a top-up back" with scenarios, test_tabs {
  play(() => {
    ann = with_plan("ann", Terms { ..forty, renewal_day: 2 })
    top_up(ann, 2, day: "2027-02-05")
    top_up(ann, 5)
    wait(24h)
    carry_over(ann, 3)
    expect board_of(ann).pool == 43
    tab = save_renewal_day(ann, "10")
    tab.click("Bring them back")
    tab.click("Board")
    expect parts_shown(tab)
      == ["Allowance: 40 GB", "Carried over: None is counted yet", "Top-up on Mar 1: 5 GB"]
    expect past_pools(ann) == ["2027-02-02 to 2027-02-09: 0.00 of 42.00"]
  })
}
