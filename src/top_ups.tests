import tasks
import test_tabs { BrowserTab, becomes_true, css, wait }
import server/scenarios { TestClient, kill, start }
import ../share/cycle { date }
import ../share/terms { Terms }
import ./account { joined, signed_in }
import ./board { Board }
import ./carried_over
import ./family
import ./helpers {
  address, ann_and_bo, board_of, carry_over, change_terms, expect_running_short, expect_same_use,
  family_terms, forty, listed, own_id, parts_shown, report, running_short, top_up, with_plan,
}
import ./history
import ./invitations
import ./main { play }

test "top-ups add to the pool, change no estimate, and can be removed" with scenarios, test_tabs {
  play(() => {
    (ann, bo) = running_short()
    first = board_of(ann)
    expect_running_short(first)
    expect first.pool == 40 and first.outlook.run_out.likely == date("2027-03-26")

    top_up(ann, 5)
    second = board_of(ann)
    expect_running_short(second)
    expect second.pool == 45 and second.outlook.run_out.likely == date("2027-03-29")
    expect second.outlook.daily_budget == 1290  // (45,000 − 27,416) × 24 / 327

    top_up(ann, 5, day: "2027-03-15")
    kill()
    start([])
    third = board_of(bo)
    expect_running_short(third)
    expect third.pool == 50 and third.outlook.verdict is :close
    expect third.top_ups.map(it => it.day.day) == [15, 18]

    for it in third.top_ups { ann.send(Server.top_ups.remove(Seen.of(it))) }
    expect board_of(ann) == first
  })
}

test "a top-up is refused for its day, or as a cycle's 31st" with scenarios, test_tabs {
  play(() => {
    (ann, _) = running_short()
    expect top_up(ann, 1, day: "2027-03-19") fails e and e.message == "That day hasn't come yet."
    expect top_up(ann, 1, day: "2027-02-28") fails e and e.message.contains("an earlier cycle")
    top_up(ann, 0.01, day: "2027-03-01")
    for _ in 0..29 { top_up(ann, 10_000) }
    expect top_up(ann, 1) fails e and e.message == "Up to 30 top-ups can be entered in a cycle."
    expect board_of(ann).pool == 290_040.01

    ann.send(Server.top_ups.remove(Seen.of(board_of(ann).top_ups[0])))
    top_up(ann, 1)
    wait(24h * 14)
    top_up(signed_in("ann"), 1)
  })
}

test "only whoever holds the plan now records or removes a top-up" with scenarios {
  play(() => {
    (ann, bo) = ann_and_bo()
    top_up(ann, 5)
    removal = Server.top_ups.remove(Seen.of(board_of(bo).top_ups[0]))
    expect top_up(bo, 1) fails e and e.kind is :forbidden
    expect bo.send(removal) fails e and e.kind is :forbidden
    expect with_plan("cy").send(removal) fails e and e.kind is :not_found
    expect joined("di").send(removal) fails e and e.kind is :not_found

    ann.send(Server.family.hand_over(own_id(bo)))
    expect ann.send(removal) fails e and e.kind is :forbidden
    bo.send(removal)
    expect board_of(ann).pool == 31
    expect bo.send(removal) fails e and e.kind is :not_found
  })
}

test "a top-up ends with its cycle, and can't then be removed or arrive late"
    with scenarios, test_tabs {
  play(() => {
    top_up(running_short().0, 5)
    march = board_of(signed_in("ann"))
    wait(24h * 14)
    ann = signed_in("ann")
    expect board_of(ann).pool == 40 and board_of(ann).outlook.at_renewal.likely == 46_290
    expect ann.send(Server.top_ups.remove(Seen.of(march.top_ups[0]))) fails e
      and e.message.contains("its cycle has ended")
    for day in ["2027-03-31", "2027-04-01"] {
      expect ann.send(Server.top_ups.record(march.cycle.starts, 1, date(day))) fails e
        and e.message.starts_with("A new cycle has begun")
    }
  })
}

test "a top-up in a cycle with no readings doesn't change the next one's first guess"
    with scenarios, test_tabs {
  is_topped_up = each(false, true)
  play(() => {
    _ = running_short()
    wait(24h * 14)
    if is_topped_up { top_up(signed_in("ann"), 5) }
    wait(24h * 30)
    expect listed(signed_in("ann"), "bo")?.pace == 802  // (8000 + 3 × 645) / 12.375, from March
  })
}

// March's 10 GB and 40 more allow 1666 MB a day in April, and Bo's pace was 1405.
test "a family that lives on top-ups is estimated at last month's pace" with scenarios, test_tabs {
  (bos_total, estimate) = each((Gb.units(4500), "≈ 27.3 GB"), (Gb.units(45_000), "≈ 32.3 GB"))
  play(() => {
    (first, _) = ann_and_bo(Terms { ..family_terms, allowance: 10 })
    top_up(first, 40)
    wait(24h * 29)
    report(signed_in("ann"), 3)
    report(signed_in("bo"), bos_total)
    wait(24h * 2)
    ann = signed_in("ann")
    top_up(ann, 15)
    wait(24h * 19)
    report(ann, 2)

    tab = ann.open_tab("/")
    expect tab.texts(css(".everyone strong"))[0] == "bo"
    expect tab.texts(css(".everyone .estimated"))[0] == estimate
    expect tab.is_visible("The pool is 25 GB") and tab.is_visible("It has probably run out")
  })
}

test "of top-ups that arrive together, only as many as fit are recorded" with scenarios {
  simulate(only: [], () => play(() => {
    ann = with_plan("ann")
    for _ in 0..29 { top_up(ann, 1) }
    call = Server.top_ups.record(date("2027-03-01"), 2, date("2027-03-01"))
    (a, b) = tasks.all(() => ann.post_call(call).status(), () => ann.post_call(call).status())
    expect [a, b].sorted() == [200, 400] and board_of(ann).pool == 62
  }))
}

// ## Generated months

type WholeGb = Int where 1 <= it <= 30
type Days = Int where 1 <= it <= 28

type Step =
  | read(WholeGb)
  | top_up(WholeGb, is_first_day: Bool)
  | remove
  | carry(WholeGb)
  | turn_off
  | move_to(Days, has_renewed: Bool)

type Steps = List<(Days, Step)> where it.size <= 10

// Only Ann's plan gets extra data. Cy's is the same in every other way.
fn take_step(step: Step, ann: TestClient, cy: TestClient) {
  board = board_of(ann)
  match step {
    :read(rise) => for holder in [ann, cy] { report(holder, board.known + Gb.units(rise * 100)) }
    :top_up(amount, is_first_day) => {
      day = if is_first_day { board.cycle.starts } else { board.today }
      top_up(ann, Gb.units(amount * 100), day: "{day}")
    }
    :remove => for it in board.top_ups { ann.send(Server.top_ups.remove(Seen.of(it))) }
    :carry(amount) => carry_over(ann, Gb.units(amount * 100))
    :turn_off => ann.send(Server.carried_over.turn(false))
    :move_to(renewal_day, has_renewed) => {
      change_terms(ann, Terms { ..forty, renewal_day }, has_renewed: has_renewed) catch e {
        expect e.kind is :invalid
        return
      }

      change_terms(cy, Terms { ..forty, renewal_day }, has_renewed: has_renewed)
    }
  }
}

// Whether the holder comes before Gran in the list, and which of them is named.
fn ranking(board: Board) -> (List<Bool>, Bool?) {
  (board.people.map(it => it.is_me), board.most_needed?.is_me)
}

// Only the extra data of the cycle that sets the first guess may tell the twins apart, and only by
// raising that guess. board.tests says how far.
fn expect_twins_agree(ann: TestClient, cy: TestClient) {
  (with_extra, without) = (board_of(ann), board_of(cy))
  past = ann.send(Server.history.past_cycles())
  if past.first_where(it => not it.readings.is_empty()) is some(last)
      and last.pool > last.allowance {
    expect with_extra.known == without.known
    expect listed(ann, "Gran")?.unseen == listed(cy, "Gran")?.unseen
    expect with_extra.outlook.pace >= without.outlook.pace
  } else {
    expect_same_use(with_extra, without)
    expect ranking(with_extra) == ranking(without)
  }
}

test "extra data only changes a later first guess, and the safe amount always lasts" (steps: Steps)
    with scenarios, test_tabs {
  set_time_limit(5m)
  play(() => {
    for name in ["ann", "cy"] {
      with_plan(name, forty).send(Server.invitations.invite("Gran", address("gran")))
    }

    for (days, step) in steps {
      wait(24h * days)
      (ann, cy) = (signed_in("ann"), signed_in("cy"))
      before = board_of(ann)
      take_step(step, ann, cy)
      if step is not :read(_) | :move_to(_, _) {
        after = board_of(ann)
        expect_same_use(after, before)
        expect ranking(after) == ranking(before)
      }

      expect_twins_agree(ann, cy)
    }

    ann = signed_in("ann")
    report(ann, board_of(ann).known + 1)
    if board_of(ann).outlook.to_buy is some(amounts) {
      top_up(ann, gigabytes.from_mb(amounts.to_be_safe))
    }

    expect board_of(ann).outlook.verdict is :lasts
  })
}

// ## Through the page

fn record_by_form(tab: BrowserTab, amount: Str, day: Str? = none) {
  tab.click(css(".pool > button", text: "Record a top-up"))
  tab.type("GB bought", amount)
  if day is some(text) { tab.type("Bought on", text) }
  tab.click("Record it")
}

fn to_buy(tab: BrowserTab) -> List<Text> { tab.texts(css(".to-buy p")) }

test "the holder records and removes top-ups, and a member only sees them"
    with scenarios, test_tabs {
  play(() => {
    (ann, bo) = running_short()
    (tab, bos_tab) = (ann.open_tab("/"), bo.open_tab("/"))
    first = tab.screen()
    expect tab.is_visible("It may run out around Mar 26")
    expect to_buy(tab) == ["Probably enough: ≈ 8.4 GB", "To be safe: ≈ 14.8 GB"]

    record_by_form(tab, "5")
    expect tab.is_visible("45 GB for Mar 1 – Mar 31 · renews in 14 days")
    expect tab.is_visible("It may run out around Mar 29")
    expect tab.texts(css(".figures dd"))[4..] == ["≈ 17.5 GB", "of 45 GB"]
    expect tab.has_text(css(".budget"), "Up to ≈ 1.29 GB a day would last.")
    expect to_buy(tab) == ["Probably enough: ≈ 3.4 GB", "To be safe: ≈ 9.8 GB"]
    expect tab.attribute(css(".verdict .bar .known-fill"), "style") == "width: 46.66%;"

    record_by_form(tab, "5", day: "2027-03-15")
    expect tab.is_visible("It could be close") and to_buy(tab) == ["To be safe: ≈ 4.8 GB"]
    expect tab.has_text(css(".answer p"), "about 1.6 GB to spare")
    expect becomes_true(5s, () => bos_tab.is_visible("The pool is 50 GB"))
    expect parts_shown(bos_tab)
      == ["Allowance: 40 GB", "Top-up on Mar 15: 5 GB", "Top-up on Mar 18: 5 GB"]
    expect bos_tab.count(css(".pool button")) == 0

    for day in [15, 18] { tab.click("Remove the 5 GB top-up from Mar {day}") }
    expect tab.screen() == first
  })
}

test "the last 0.1 GB that's needed to be safe makes it last" with scenarios, test_tabs {
  play(() => {
    tab = running_short().0.open_tab("/")
    record_by_form(tab, "14.7")
    expect tab.is_visible("It could be close") and to_buy(tab) == ["To be safe: ≈ 0.1 GB"]
    record_by_form(tab, "0.1")
    expect tab.is_visible("The data should last") and not tab.is_visible("How much to buy")
  })
}

test "a family that has run out is told what to buy, and then that it should last"
    with scenarios, test_tabs {
  play(() => {
    (ann, bo) = ann_and_bo(Terms { ..family_terms, allowance: 20 })
    wait(24h * 27)
    report(ann, 12)
    report(bo, 8)
    tab = ann.open_tab("/")
    expect tab.is_visible("The data has run out")
    expect to_buy(tab) == ["Probably enough: ≈ 2.7 GB", "To be safe: ≈ 3.2 GB"]
    expect board_of(ann).outlook.at_renewal.likely == 22_613
    record_by_form(tab, "5")
    expect tab.is_visible("The data should last")
    expect board_of(ann).outlook.at_renewal.likely == 22_613
    report(bo, 13)
    expect becomes_true(5s, () => tab.has_text(css(".answer p"), "readings alone reach the pool."))
  })
}

test "the form says why a top-up is refused" with scenarios, test_tabs {
  range = "Enter a top-up from 0.01 to 10,000 GB."
  (amount, day, why) = each(
    ("0", "2027-03-01", range),
    ("-1", "2027-03-01", range),
    ("10000.01", "2027-03-01", range),
    ("1", "2027-03-02", "That day hasn't come yet."),
    ("1", "2027-02-28", "That day was in an earlier cycle, so it no longer counts."),
  )

  play(() => {
    ann = with_plan("ann")
    tab = ann.open_tab("/")
    record_by_form(tab, amount, day: day)
    expect tab.texts(css(".field-error")) == [why] and board_of(ann).pool == 31
  })
}

test "a top-up whose reply is lost is recorded once" with scenarios, test_tabs {
  play(() => {
    ann = with_plan("ann")
    tab = ann.open_tab("/")
    tab.set_network(:lost_reply(1), only: "/_calls/top_ups/record")
    record_by_form(tab, "5")
    expect becomes_true(1m, () => not tab.is_visible("Record it")) and board_of(ann).pool == 36
  })
}

test "a top-up that's left in the form overnight doesn't reach the next cycle"
    with scenarios, test_tabs {
  is_reloaded = each(false, true)
  play(() => {
    tab = with_plan("ann", Terms { ..family_terms, renewal_day: 2 }).open_tab("/")
    tab.click("Record a top-up")
    tab.type("GB bought", "5")
    tab.hide()
    wait(15h)
    tab.show()
    if is_reloaded { tab.reload() }
    tab.click("Record a top-up")
    expect tab.value("GB bought") == "" and tab.value("Bought on") == "2027-03-02"
  })
}
