import tasks
import test_tabs { BrowserTab, becomes_true, css, wait }
import server/scenarios { TestClient, kill, start }
import ../share/cycle { date }
import ../share/terms { Terms }
import ./account { joined, signed_in }
import ./board
import ./family
import ./helpers {
  address, ann_and_bo, board_of, change_terms, expect_running_short, first_offer, forty, latest,
  own_id, own_plan, report, running_short, save_by_form, start_from, with_plan,
}
import ./history
import ./invitations
import ./main { play }
import ./plans
import ./readings { Latest }

fn own_starting_figure(client: TestClient) -> StartingFigure? {
  client.send(Server.starting_figures.mine())
}

fn for_march(amount: Counter) -> StartingFigure {
  StartingFigure { amount, day: date("2027-03-01") }
}

test "a starting figure is saved, changed and cleared by its owner alone" with scenarios {
  play(() => {
    (ann, bo) = ann_and_bo(forty)
    before = board_of(ann)
    start_from(bo, 614)
    start_from(bo, 61.4)
    expect own_starting_figure(bo) == for_march(61.4)
      and own_starting_figure(ann) is none
      and board_of(ann) == before

    clear = Server.starting_figures.clear(Seen.of(for_march(61.4)))
    start_from(ann, 61.4)
    ann.send(clear)
    expect own_starting_figure(bo) == for_march(61.4) and own_starting_figure(ann) is none

    expect bo.send(Server.starting_figures.clear(Seen.of(for_march(614)))) fails e
      and e.message.contains("changed since")
    bo.send(clear)
    expect own_starting_figure(bo) is none
    expect joined("cy").send(Server.starting_figures.save(date("2027-03-01"), 1)) fails e
      and e.message == "You aren't on a plan."
  })
}

test "a figure that was typed before a renewal is refused after it" with scenarios, test_tabs {
  play(() => {
    ann = with_plan("ann", Terms { ..forty, renewal_day: 2 })
    wait(15h)
    expect ann.send(Server.starting_figures.save(date("2027-02-02"), 5)) fails e
      and e.message.starts_with("A new cycle has begun")
    expect own_starting_figure(ann) is none
  })
}

test "a figure waits for someone who is removed, and doesn't follow them to another plan"
    with scenarios {
  play(() => {
    (ann, bo) = ann_and_bo(forty)
    start_from(bo, 61.4)
    ann.send(Server.family.remove(own_id(bo)))
    expect own_starting_figure(bo) is none

    bo.send(Server.plans.start(forty))
    expect own_starting_figure(bo) is none
    start_from(bo, 70)
    bo.send(Server.family.close(own_plan(bo)))

    ann.send(Server.invitations.invite("Bo", address("bo")))
    bo.send(Server.invitations.accept(first_offer(bo)))
    expect own_starting_figure(bo) == for_march(61.4)
  })
}

// ## Through the page

fn open_setting(client: TestClient) -> BrowserTab {
  tab = client.open_tab("/")
  tab.click("My phone's counter doesn't reset")
  tab
}

fn start_from_by_form(tab: BrowserTab, amount: Str) {
  tab.type(css("#starting-figure input"), amount)
  tab.click("Save my starting figure")
}

fn asks_for_counter(tab: BrowserTab, less: Str) -> Bool {
  tab.texts(css("label[for=total]")) == ["What does your counter show?"]
    and tab.texts(css("#subtracted")) == ["Your starting figure of {less} will be subtracted."]
}

fn asks_for_total(tab: BrowserTab, since: Str) -> Bool {
  tab.texts(css("label[for=total]")) == ["Total used since {since}"]
    and tab.count(css("#subtracted")) == 0
}

// Bo saves his figure on March 1. Returns his page on March 10.
fn nine_days_after(bo: TestClient, figure: Str) -> BrowserTab {
  tab = open_setting(bo)
  start_from_by_form(tab, figure)
  expect tab.is_visible("Waiting for a first reading")
  tab.close()
  wait(24h * 9)
  bo.open_tab("/")
}

// Returns Ann and Bo on March 18, as `running_short` does, but Bo has typed his counter.
fn counted_from_61_4() -> (TestClient, TestClient) {
  (ann, bo) = ann_and_bo(forty)
  tab = nine_days_after(bo, "61.4")
  report(ann, 7)
  expect asks_for_counter(tab, "61.4 GB")
  save_by_form(tab, "69.4")
  expect tab.is_visible("Your total is now 8 GB.")
  tab.close()
  wait(24h * 8)
  report(ann, 13)
  (ann, bo)
}

test "the board is the same whether Bo types his counter or his total" with scenarios, test_tabs {
  has_figure = each(true, false)
  play(() => {
    board = board_of((if has_figure { counted_from_61_4() } else { running_short() }).0)
    expect_running_short(board)
  })
}

test "a second counter replaces the first total, and can be taken back" with scenarios, test_tabs {
  play(() => {
    (ann, bo) = counted_from_61_4()
    (before, tab) = (board_of(ann), bo.open_tab("/"))
    save_by_form(tab, "75.4")
    expect tab.is_visible("Your total is now 14 GB.")
    expect board_of(ann).known == 27 and board_of(ann).outlook.at_renewal.likely == 47_641
    expect ann.open_tab("/history").texts(css(".this-cycle td"))[..4].join(" | ")
      == "bo | Thu, Mar 18 | 14 GB | 6 GB"
    tab.click("Typo? Take it back")
    expect board_of(ann) == before
  })
}

test "a starting figure is from 0 to 10,000 GB" with scenarios, test_tabs {
  play(() => {
    (_, bo) = ann_and_bo(forty)
    tab = open_setting(bo)
    for typed in ["-1", "10000.01"] {
      start_from_by_form(tab, typed)
      expect tab.is_visible("Enter a figure from 0 to 10,000 GB.")
        and own_starting_figure(bo) is none
    }

    start_from_by_form(tab, "10000")
    expect asks_for_counter(tab, "10,000 GB")
    start_from_by_form(tab, "0")
    expect asks_for_counter(tab, "0 GB")
  })
}

test "a counter is from the figure to 10,000 GB" with scenarios, test_tabs {
  play(() => {
    (_, bo) = ann_and_bo(forty)
    tab = nine_days_after(bo, "61.4")
    for typed in ["61.39", "-1"] {
      save_by_form(tab, typed)
      expect tab.has_text(css(".field-error"), "below your starting figure of 61.4 GB")
    }

    save_by_form(tab, "10000.01")
    expect tab.is_visible("Enter a counter of up to 10,000 GB.")
    expect bo.send(Server.readings.mine()) is none

    save_by_form(tab, "61.4")
    expect latest(bo) == Latest { number: 1, total: 0, day: date("2027-03-10") }
    save_by_form(tab, "10000")
    tab.click("Yes, save it")
    expect latest(bo).total == 9938.6
  })
}

test "a counter can be in MB, and from an earlier day" with scenarios, test_tabs {
  play(() => {
    (ann, bo) = ann_and_bo(forty)
    tab = nine_days_after(bo, "0.75")
    tab.type("Unit", "MB")
    tab.type("As of", "Mon, Mar 8")
    save_by_form(tab, "1254")
    expect latest(bo) == Latest { number: 1, total: 0.5, day: date("2027-03-08") }
    expect board_of(ann).outlook.at_renewal.likely == 25_923
  })
}

test "a counter in MB is rounded before it's compared with the figure" with scenarios, test_tabs {
  play(() => {
    (_, bo) = ann_and_bo(forty)
    start_from(bo, 0.75)
    tab = bo.open_tab("/")
    tab.type("Unit", "MB")
    save_by_form(tab, "744")
    expect tab.has_text(css(".field-error"), "below your starting figure of 0.75 GB")
    save_by_form(tab, "745")
    expect latest(bo).total == 0
  })
}

test "the question about a lost decimal point quotes the total" with scenarios, test_tabs {
  play(() => {
    (_, bo) = ann_and_bo(forty)
    tab = nine_days_after(bo, "61.4")
    save_by_form(tab, "694")
    expect tab.is_visible("Is 632.6 GB right?")
    tab.click("Cancel")
    expect bo.send(Server.readings.mine()) is none
  })
}

test "once a figure is cleared, the form asks for a total again" with scenarios, test_tabs {
  play(() => {
    (_, bo) = ann_and_bo(forty)
    first = open_setting(bo)
    start_from_by_form(first, "614")
    expect asks_for_counter(first, "614 GB")
    start_from_by_form(first, "61.4")
    expect asks_for_counter(first, "61.4 GB") and first.is_visible("Yours is 61.4 GB, for Mar 1.")
    first.type(css("#total"), "62")
    first.click("Clear my starting figure")
    expect asks_for_total(first, "Mar 1") and first.value(css("#total")) == ""
    first.close()

    wait(24h * 9)
    tab = bo.open_tab("/")
    expect asks_for_total(tab, "Mar 1") and tab.value(css("#total")) == ""
    save_by_form(tab, "8")
    expect tab.is_visible("Your total is now 8 GB.") and latest(bo).total == 8
  })
}

test "a figure outlasts a restart, on any of its owner's devices and nobody else's"
    with scenarios, test_tabs {
  play(() => {
    (ann, _) = counted_from_61_4()
    kill()
    start([])
    expect asks_for_counter(signed_in("bo").open_tab("/", browser: "tablet"), "61.4 GB")

    tab = open_setting(ann)
    expect asks_for_total(tab, "Mar 1")
    sent = [
      ann.post_call(Server.board.current()),
      ann.post_call(Server.readings.mine()),
      ann.post_call(Server.starting_figures.mine()),
      ann.post_call(Server.history.this_cycle()),
      ann.post_call(Server.history.past_cycles()),
      ann.post_call(Server.family.everyone()),
      ann.post_call(Server.plans.overview()),
    ]
      .map(reply => Text(reply.body))
      .join("\n")
    expect sent.contains("21.00")  // This is how an amount is written.
    for secret in ["61.4", "69.4"] {
      expect not sent.contains(secret) and not tab.screen().contains(secret)
    }
  })
}

// ## A figure that changes

test "a new figure alters no reading, and can't make a total fall" with scenarios, test_tabs {
  play(() => {
    (ann, bo) = counted_from_61_4()
    before = board_of(ann)
    start_from(bo, 64.1)
    expect board_of(ann) == before

    tab = bo.open_tab("/")
    save_by_form(tab, "70")
    expect tab.has_text(
      css(".field-error"),
      "That makes your total 5.9 GB. Your last reading was 8 GB",
    )
    expect board_of(ann) == before
    save_by_form(tab, "74.1")
    expect latest(bo).total == 10
  })
}

test "a reading is refused if another device has changed the figure that its form showed"
    with scenarios, test_tabs {
  (shown, next): (Counter?, Counter?) = each((none, 1), (1, 1.5), (1, none))
  play(() => {
    (_, bo) = ann_and_bo(forty)
    if shown is some(amount) { start_from(bo, amount) }
    tab = bo.open_tab("/")
    tab.set_network(:late_request(5s), only: "/_calls/readings/enter")
    save_by_form(tab, "2")
    if next is some(amount) {
      start_from(bo, amount)
    } else {
      bo.send(Server.starting_figures.clear(Seen.of(for_march(1))))
    }

    wait(6s)
    expect bo.send(Server.readings.mine()) is none
    expect tab.screen().contains("Your starting figure has changed since this was typed.")

    tab.set_network(:ok)
    save_by_form(tab, "2")
    expect latest(bo).total == 2 - (next else 0)
  })
}

test "two people can save figures and readings at once" with scenarios {
  simulate(only: [], () => play(() => {
    (ann, bo) = ann_and_bo(forty)
    start_from(bo, 61.4)
    reading = Server.readings.enter(date("2027-03-01"), 8, none, subtracted: 61.4)
    (status, _, _) = tasks.all(
      () => bo.post_call(reading).status(),
      () => start_from(bo, 64.1),
      () => start_from(ann, 5),
    )

    expect (status, board_of(ann).known.units) is (200, 800) | (400, 0)
    expect own_starting_figure(bo) == for_march(64.1) and own_starting_figure(ann) == for_march(5)
  }))
}

// ## Another first day

test "last cycle's figure isn't subtracted, and the page asks for the new one"
    with scenarios, test_tabs {
  is_replaced = each(true, false)
  play(() => {
    (ann, bo) = ann_and_bo(Terms { ..forty, renewal_day: 2 })
    start_from(bo, 61.4)
    tab = bo.open_tab("/")
    save_by_form(tab, "81.4")
    expect tab.count(css(".reading .alert")) == 0
    tab.type(css("#total"), "82")
    tab.hide()
    wait(15h)
    tab.show()
    expect is_asked_for_figure(tab)
    expect tab.texts(css(".reading .alert")) == [
      "Your starting figure of 61.4 GB was for Feb 2. Save a new one for Mar 2, or clear it, before you enter a reading.",
    ]

    if is_replaced { start_from_by_form(tab, "82") } else { tab.click("Clear my starting figure") }
    expect tab.count(css(".reading .alert")) == 0 and tab.value(css("#total")) == ""
    save_by_form(tab, if is_replaced { "82.5" } else { "0.5" })
    expect board_of(ann).known == 0.5
    expect ann.send(Server.history.past_cycles()).map(it => it.known) == [20]
  })
}

test "a figure lapses if the first day moves, and applies again if that's put back"
    with scenarios, test_tabs {
  (renewal_day, has_renewed) = each((12, false), (12, true), (8, false))
  play(() => {
    terms = Terms { ..forty, renewal_day: 10 }
    (ann, bo) = ann_and_bo(terms)
    start_from(bo, 61.4)
    tab = bo.open_tab("/")
    save_by_form(tab, "69.4")
    change_terms(ann, Terms { ..terms, allowance: 50, zone: "Asia/Tokyo" })
    tab.reload()
    expect asks_for_counter(tab, "61.4 GB")

    change_terms(ann, Terms { ..terms, renewal_day }, has_renewed: has_renewed)
    expect becomes_true(5s, () => is_asked_for_figure(tab))
    expect tab.has_text(
      css(".reading .alert"),
      "61.4 GB was for Feb 10. Save a new one for Feb {renewal_day},",
    )

    change_terms(ann, terms)
    expect becomes_true(5s, () => asks_for_counter(tab, "61.4 GB")) and latest(bo).total == 8
  })
}

fn is_asked_for_figure(tab: BrowserTab) -> Bool {
  tab.count(css(".reading .alert")) == 1 and tab.count(css("#reading")) == 0
}

test "no reading is taken until last month's figure is replaced or cleared"
    with scenarios, test_tabs {
  is_replaced = each(true, false)
  play(() => {
    start_from(ann_and_bo(forty).1, 10)
    wait(24h * 29)
    signed_in("bo").send(Server.readings.enter(date("2027-03-01"), 18, none, subtracted: 10))
    wait(24h * 21)
    (ann, bo) = (signed_in("ann"), signed_in("bo"))
    report(ann, 7)

    why = "Your starting figure of 10 GB was for Mar 1. Save a new one for Apr 1, or clear it, before you enter a reading."
    april = date("2027-04-01")
    expect bo.send(Server.readings.enter(april, 36, none)) fails e and e.message == why
    expect bo.send(Server.readings.enter(april, 26, none, subtracted: 10)) fails e
      and e.message == why
    tab = bo.open_tab("/")
    expect is_asked_for_figure(tab) and board_of(ann).known == 7

    if is_replaced { start_from_by_form(tab, "28") } else { tab.click("Clear my starting figure") }
    save_by_form(tab, if is_replaced { "36" } else { "8" })
    board = board_of(ann)
    expect latest(bo).total == 8 and board.known == 15
    expect board.outlook.at_renewal.likely == 23_946 and board.outlook.verdict is :lasts
  })
}

test "no reading is taken while new dates have left a figure behind" with scenarios, test_tabs {
  play(() => {
    (ann, bo) = ann_and_bo(forty)
    tab = nine_days_after(bo, "10")
    change_terms(ann, Terms { ..forty, renewal_day: 5 })
    expect report(bo, 12) fails e and e.message.contains("Save a new one for Mar 5")
    expect becomes_true(5s, () => is_asked_for_figure(tab))

    change_terms(ann, forty)
    expect becomes_true(5s, () => asks_for_counter(tab, "10 GB"))
    save_by_form(tab, "12")
    expect latest(bo).total == 2
  })
}

test "a reading can still be taken back once its figure is out of date" with scenarios, test_tabs {
  play(() => {
    (ann, bo) = ann_and_bo(forty)
    tab = nine_days_after(bo, "10")
    save_by_form(tab, "12")
    change_terms(ann, Terms { ..forty, renewal_day: 5 })
    expect becomes_true(5s, () => is_asked_for_figure(tab)) and board_of(ann).known == 2
    tab.click("Typo? Take it back")
    expect board_of(ann).known == 0
  })
}
