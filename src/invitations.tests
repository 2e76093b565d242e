import calls { Edit }
import test_tabs { becomes_true, css, wait }
import server/scenarios { TestClient }
import ../share/cycle { date }
import ../share/terms { Terms }
import ./account { joined, signed_in }
import ./board
import ./family
import ./heavy_days
import ./helpers {
  address, ann_and_bo, board_of, first_offer, flag_day, forecast_for, forty, listed, own_id,
  relative, report, terms_of, with_plan, withdraw_all,
}
import ./main { play }
import ./plans

test "the holder invites someone, who signs up and accepts" with scenarios, test_tabs {
  play(() => {
    ann = with_plan("ann").open_tab("/plan")
    ann.type("Their name", "Bobby")
    ann.type("Their email", "Bo@Example.com")
    ann.click("Invite")
    expect ann.texts(css(".family small")) == ["Account holder (you)", "Invited as bo@example.com"]
    ann.click("Copy a message for Bobby")
    expect ann.copied() is some(text) and text.contains("Sign up as bo@example.com at http")

    bo = joined("bo").open_tab("/")
    expect bo.is_visible("ann has invited you to The Parks")
    bo.click("Join The Parks")
    bo.click("Plan")
    expect bo.texts(css(".family strong")).sorted() == ["ann", "bo"]
    expect bo.is_visible("Only ann, the account holder, can change these.")
    expect not bo.is_visible("Invite") and not bo.is_visible("Save")
  })
}

test "an invitation only works for its address, and only until it's withdrawn" with scenarios {
  play(() => {
    (ann, bo, cy) = (with_plan("ann"), joined("bo"), joined("cy"))
    ann.send(Server.invitations.invite("Bo", address("bo")))
    id = first_offer(bo)
    expect cy.send(Server.invitations.mine()).is_empty()
    expect cy.send(Server.invitations.accept(id)) fails e and e.kind is :not_found
    expect cy.send(Server.invitations.decline(id)) fails e and e.kind is :not_found
    expect with_plan("di").send(Server.invitations.withdraw(id)) fails e and e.kind is :not_found
    ann.send(Server.invitations.withdraw(id))
    expect bo.send(Server.invitations.accept(id)) fails e and e.message.contains("withdrawn")
  })
}

test "an invitation that has been accepted can't be withdrawn" with scenarios {
  play(() => {
    (ann, bo) = (with_plan("ann", forty), joined("bo"))
    ann.send(Server.invitations.invite("Bo", address("bo")))
    id = first_offer(bo)
    bo.send(Server.invitations.accept(id))
    expect ann.send(Server.invitations.withdraw(id)) fails e
      and e.message == "That invitation has already been answered or withdrawn."
    expect listed(ann, "bo")?.standing == :member
  })
}

test "capitals in an account's address make no difference" with scenarios {
  play(() => {
    ann = with_plan("ann")
    expect relative(ann, "Bo").send(Server.plans.has_plan())
    expect ann.send(Server.invitations.invite("Bo", address("bo"))) fails e
      and e.message == "They're already on the plan."
  })
}

test "someone on another plan can decline, but can't accept" with scenarios {
  play(() => {
    (ann, bo) = (with_plan("ann"), with_plan("bo"))
    ann.send(Server.invitations.invite("Bo", address("bo")))
    expect bo.send(Server.invitations.accept(first_offer(bo))) fails e
      and e.message.contains("already on a plan")
    bo.send(Server.invitations.decline(first_offer(bo)))
    expect ann.send(Server.family.everyone()).invited.map(it => it.is_declined) == [true]
  })
}

test "nobody is invited twice, and a plan stops at ten people" with scenarios {
  play(() => {
    ann = with_plan("ann")
    expect ann.send(Server.invitations.invite("Me", address("ANN"))) fails e
      and e.message == "They're already on the plan."
    for n in 1..=9 {
      ann.send(Server.invitations.invite("Kid", address("kid{n}")))
    }

    expect ann.send(Server.invitations.invite("Kid", address("kid1"))) fails e
      and e.message == "You've already invited that address."
    expect ann.send(Server.invitations.invite("Kid", address("kid10"))) fails e
      and e.message.contains("up to 10 people")
  })
}

test "a member can't invite, withdraw or set the terms" with scenarios {
  play(() => {
    (ann, bo) = ann_and_bo()
    ann.send(Server.invitations.invite("Cy", address("cy")))
    cy = copy bo.send(Server.family.everyone()).invited[0]
    terms = terms_of(bo)
    expect cy.email is none
    expect bo.send(Server.invitations.invite("Di", address("di"))) fails e and e.kind is :forbidden
    expect bo.send(Server.invitations.withdraw(cy.id)) fails e and e.kind is :forbidden
    expect bo.send(Server.plans.set_terms(Edit.of(terms, terms))) fails e and e.kind is :forbidden
  })
}

// ## Declining

// Returns Ann and Gran on March 20. Gran hasn't answered, and her share is 645 MB a day.
fn waiting_for_gran() -> (TestClient, TestClient) {
  (ann, gran) = (with_plan("ann", forty), joined("gran"))
  ann.send(Server.invitations.invite("Gran", address("gran")))
  wait(24h * 19)
  report(ann, 16)
  (ann, gran)
}

fn expect_gran_counts(ann: TestClient) {
  board = board_of(ann)
  expect board.people.size == 2 and board.most_needed?.is_me == false
  expect board.most_needed?.unseen.likely == 12_496
  expect board.outlook.at_renewal.likely == 45_306 and board.outlook.verdict is :runs_out
  expect board.outlook.run_out.likely == date("2027-03-28")
}

test "someone who declines still counts, until the holder withdraws the invitation"
    with scenarios, test_tabs {
  play(() => {
    (ann, gran) = waiting_for_gran()
    expect_gran_counts(ann)
    (offer, grans_tab) = (first_offer(gran), gran.open_tab("/"))
    grans_tab.click("Decline The Parks")
    expect_gran_counts(ann)
    expect grans_tab.count(css(".offer")) == 0 and gran.send(Server.invitations.mine()).is_empty()
    expect gran.send(Server.invitations.accept(offer)) fails e and e.kind is :not_found
    expect gran.send(Server.invitations.decline(offer)) fails e and e.kind is :not_found
    expect gran.send(Server.board.current()) is none

    tab = ann.open_tab("/")
    expect tab.is_visible("It may run out around Mar 28")
    expect tab.texts(css(".named strong, .named small")) == ["Gran", "Declined"]
    expect tab.texts(css(".everyone .who small")) == ["Declined", "Read today"]
    expect tab.texts(css(".everyone .estimated"))[0] == "≈ 12.5 GB"

    tab.click("Plan")
    expect tab.texts(css(".family li:last-child :is(strong, .badge, small, button)"))
      == ["Gran", "Declined", "Invited as gran@example.com", "Withdraw"]
    tab.click("Withdraw the invitation to Gran")
    board = board_of(ann)
    expect board.people.size == 1 and tab.texts(css(".family strong")) == ["ann"]
    expect board.outlook.at_renewal.likely == 26_323 and board.outlook.verdict is :lasts
  })
}

test "a new invitation takes the place of one that was declined" with scenarios, test_tabs {
  play(() => {
    (ann, gran) = waiting_for_gran()
    tab = ann.open_tab("/plan")
    gran.send(Server.invitations.decline(first_offer(gran)))
    expect_gran_counts(ann)
    expect becomes_true(5s, () => tab.is_visible("Declined"))

    tab.type("Their name", "Granny")
    tab.type("Their email", "Gran@example.com")
    tab.click("Invite")
    expect tab.texts(css(".family strong")) == ["ann", "Granny"] and not tab.is_visible("Declined")
    expect listed(ann, "Granny")?.standing == :invited
    expect_gran_counts(ann)
    gran.send(Server.invitations.accept(first_offer(gran)))
    expect_gran_counts(ann)
  })
}

test "someone who has declined counts among the ten, and in later cycles"
    with scenarios, test_tabs {
  play(() => {
    (ann, gran) = waiting_for_gran()
    for n in 1..=8 {
      ann.send(Server.invitations.invite("Kid", address("kid{n}")))
    }

    gran.send(Server.invitations.decline(first_offer(gran)))
    wait(24h * 14)

    holder = signed_in("ann")
    expect listed(holder, "Gran")?.unseen.likely == 315  // 57 hours at 133 MB a day
    expect holder.send(Server.invitations.invite("Kid", address("kid9"))) fails e
      and e.message.contains("up to 10 people")
    holder.send(Server.invitations.invite("Gran", address("gran")))
    expect board_of(holder).people.size == 10
  })
}

test "a declined invitation passes to a new account holder" with scenarios, test_tabs {
  play(() => {
    ((ann, bo), gran) = (ann_and_bo(forty), joined("gran"))
    ann.send(Server.invitations.invite("Gran", address("gran")))
    id = first_offer(gran)
    gran.send(Server.invitations.decline(id))
    ann.send(Server.family.hand_over(own_id(bo)))

    grans_row = css(".family li:last-child :is(strong, .badge, small, button)")
    expect ann.open_tab("/plan").texts(grans_row) == ["Gran", "Declined", "Invited"]
    expect ann.send(Server.family.everyone()).invited.map(it => it.email) == [none]
    expect ann.send(Server.invitations.withdraw(id)) fails e and e.kind is :forbidden

    tab = bo.open_tab("/plan")
    expect tab.texts(grans_row) == ["Gran", "Declined", "Invited as gran@example.com", "Withdraw"]
    tab.click("Withdraw the invitation to Gran")
    expect listed(ann, "Gran") is none
  })
}

// ## Invited back

// Returns Ann and Bo on March 18, when she has just removed him.
fn after_heavy_day() -> (TestClient, TestClient) {
  (ann, bo) = ann_and_bo(Terms { ..forty, allowance: 30 })
  wait(24h * 9)
  report(bo, 2)
  flag_day(bo, "2027-03-12", 15)
  wait(24h * 8)
  report(ann, 5)
  ann.send(Server.family.remove(own_id(bo)))
  (ann, bo)
}

test "someone who is invited back keeps their heavy days" with scenarios, test_tabs {
  answer = each("none", "accept", "decline")
  play(() => {
    (ann, bo) = after_heavy_day()
    expect listed(ann, "bo")?.unseen.likely == 17_224 and forecast_for(ann) == 29_496

    ann.send(Server.invitations.invite("bo", address("bo")))
    if answer == "accept" { bo.send(Server.invitations.accept(first_offer(bo))) }
    if answer == "decline" { bo.send(Server.invitations.decline(first_offer(bo))) }
    expect listed(ann, "bo")?.unseen.likely == 17_224 and forecast_for(ann) == 32_316
    tab = ann.open_tab("/")
    expect tab.texts(css(".everyone .estimated"))[0] == "≈ 17.3 GB"
    expect tab.is_visible("It may run out around Mar 28")

    withdraw_all(ann)
    expect forecast_for(ann) == if answer == "accept" { 32_316 } else { 29_496 }
  })
}

test "someone who is invited back keeps last month's pace" with scenarios, test_tabs {
  play(() => {
    _ = ann_and_bo(forty)
    wait(24h * 29)
    report(signed_in("ann"), 4)
    report(signed_in("bo"), 33)
    wait(24h * 11)
    ann = signed_in("ann")
    report(ann, 2)
    ann.send(Server.family.remove(own_id(signed_in("bo"))))
    ann.send(Server.invitations.invite("bo", address("bo")))

    tab = ann.open_tab("/")
    expect tab.texts(css(".everyone .estimated"))[0] == "≈ 10.2 GB"
    expect forecast_for(ann) == 38_678 and tab.is_visible("It could be close")
  })
}

test "the coming heavy days of someone who is invited back are listed while they count"
    with scenarios, test_tabs {
  play(() => {
    (ann, bo) = ann_and_bo()
    flag_day(bo, "2027-03-12", 15)
    ann.send(Server.family.remove(own_id(bo)))
    expect ann.send(Server.heavy_days.upcoming()).is_empty()

    ann.send(Server.invitations.invite("Bobby", address("bo")))
    tab = ann.open_tab("/")
    expect tab.texts(css(".heavy-days li p")) == ["Bobby, ≈ 15.0 GB extra"]
    bo.send(Server.invitations.decline(first_offer(bo)))
    expect ann.send(Server.heavy_days.upcoming()).map(it => (it.name, it.is_mine))
      == [("Bobby", false)]
    expect forecast_for(ann) == 31_000 + 15_000
    expect bo.send(Server.heavy_days.upcoming()).is_empty()

    withdraw_all(ann)
    expect becomes_true(5s, () => tab.count(css(".heavy-days li")) == 0)
  })
}
