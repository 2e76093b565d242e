import tasks
import test_tabs { becomes_true, css, wait }
import server/scenarios { TestClient }
import ../share/gigabytes { Gb, in_mb }
import ../share/terms { Terms }
import ./account { joined }
import ./board { Board }
import ./heavy_days
import ./helpers {
  address, ann_and_bo, board_of, expect_same_use, family_terms, first_offer, flag_day, listed,
  own_id, own_plan, relative, report, with_plan,
}
import ./invitations
import ./main { play }
import ./plans

test "the holder hands the plan over, and then leaves it" with scenarios, test_tabs {
  play(() => {
    (ann, bo) = ann_and_bo()
    tab = ann.open_tab("/plan")
    expect not tab.is_visible("Leave this plan") and not tab.is_visible("Close this plan")
    expect ann.send(Server.family.leave(own_plan(ann))) fails e
      and e.message.contains("Make someone else")
    expect ann.send(Server.family.close(own_plan(ann))) fails e
      and e.message.contains("Others are on")
    expect bo.send(Server.family.close(own_plan(bo))) fails e and e.kind is :forbidden
    tab.click("Make bo the holder")
    tab.click("Hand over")
    expect bo.send(Server.plans.overview()).is_holder
    tab.click("Leave this plan")
    tab.click("Leave")
    expect tab.is_visible("Set up your family's plan")
    expect bo.send(Server.family.everyone()).members.map(it => it.name) == ["bo"]
  })
}

test "someone who is removed loses the plan, even on an open screen" with scenarios, test_tabs {
  play(() => {
    (ann, bo) = ann_and_bo()
    (bos_tab, anns_tab) = (bo.open_tab("/plan"), ann.open_tab("/plan"))
    anns_tab.click("Remove bo")
    anns_tab.click("Remove")
    expect anns_tab.texts(css(".family strong")) == ["ann"]
    expect becomes_true(5s, () => bos_tab.is_visible("You aren't on a plan."))
  })
}

test "the holder can only remove or promote someone else on their own plan" with scenarios {
  play(() => {
    (ann, cy) = (with_plan("ann"), with_plan("cy"))
    for id in [own_id(ann), own_id(relative(cy, "di"))] {
      expect ann.send(Server.family.remove(id)) fails e and e.kind is :invalid | :not_found
      expect ann.send(Server.family.hand_over(id)) fails e and e.kind is :invalid | :not_found
    }
  })
}

test "closing a plan ends its invitations" with scenarios, test_tabs {
  play(() => {
    (ann, bo) = (with_plan("ann"), joined("bo"))
    ann.send(Server.invitations.invite("Bo", address("bo")))
    tab = ann.open_tab("/plan")
    tab.click("Close this plan")
    tab.click("Close it")
    expect tab.is_visible("Set up your family's plan")
    expect bo.send(Server.invitations.mine()).is_empty()
  })
}

test "the family sees a new name" with scenarios, test_tabs {
  play(() => {
    (ann, bo) = ann_and_bo()
    tab = bo.open_tab("/account")
    tab.type("What your family calls you", "Bobby")
    tab.click("Change name")
    expect ann.send(Server.family.everyone()).members.map(it => it.name).sorted()
      == ["Bobby", "ann"]
  })
}

test "if a plan is closed as its invitation is accepted, just one of them works" with scenarios {
  simulate(only: [], () => play(() => {
    (ann, bo) = (with_plan("ann"), joined("bo"))
    ann.send(Server.invitations.invite("Bo", address("bo")))
    (plan_id, offer) = (own_plan(ann), first_offer(bo))
    statuses = tasks.all(
      () => ann.post_call(Server.family.close(plan_id)).status(),
      () => bo.post_call(Server.invitations.accept(offer)).status(),
    )

    is_open = ann.send(Server.plans.has_plan())
    expect statuses == if is_open { (400, 200) } else { (200, 404) }
    expect bo.send(Server.plans.has_plan()) == is_open
  }))
}

test "if an invitation is accepted and declined at once, just one of them works" with scenarios {
  simulate(only: [], () => play(() => {
    (ann, bo) = (with_plan("ann"), joined("bo"))
    ann.send(Server.invitations.invite("bo", address("bo")))
    offer = first_offer(bo)
    statuses = tasks.all(
      () => bo.post_call(Server.invitations.accept(offer)).status(),
      () => bo.post_call(Server.invitations.decline(offer)).status(),
    )

    expect (statuses, listed(ann, "bo")?.standing) is ((200, 404), some(:member))
      | ((404, 200), some(:declined))
  }))
}

// The question is left open on one device, while Ann moves to another plan on a second.
test "agreeing to close or leave one plan does nothing to the next" with scenarios, test_tabs {
  is_holder = each(true, false)
  play(() => {
    ann = if is_holder { with_plan("ann") } else { relative(with_plan("bo"), "ann") }
    (ask, agree) = if is_holder {
      ("Close this plan", "Close it")
    } else {
      ("Leave this plan", "Leave")
    }

    (stale, other) = (ann.open_tab("/plan", browser: "tablet"), ann.open_tab("/plan"))
    stale.click(ask)
    stale.set_network(:offline)  // If it saw her between plans, it would withdraw the question.
    other.click(ask)
    other.click(agree)
    if is_holder {
      ann.send(Server.plans.start(family_terms))
    } else {
      with_plan("cy").send(Server.invitations.invite("Ann", address("ann")))
      ann.send(Server.invitations.accept(first_offer(ann)))
    }

    stale.set_network(:ok)
    wait(2s)
    stale.click(agree)
    expect ann.send(Server.plans.has_plan())
    expect stale.screen().contains("You're no longer on that plan.")
  })
}

// ## Generated leavings

type Who = ann | bo | cy
type Hours = Int where 1 <= it <= 40
type WholeGb = Int where 1 <= it <= 5
type Step = pause(Hours) | read(Who, WholeGb) | flag(Who, WholeGb, is_today: Bool) | invite
type Steps = List<Step> where it.size <= 8

fn take_step(step: Step, clients: [TestClient]) {
  board = board_of(clients[0])
  match step {
    :pause(hours) => wait(1h * hours)
    :read(who, rise) => {
      earlier: Gb = listed(clients[0], who.name)?.reading?.total else 0
      report(clients[Int(who)], earlier + Gb.units(rise * 100))
    }
    :flag(who, extra, is_today) => {
      day = board.today.plus_days(if is_today { 0 } else { 1 }) else panic("too far off")
      flag_day(clients[Int(who)], "{day}", Gb.units(extra * 100))
    }
    :invite => if board.people.size < 5 {
      clients[0].send(Server.invitations.invite("Kid", address("kid{board.people.size}")))
    }
  }
}

fn used_so_far(board: Board) -> Int { in_mb(board.known) + board.outlook.unseen.likely }

// The plan renews 15 hours in, so that some of the steps fall in last cycle.
test "leaving never lowers the use so far, and the leaver's estimate then stands" (steps: Steps)
    with scenarios, test_tabs {
  set_time_limit(5m)
  play(() => {
    (ann, bo) = ann_and_bo(Terms { ..family_terms, renewal_day: 2 })
    clients: List<TestClient> = [copy ann, bo, relative(ann, "cy")]
    for step in steps { take_step(step, clients) }
    wait(16h)

    (before, bos) = (board_of(ann), listed(ann, "bo")?.unseen)
    bo.send(Server.family.leave(own_plan(ann)))
    between = board_of(ann)
    expect used_so_far(between) >= used_so_far(before)
    expect listed(ann, "bo")?.unseen == bos

    cys = listed(ann, "cy")?.unseen
    ann.send(Server.family.remove(own_id(clients[2])))
    expect used_so_far(board_of(ann)) >= used_so_far(between)

    wait(50h)
    expect listed(ann, "bo")?.unseen == bos and listed(ann, "cy")?.unseen == cys
    expect board_of(ann).most_needed?.standing != :left
  })
}

// ## Generated answers

type Answer = decline | ask_again | accept

// Bo is invited back, and Di is new. The plan renews 15 hours in.
test "answering an invitation never changes Known, an estimate or the verdict" (
  steps: Steps,
  away: Hours,
) with scenarios, test_tabs {
  set_time_limit(5m)
  play(() => {
    (ann, bo) = ann_and_bo(Terms { ..family_terms, renewal_day: 2 })
    clients: List<TestClient> = [copy ann, bo, relative(ann, "cy")]
    for step in steps { take_step(step, clients) }
    ann.send(Server.family.remove(own_id(bo)))
    wait(1h * away)

    for (name, invitee) in [("bo", copy bo), ("di", joined("di"))] {
      ann.send(Server.invitations.invite(name, address(name)))
      (before, flags) = (board_of(ann), ann.send(Server.heavy_days.upcoming()))
      for answer in Answer.all {
        match answer {
          :decline => invitee.send(Server.invitations.decline(first_offer(invitee)))
          :ask_again => ann.send(Server.invitations.invite(name, address(name)))
          :accept => invitee.send(Server.invitations.accept(first_offer(invitee)))
        }

        after = board_of(ann)
        expect_same_use(after, before)
        expect after.outlook == before.outlook
        expect ann.send(Server.heavy_days.upcoming()) == flags
      }
    }
  })
}
