import calls { Edit, Seen }
import server/access_test { Customer }
import server/request_search
import server/scenarios { TestClient, anonymous }
import server/two_worlds
import ../share/cycle { date }
import ../share/starting_figure { StartingFigure }
import ../share/terms { Terms }
import ./account { joined, signed_in }
import ./board { Person }
import ./carried_over
import ./family
import ./heavy_days { Flag }
import ./helpers {
  address, ann_and_bo, board_of, carry_over, family_terms, first_offer, flag_day, own_id, own_plan,
  relative, report, start_from, terms_of, top_up, with_plan,
}
import ./invitations
import ./main { play }
import ./people { invited }
import ./plans
import ./readings { Latest }
import ./starting_figures
import ./top_ups

// For tests of rows that only an earlier release could have saved.
pub fn viewer_in(db: State, id: Str) -> Viewer {
  plan_id = (db.memberships.get(id) else panic("they're on no plan")).plan_id
  plan = db.plans.get(plan_id) else panic("there's no such plan")
  Viewer {
    id,
    plan_id,
    plan,
    reader: private_rows.read_as(plan_id),
    own_reader: private_rows.read_as(id),
  }
}

// This fails if a user can see or change what's another's, or use what's only for staff. It finds
// each export by itself. What's meant to be shared is listed here.
test "each route keeps users apart" with scenarios {
  set_time_limit(5m)
  access_test.run(play, set_up_users, [
    :shared("/_calls/account/join"),
    :shared("/_calls/reset/*"),
    :shared("/_calls/plans/zone_names"),
  ])
}

// The test above lets a `:shared` route send anything. This one plays a scene twice, changing only
// a secret, and fails if any route then sends an outsider something different. Copy it for each
// thing that your app hides, such as a private title or a bid.
test "only staff can tell what a member's email address is" with scenarios {
  set_time_limit(5m)
  two_worlds.run(play, worlds => {
    (admin, (bo, _)) = (signed_in("admin"), invited("bo"))
    _ = worlds.secretly_either(
      owner: admin,
      outsiders: [bo, anonymous()],
      () => admin.post_call(Server.people.invite("Ann", "ann@example.com", :member)),
      () => admin.post_call(Server.people.invite("Ann", "amy@example.com", :member)),
    )
  })
}

test "only the account holder can tell which address they've invited" with scenarios {
  set_time_limit(5m)
  two_worlds.run(play, worlds => {
    ann = with_plan("ann")
    _ = worlds.secretly_either(
      owner: ann,
      outsiders: [relative(ann, "bo"), with_plan("cy"), anonymous()],
      () => ann.post_call(Server.invitations.invite("Gran", address("gran"))),
      () => ann.post_call(Server.invitations.invite("Gran", address("nana"))),
    )
  })
}

test "an invitation doesn't tell its sender whether the address has an account" with scenarios {
  play(() => {
    _ = joined("gran")
    (ann, cy) = (with_plan("ann"), with_plan("cy"))
    ann.send(Server.invitations.invite("Gran", address("gran")))
    cy.send(Server.invitations.invite("Gran", address("nobody")))
    (known, unknown) = (board_of(ann).people[1], board_of(cy).people[1])
    expect known == Person { ..unknown, id: known.id }
  })
}

type Secret = reading | flag | top_up | carried_over

test "nobody outside a plan can tell what has been read, flagged, bought or carried over"
    with scenarios {
  set_time_limit(5m)
  secret = each(Secret.all)
  two_worlds.run(
    play,
    worlds => {
      (ann, invitee) = (with_plan("ann"), joined("cy"))
      ann.send(Server.invitations.invite("Cy", address("cy")))
      leaver = relative(ann, "bo")
      leaver.send(Server.family.leave(own_plan(leaver)))
      di = with_plan("di")
      for holder in [ann, di] { holder.send(Server.carried_over.turn(true)) }
      _ = worlds.secretly(
        owner: ann,
        outsiders: [invitee, leaver, copy di, signed_in("admin"), anonymous()],
        () => match secret {
          :reading => ann.post_call(Server.readings.enter(date("2027-03-01"), 2.5, none))
          :flag => ann.post_call(Server.heavy_days.add(Flag {
            day: date("2027-03-09"),
            extra: 3,
            note: "trip",
          }))
          :top_up => ann.post_call(Server.top_ups.record(date("2027-03-01"), 5, date("2027-03-01")))
          :carried_over => ann.post_call(Server.carried_over.enter(date("2027-03-01"), 3))
        },
      )

      // The test can't make up this request, which needs a cycle's first day.
      _ = di.post_call(Server.carried_over.enter(date("2027-03-01"), 1))
    },
    except: ["POST /_calls/invitations/accept"],
  )  // Accepting is the way in.
}

test "not even the account holder can tell that someone has a starting figure" with scenarios {
  set_time_limit(5m)
  two_worlds.run(play, worlds => {
    (ann, bo) = ann_and_bo()
    cy = relative(ann, "cy")
    figure = StartingFigure { amount: 61.4, day: date("2027-03-01") }
    _ = worlds.secretly(
      owner: bo,
      outsiders: [copy ann, copy cy, signed_in("admin"), anonymous()],
      () => bo.post_call(Server.starting_figures.save(figure.day, figure.amount)),
    )

    // The test can't make up these requests, which guess the figure.
    for outsider in [ann, cy] {
      _ = outsider.post_call(Server.readings.enter(figure.day, 1, none, subtracted: figure.amount))
      _ = outsider.post_call(Server.starting_figures.clear(Seen.of(figure)))
    }
  })
}

// The new renewal day leaves Ann's reading behind, so the secret is a past cycle too.
test "nobody outside a plan can tell what its terms are, or that a cycle has closed"
    with scenarios {
  set_time_limit(5m)
  two_worlds.run(
    play,
    worlds => {
      terms = Terms { ..family_terms, renewal_day: 20 }
      (ann, invitee, di) = (with_plan("ann", terms), joined("cy"), with_plan("di", terms))
      ann.send(Server.invitations.invite("Cy", address("cy")))
      report(ann, 2.5, day: "2027-02-25")
      change = Edit.of(terms, Terms { ..terms, allowance: 47, renewal_day: 27 })
      _ = worlds.secretly(
        owner: ann,
        outsiders: [copy invitee, copy di, signed_in("admin"), anonymous()],
        () => ann.post_call(Server.plans.set_terms(change, agreed: :closes_cycle)),
      )

      // The test can't make up these requests, whose parts have to agree.
      anns_reading = Seen.of(Latest { number: 1, total: 2.5, day: date("2027-02-25") })
      for outsider in [invitee, di] {
        _ = outsider.post_call(Server.plans.set_terms(change, agreed: :closes_cycle))
        _ = outsider.post_call(Server.readings.take_back(anns_reading))
        _ = outsider.post_call(Server.carried_over.enter(date("2027-02-20"), 1))
        _ = outsider.post_call(Server.family.leave(own_plan(ann)))
      }
    },
    except: ["POST /_calls/invitations/accept"],
  )
}

// This sends generated requests, moves the clock and restarts the server. It fails on a 500, which
// is what a mutation gets if it leaves a refusal to `State.rules`.
test "no request breaks a rule" (seed: request_search.Seed) with scenarios {
  set_time_limit(5m)
  request_search.run(play, seed, set_up_users)
}

// List what a lower role may use after `except`, so that a route that's added later is refused too.
const only_for_admins = """
  /_calls/people/* except /_calls/people/list /_calls/people/invite /_calls/people/withdraw
  /_calls/people/set_disabled
  """

const only_for_holders = """
  /_calls/plans/set_terms /_calls/plans/choices_for /_calls/top_ups/* /_calls/carried_over/*
  /_calls/invitations/invite /_calls/invitations/withdraw
  /_calls/family/* except /_calls/family/everyone /_calls/family/leave
  """

// This is called for each of two users, on one server. If the test can't make an export work, it
// prints a line to add here, and a release waits for that.
fn set_up_users(name: Str) -> Customer {
  (signed_out, admin) = (joined("old-{name}"), signed_in("admin"))
  expect signed_out.post("/_calls/sign_out", "").status() == 204
  (clerk, _) = invited("clerk-{name}", :staff)
  (leaver, leaver_id) = invited("left-{name}", :staff)
  admin.send(Server.people.invite("New {name}", "new-{name}@example.com", :member))

  user = with_plan(name, Terms { ..family_terms, name: "The {name} family" })
  removed = relative(user, "ex-{name}")
  (member, undecided) = set_up_family(user, name)
  Customer {
    people: [copy user, copy member, undecided],
    staff: [copy admin, copy clerk],  // They may see every user's account.
    staff_only: ["/_calls/people/*"],
    refused: [
      (signed_out, "/_calls/account/my_name"),
      (clerk, only_for_admins),
      (member, only_for_holders),
    ],
    leavers: [
      (leaver, admin.new_call(Server.people.set_disabled(leaver_id, true))),
      (copy removed, user.new_call(Server.family.remove(own_id(removed)))),
    ],
  }
}

// Returns a member, and someone who hasn't answered their invitation. Between them, they send each
// request that the test can't work out for itself.
fn set_up_family(user: TestClient, name: Str) -> (TestClient, TestClient) {
  terms = terms_of(user)
  _ = user.send(Server.plans.set_terms(Edit.of(terms, Terms { ..terms, name: "The {name}s" })))
  report(user, 1.25)
  start_from(user, 61.25)
  user.send(Server.readings.enter(date("2027-03-01"), 1.5, none, subtracted: 61.25))
  top_up(user, 4.75)
  carry_over(user, 1.75)
  flag_day(user, "2027-03-20", 3, "{name}'s trip")
  with_plan("aunt-{name}").send(Server.invitations.invite(name, address(name)))

  undecided = with_plan("gran-{name}")
  undecided.send(Server.family.close(own_plan(undecided)))
  user.send(Server.invitations.invite("Gran {name}", address("gran-{name}")))

  member = relative(user, "kid-{name}")
  report(member, 2.5)
  member.send(Server.family.leave(own_plan(member)))
  user.send(Server.invitations.invite("Kid {name}", address("kid-{name}")))
  member.send(Server.invitations.accept(first_offer(member)))
  (member, undecided)
}
