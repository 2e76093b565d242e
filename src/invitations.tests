import calls { Edit }
import test_tabs { css }
import server/scenarios { TestClient }
import ./account { joined }
import ./family
import ./main { play }
import ./plans { with_plan }

pub fn address(name: Str) -> Email {
  Email.read("{name}@example.com") else panic("not an address")
}

// Returns someone whom `inviter` has invited, and who has accepted.
pub fn relative(inviter: TestClient, name: Str) -> TestClient {
  inviter.send(Server.invitations.invite(name, address(name)))
  client = joined(name)
  client.send(Server.invitations.accept(first_offer(client)))
  client
}

pub fn first_offer(client: TestClient) -> Text { copy client.send(Server.invitations.mine())[0].id }

test "the holder invites someone, who signs up and accepts" with scenarios, test_tabs {
  play(() => {
    ann = with_plan("ann").open_tab("/plan")
    ann.type("Their name", "Bobby")
    ann.type("Their email", "Bo@Example.com")
    ann.click("Invite")
    expect ann.texts(css(".family small")) == ["Account holder (you)", "Invited as bo@example.com"]
    ann.click("Copy a message for Bobby")
    expect ann.copied() is some(text) and text.contains("Sign up as bo@example.com at http")

    bo = joined("bo").open_tab("/")
    expect bo.is_visible("ann has invited you to The Parks")
    bo.click("Join The Parks")
    bo.click("Plan")
    expect bo.texts(css(".family strong")).sorted() == ["ann", "bo"]
    expect bo.is_visible("Only ann, the account holder, can change these.")
    expect not bo.is_visible("Invite") and not bo.is_visible("Save")
  })
}

test "an invitation only works for its address, and only until it's withdrawn" with scenarios {
  play(() => {
    (ann, bo, cy) = (with_plan("ann"), joined("bo"), joined("cy"))
    ann.send(Server.invitations.invite("Bo", address("bo")))
    id = first_offer(bo)
    expect cy.send(Server.invitations.mine()).is_empty()
    expect cy.send(Server.invitations.accept(id)) fails e and e.kind is :not_found
    expect cy.send(Server.invitations.decline(id)) fails e and e.kind is :not_found
    expect with_plan("di").send(Server.invitations.withdraw(id)) fails e and e.kind is :not_found
    ann.send(Server.invitations.withdraw(id))
    expect bo.send(Server.invitations.accept(id)) fails e and e.message.contains("withdrawn")
  })
}

test "capitals in an account's address make no difference" with scenarios {
  play(() => {
    ann = with_plan("ann")
    expect relative(ann, "Bo").send(Server.plans.has_plan())
    expect ann.send(Server.invitations.invite("Bo", address("bo"))) fails e
      and e.message == "They're already on the plan."
  })
}

test "someone on another plan can decline, but can't accept" with scenarios {
  play(() => {
    (ann, bo) = (with_plan("ann"), with_plan("bo"))
    ann.send(Server.invitations.invite("Bo", address("bo")))
    expect bo.send(Server.invitations.accept(first_offer(bo))) fails e
      and e.message.contains("already on a plan")
    bo.send(Server.invitations.decline(first_offer(bo)))
    expect ann.send(Server.family.everyone()).invited.is_empty()
  })
}

test "nobody is invited twice, and a plan stops at ten people" with scenarios {
  play(() => {
    ann = with_plan("ann")
    expect ann.send(Server.invitations.invite("Me", address("ANN"))) fails e
      and e.message == "They're already on the plan."
    for n in 1..=9 {
      ann.send(Server.invitations.invite("Kid", address("kid{n}")))
    }

    expect ann.send(Server.invitations.invite("Kid", address("kid1"))) fails e
      and e.message == "You've already invited that address."
    expect ann.send(Server.invitations.invite("Kid", address("kid10"))) fails e
      and e.message.contains("up to 10 people")
  })
}

test "a member can't invite, withdraw or set the terms" with scenarios {
  play(() => {
    ann = with_plan("ann")
    bo = relative(ann, "bo")
    ann.send(Server.invitations.invite("Cy", address("cy")))
    cy = copy bo.send(Server.family.everyone()).invited[0]
    terms = bo.send(Server.plans.overview()).terms
    expect cy.email is none
    expect bo.send(Server.invitations.invite("Di", address("di"))) fails e and e.kind is :forbidden
    expect bo.send(Server.invitations.withdraw(cy.id)) fails e and e.kind is :forbidden
    expect bo.send(Server.plans.set_terms(Edit.of(terms, terms))) fails e and e.kind is :forbidden
  })
}
