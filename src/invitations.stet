// The way onto a plan. The account holder invites an address, and whoever has shown that it's
// theirs can accept.
import calls
import email { Email }
import server/backend { Tx, User }
import ./access
import ./account { UserName }
import ./state { database, Invitation, Membership, State }

const max_people = 10

// An invitation as the person who is invited sees it.
pub data Offer { key id: Text, plan_name: Text, holder_name: Text }

export query mine(user: User) -> List<Offer> {
  db = database.state()
  address = state.address_of(database.members(), user.id)
  var open = db.invitations.all_with_key(it => it.email, address).to_map()
  open.retain((_, invitation) => not invitation.is_declined)
  open.map((id, invitation) => {
    plan = db.plans.get(invitation.plan_id) else panic("a plan's invitations go with it")
    Offer { id, plan_name: plan.terms.name, holder_name: account.name_of(db, plan.holder_id) }
  })
}

// The reply is the same whether or not the address has an account. If it has declined an
// invitation, this one takes its place.
export mutation invite(user: User, edit db: State, edit tx: Tx, name: UserName, email: Email) {
  viewer = access.holder(db, user)
  address = "{email}".lower_ascii()
  if viewer.member_ids(db).any(id => state.address_of(tx.members, id) == address) {
    fail calls.invalid("They're already on the plan.", field: "email")
  }

  for id, earlier in viewer.invitations(db) {
    if earlier.email != address { continue }
    if not earlier.is_declined {
      fail calls.invalid("You've already invited that address.", field: "email")
    }

    db.invitations.remove(id)
  }

  if viewer.headcount(db) >= max_people {
    fail calls.invalid("A plan can have up to {max_people} people, counting those invited.")
  }

  user_id = tx.members.by_name(address)?.id
  db.invitations.insert(tx.new_id(), Invitation {
    plan_id: viewer.plan_id,
    name,
    email: address,
    user_id,
  })
}

export mutation withdraw(user: User, edit db: State, id: Text) {
  if not access.holder(db, user).invitations(db).has(id) {
    fail calls.not_found("That invitation has already been answered or withdrawn.")
  }

  db.invitations.remove(id)
}

export mutation accept(user: User, edit db: State, edit tx: Tx, id: Text) {
  // The rules would let it stay, and then someone who was removed could accept it again.
  claim if succeeds { db.invitations.row(id) is none }

  invitation = access.own_invitation(db, tx, id)
  access.check_on_no_plan(db, user)
  db.invitations.remove(id)
  db.memberships.insert(user.id, Membership { plan_id: invitation.plan_id })
}

export mutation decline(_user: User, edit db: State, edit tx: Tx, id: Text) {
  db.invitations.put(id, Invitation { ..access.own_invitation(db, tx, id), is_declined: true })
}
