// The people on a plan, and the ways off it.
import calls
import server/backend { Tx, User }
import ./access
import ./account
import ./state { Plan, State }

pub data Relative { key id: Text, name: Text, is_holder: Bool, is_me: Bool }

// Only the account holder is given `email`.
pub data Invitee { key id: Text, name: Text, email: Text?, is_declined: Bool }

pub data Family { members: List<Relative>, invited: List<Invitee> }

export query everyone(user: User, db: State) -> Family {
  viewer = access.member(db, user)
  members = viewer.member_ids(db).map(id => Relative {
    id,
    name: account.name_of(db, id),
    is_holder: id == viewer.plan.holder_id,
    is_me: id == viewer.id,
  })

  invited = viewer.invitations(db).map((id, invitation) => Invitee {
    id,
    name: invitation.name,
    email: if viewer.is_holder() { invitation.email } else { none },
    is_declined: invitation.is_declined,
  })

  Family { members, invited }
}

export mutation remove(user: User, edit db: State, edit tx: Tx, person_id: Text) {
  viewer = access.holder(db, user)
  viewer.check_relative(db, person_id)
  viewer.take_off_plan(edit db, person_id, tx.now)
}

export mutation hand_over(user: User, edit db: State, person_id: Text) {
  viewer = access.holder(db, user)
  viewer.check_relative(db, person_id)
  db.plans.put(viewer.plan_id, Plan { ..viewer.plan, holder_id: person_id })
}

// Here and below, `plan_id` is the plan that the person had on their screen.
export mutation leave(user: User, edit db: State, edit tx: Tx, plan_id: Text) {
  claim if succeeds { (old db).is_on_plan(user.id, plan_id) }

  viewer = access.member(db, user)
  viewer.check_plan(plan_id)
  if viewer.is_holder() {
    fail calls.invalid("Make someone else the account holder before you leave.")
  }

  viewer.take_off_plan(edit db, user.id, tx.now)
}

export mutation close(user: User, edit db: State, plan_id: Text) {
  claim every other: Text {
    other == plan_id or db.plans.row(other) == (old db).plans.row(other)
  }

  viewer = access.holder(db, user)
  viewer.check_plan(plan_id)
  if viewer.member_ids(db).size > 1 {
    fail calls.invalid("Others are on this plan. Remove them first, or hand it over and leave.")
  }

  db.memberships.remove(user.id)
  db.delete_plan(viewer.plan_id)
}
