// The people on a plan.
import server/backend { User }
import ./access
import ./account
import ./state { State }

pub data Relative { key id: Text, name: Text, is_holder: Bool, is_me: Bool }

// Only the account holder is given `email`.
pub data Invitee { key id: Text, name: Text, email: Text? }

pub data Family { members: List<Relative>, invited: List<Invitee> }

export query everyone(user: User, db: State) -> Family {
  viewer = access.member(db, user)
  members = viewer.member_ids(db).map(id => Relative {
    id,
    name: account.name_of(db, id),
    is_holder: id == viewer.plan.holder_id,
    is_me: id == viewer.id,
  })

  invited = viewer.invitations(db).map((id, invitation) => Invitee {
    id,
    name: invitation.name,
    email: if viewer.is_holder() { invitation.email } else { none },
  })

  Family { members, invited }
}
