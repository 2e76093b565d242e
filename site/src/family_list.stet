// The people on a plan, and the account holder's form for inviting more.
import avatar { Avatar }
import widgets/dialog
import ../../src/family { Family, Invitee, Relative }
import ../../src/invitations
import ./copy_button { CopyButton }
import ./layout { Field }

pub view FamilyList(family: Family, is_holder: Bool) {
  <ul class="list family" tabindex="-1">
    for relative in family.members {
      <RelativeRow relative={relative} may_manage={is_holder and not relative.is_me}/>
    }
    for invitee in family.invited { <InviteeRow invitee={invitee}/> }
  </ul>
}

view RelativeRow(relative: Relative, may_manage: Bool) {
  action hand_over() {
    skip if running

    is_sure = await dialog.confirm(
      "Make {relative.name} the account holder?",
      detail: "They'll set the allowance and invite people, and you'll be a member.",
      accept: "Hand over",
    )

    if is_sure { await Server.family.hand_over(relative.id) }
  }

  action remove() {
    skip if running

    is_sure = await dialog.confirm(
      "Remove {relative.name} from the plan?",
      detail: "Their readings still count until the plan renews.",
      accept: "Remove",
      is_destructive: true,
    )

    if is_sure { await Server.family.remove(relative.id) }
  }

  <li>
    <Avatar name={relative.name}/>
    <div>
      <strong>{relative.name}</strong>
      <small>
        if relative.is_holder { "Account holder" } else { "Member" }
        if relative.is_me { " (you)" }
      </small>
    </div>
    if may_manage {
      <span class="row-buttons">
        <button
          class="ghost small"
          aria-label="Make {relative.name} the holder"
          on.click={hand_over()}
        >
          "Make holder"
        </button>
        <button class="ghost small" aria-label="Remove {relative.name}" on.click={remove()}>
          "Remove"
        </button>
      </span>
    }
  </li>
}

view InviteeRow(invitee: Invitee) {
  <li>
    <Avatar name={invitee.name}/>
    <div>
      <strong>{invitee.name}</strong>
      if invitee.is_declined { " " <span class="badge warning">"Declined"</span> }
      <small>
        if invitee.email is some(address) { "Invited as {address}" } else { "Invited" }
      </small>
    </div>
    if invitee.email is some(address) {
      <span class="row-buttons">
        if not invitee.is_declined {
          <CopyButton
            class="small"
            aria-label="Copy a message for {invitee.name}"
            message="Hi {invitee.name}, please join our phone plan's board, so we can see if the data will last. Sign up as {address} at"
          >
            "Copy message"
          </CopyButton>
        }
        <button
          class="ghost small"
          aria-label="Withdraw the invitation to {invitee.name}"
          on.click={await Server.invitations.withdraw(invitee.id)}
        >
          "Withdraw"
        </button>
      </span>
    }
  </li>
}

pub view InviteForm() {
  <form
    on.submit={
      await Server.invitations.invite(form)
      form.reset()
    }
  >
    <h3>"Invite everyone who shares the data"</h3>
    <div class="pair">
      <Field label="Their name" name="name" required autocomplete="off"/>
      <Field label="Their email" name="email" type="email" required autocomplete="off"/>
    </div>
    <p class="muted">
      "No mail is sent. Copy the message and text it to them, and they'll find your invitation when they sign in."
    </p>
    <button>"Invite"</button>
  </form>
}
