// The people on a plan, and the account holder's form for inviting more.
import avatar { Avatar }
import ../../src/family { Family, Invitee, Relative }
import ../../src/invitations
import ./copy_button { CopyButton }
import ./layout { Field }

pub view FamilyList(family: Family) {
  <ul class="list family" tabindex="-1">
    for relative in family.members { <RelativeRow relative={relative}/> }
    for invitee in family.invited { <InviteeRow invitee={invitee}/> }
  </ul>
}

view RelativeRow(relative: Relative) {
  <li>
    <Avatar name={relative.name}/>
    <div>
      <strong>{relative.name}</strong>
      <small>
        if relative.is_holder { "Account holder" } else { "Member" }
        if relative.is_me { " (you)" }
      </small>
    </div>
  </li>
}

view InviteeRow(invitee: Invitee) {
  <li>
    <Avatar name={invitee.name}/>
    <div>
      <strong>{invitee.name}</strong>
      <small>
        if invitee.email is some(address) { "Invited as {address}" } else { "Invited" }
      </small>
    </div>
    if invitee.email is some(address) {
      <CopyButton
        class="small"
        aria-label="Copy a message for {invitee.name}"
        message="Hi {invitee.name}, please join our phone plan's board, so we can see if the data will last. Sign up as {address} at"
      >
        "Copy message"
      </CopyButton>
      <button
        class="ghost small"
        aria-label="Withdraw the invitation to {invitee.name}"
        on.click={await Server.invitations.withdraw(invitee.id)}
      >
        "Withdraw"
      </button>
    }
  </li>
}

pub view InviteForm() {
  <form
    on.submit={
      await Server.invitations.invite(form)
      form.reset()
    }
  >
    <h3>"Invite everyone who shares the data"</h3>
    <div class="pair">
      <Field label="Their name" name="name" required autocomplete="off"/>
      <Field label="Their email" name="email" type="email" required autocomplete="off"/>
    </div>
    <p class="muted">
      "No mail is sent. Copy the message and text it to them, and they'll find your invitation when they sign in."
    </p>
    <footer><button>"Invite"</button></footer>
  </form>
}
