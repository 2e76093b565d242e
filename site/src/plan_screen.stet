// The plan's terms and its people, which its account holder can change.
import router
import widgets/dialog
import ../../share/gigabytes
import ../../src/carried_over
import ../../src/family
import ../../src/plans { Overview }
import ./family_list { FamilyList, InviteForm }
import ./layout { Shell }
import ./terms_form { TermsForm }
import ./words

view PlanScreen() at "/plan" in Shell {
  live plan = await Server.plans.overview()
  live family = await Server.family.everyone()

  <title>"Plan · Will the Data Last"</title>
  <header>
    <hgroup>
      <h1>{@plan.terms.name}</h1>
      <p>"This cycle runs {words.dates(@plan.cycle)}."</p>
    </hgroup>
  </header>
  <div class="panels">
    <section class="card stack">
      <h2>"Who shares it"</h2>
      <FamilyList family={@family} is_holder={@plan.is_holder}/>
      if @plan.is_holder { <InviteForm/> }
    </section>
    <section class="card stack">
      <h2>"Allowance and renewal"</h2>
      if @plan.is_holder {
        <TermsForm terms={@plan.terms}/>
        <CarryOverSwitch is_saved_on={@plan.carries_over}/>
      } else {
        <TermsSummary plan={@plan}/>
      }
    </section>
  </div>
  <div class="row">
    if not @plan.is_holder {
      <button class="ghost danger" on.click={leave(@plan.id)}>"Leave this plan"</button>
    } else if @family.members.size == 1 {
      <button class="ghost danger" on.click={close(@plan.id)}>"Close this plan"</button>
    }
  </div>
}

action leave(plan_id: Text) {
  skip if running

  detail = "Your readings still count until it renews. To come back, you'll need a new invitation."
  if await dialog.confirm(
    "Leave this plan?",
    detail: detail,
    accept: "Leave",
    is_destructive: true,
  ) {
    await Server.family.leave(plan_id)
    router.push("/")
  }
}

action close(plan_id: Text) {
  skip if running

  detail = "All of its readings, starting figures, top-ups and invitations will be deleted. That can't be undone."
  if await dialog.confirm(
    "Close this plan?",
    detail: detail,
    accept: "Close it",
    is_destructive: true,
  ) {
    await Server.family.close(plan_id)
    router.push("/")
  }
}

view CarryOverSwitch(is_saved_on: Bool) {
  live is_on = Server.carried_over.turn.pending.last()?.args.is_on else is_saved_on

  <div class="setting">
    <label>
      <input
        type="checkbox"
        role="switch"
        checked={@is_on}
        on.change={Server.carried_over.turn(checked)}
      />
      "Unused data carries over"
    </label>
    <small class="muted">
      "Enter your carrier's figure on the board each cycle. Turning this off, or moving the cycle's first day, clears this cycle's figure."
    </small>
  </div>
}

view TermsSummary(plan: Overview) {
  <dl class="stats">
    <div><dt>"Allowance"</dt><dd>{gigabytes.exact(plan.terms.allowance)}</dd></div>
    <div><dt>"Next renewal"</dt><dd>{words.day(plan.cycle.renews)}</dd></div>
  </dl>
  <p class="muted">"Only {plan.holder_name}, the account holder, can change these."</p>
}
