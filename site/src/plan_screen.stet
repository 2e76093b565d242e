// The plan's terms and its people, which its account holder can change.
import ../../share/gigabytes
import ../../src/family
import ../../src/plans { Overview }
import ./family_list { FamilyList, InviteForm }
import ./layout { Shell }
import ./terms_form { TermsForm }
import ./words

view PlanScreen() at "/plan" in Shell {
  live plan = await Server.plans.overview()
  live family = await Server.family.everyone()

  <title>"Plan · Will the Data Last"</title>
  <hgroup>
    <h1>{@plan.terms.name}</h1>
    <p>"This cycle runs {words.dates(@plan.cycle)}."</p>
  </hgroup>
  <div class="panels">
    <section class="card stack">
      <h2>"Who shares it"</h2>
      <FamilyList family={@family}/>
      if @plan.is_holder { <InviteForm/> }
    </section>
    <section class="card stack">
      <h2>"Allowance and renewal"</h2>
      if @plan.is_holder { <TermsForm terms={@plan.terms}/> } else { <TermsSummary plan={@plan}/> }
    </section>
  </div>
}

view TermsSummary(plan: Overview) {
  <dl class="stats">
    <div><dt>"Allowance"</dt><dd>{gigabytes.exact(plan.terms.allowance)}</dd></div>
    <div><dt>"Next renewal"</dt><dd>{words.day(plan.cycle.renews)}</dd></div>
  </dl>
  <p class="muted">"Only {plan.holder_name}, the account holder, can change these."</p>
}
