import editing { Draft }
import widgets/combobox
import widgets/dialog
import widgets/toasts
import ../../share/terms { Terms }
import ../../src/new_dates { Outcome }
import ../../src/plans
import ./layout { Field }
import ./zones

pub view TermsForm(terms: Terms) {
  var draft = Draft.of(terms)
  var typed_zone = ""
  var is_asking = false
  var answer: Outcome? = none
  live zone_names = Server.plans.zone_names()

  // Returns none if the holder cancels.
  fn choose(choices: List<Outcome>) -> Outcome? {
    if choices is [only] {
      return if await is_agreed(only) { only } else { none }
    }

    @is_asking = true
    await until not @is_asking
    @answer
  }

  <form
    edits={edit @draft}
    key={1}
    on.submit={
      var agreed: Outcome? = none
      if @draft.value() is some(typed) {
        choices = await Server.plans.choices_for(typed)
        if not choices.is_empty() { agreed = await choose(choices) else return }
      }

      await Server.plans.set_terms(form, agreed: agreed)
      toasts.show("The plan has been saved.", kind: :success)
    }
  >
    <Field label="Plan name" value={edit @draft.name} required/>
    <div class="pair">
      <Field label="Allowance in GB" value={edit @draft.allowance} inputmode="decimal" required/>
      <Field label="Renews on day" value={edit @draft.renewal_day} inputmode="numeric" required/>
    </div>
    <div>
      <label>
        "Time zone"
        <combobox.SelectField
          value={edit @draft.zone}
          options={@zone_names.map(all => zones.matching(all, @typed_zone))}
          saved={zones.option(terms.zone)}
          on.search={@typed_zone = value}
          required
        />
      </label>
    </div>
    <button class="primary">"Save"</button>
  </form>
  if @is_asking {
    <RenewalQuestion
      on.answer={
        @answer = value
        @is_asking = false
      }
    />
  }
}

// dialog.confirm has only two answers, and Escape mustn't be taken for either of these.
view RenewalQuestion(on.answer: Outcome?) {
  <dialog.AlertDialog
    aria-label="Was the day wrong, or has the plan renewed?"
    on.close={on.answer(none)}
  >
    <h2>"Was the day wrong, or has the plan renewed?"</h2>
    <p>"This cycle will start later than it did when its readings were entered."</p>
    <p>
      "If the day was wrong, they stay as they are. If the plan really renewed, they move to History, and everyone starts with none. Top-ups from before the new first day go with them."
    </p>
    <footer>
      <button on.click={on.answer(none)}>"Cancel"</button>
      <button on.click={on.answer(:keeps_readings)}>"The day was wrong"</button>
      <button on.click={on.answer(:closes_cycle)}>"The plan renewed"</button>
    </footer>
  </dialog.AlertDialog>
}

fn is_agreed(outcome: Outcome) -> Bool {
  match outcome {
    :closes_cycle => await dialog.confirm(
      "Start a fresh cycle?",
      detail: "With these dates, the plan has renewed since some of the readings were taken. All of them will move to History, with any top-ups from before the new first day, and everyone will need to enter a new one.",
      accept: "Start afresh",
      is_destructive: true,
    )
    :keeps_readings => panic("that's never the only choice")
    :brings_back => await dialog.confirm(
      "Bring earlier readings back?",
      detail: "These dates take in readings that are now in History. They'll come back, and count in this cycle along with any entered since. So will any top-ups within these dates.",
      accept: "Bring them back",
    )
    :brings_back_top_ups => await dialog.confirm(
      "Bring earlier top-ups back?",
      detail: "These dates take in top-ups that are now in History. They'll come back, and add to this cycle's pool.",
      accept: "Bring them back",
    )
  }
}
