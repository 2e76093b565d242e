import editing { Draft }
import widgets/combobox
import widgets/dialog
import widgets/toasts
import ../../share/terms { Terms }
import ../../src/plans { Loss }
import ./layout { Field }
import ./zones

pub view TermsForm(terms: Terms) {
  var draft = Draft.of(terms)
  var typed_zone = ""
  live zone_names = Server.plans.zone_names()

  <form
    edits={edit @draft}
    key={1}
    on.submit={
      loss = if @draft.value() is some(typed) { await Server.plans.loss_from(typed) } else { none }
      if loss is some(kind) and not await is_agreed(kind) { return }
      await Server.plans.set_terms(form, agreed: loss)
      toasts.show("The plan has been saved.", kind: :success)
    }
  >
    <Field label="Plan name" value={edit @draft.name} required/>
    <div class="pair">
      <Field label="Allowance in GB" value={edit @draft.allowance} inputmode="decimal" required/>
      <Field label="Renews on day" value={edit @draft.renewal_day} inputmode="numeric" required/>
    </div>
    <div>
      <label>
        "Time zone"
        <combobox.SelectField
          value={edit @draft.zone}
          options={@zone_names.map(all => zones.matching(all, @typed_zone))}
          saved={zones.option(terms.zone)}
          on.search={@typed_zone = value}
          required
        />
      </label>
    </div>
    <button class="primary">"Save"</button>
  </form>
}

fn is_agreed(loss: Loss) -> Bool {
  match loss {
    :closes_cycle => await dialog.confirm(
      "Start a fresh cycle?",
      detail: "With these dates, the plan has renewed since some of the readings were taken. All of them will move to History, and everyone will need to enter a new one. You won't be able to go back to this cycle's dates.",
      accept: "Start afresh",
      is_destructive: true,
    )
    :keeps_readings => false
    :overlaps_closed => await dialog.confirm(
      "Leave earlier readings out?",
      detail: "These dates take in readings that are already in History. Those won't count in this cycle, so the board will show too little until everyone has entered a new one.",
      accept: "Change the dates",
    )
  }
}
