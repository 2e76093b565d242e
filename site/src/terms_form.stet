import editing { Draft }
import widgets/combobox
import widgets/toasts
import ../../share/terms { Terms }
import ../../src/plans
import ./layout { Field }
import ./zones

pub view TermsForm(terms: Terms) {
  var draft = Draft.of(terms)
  var typed_zone = ""
  live zone_names = Server.plans.zone_names()

  <form
    edits={edit @draft}
    key={1}
    on.submit={
      await Server.plans.set_terms(form)
      toasts.show("The plan has been saved.", kind: :success)
    }
  >
    <Field label="Plan name" value={edit @draft.name} required/>
    <div class="pair">
      <Field label="Allowance in GB" value={edit @draft.allowance} inputmode="decimal" required/>
      <Field label="Renews on day" value={edit @draft.renewal_day} inputmode="numeric" required/>
    </div>
    <div>
      <label>
        "Time zone"
        <combobox.SelectField
          value={edit @draft.zone}
          options={@zone_names.map(all => zones.matching(all, @typed_zone))}
          saved={zones.option(terms.zone)}
          on.search={@typed_zone = value}
          required
        />
      </label>
    </div>
    <footer><button class="primary">"Save"</button></footer>
  </form>
}
