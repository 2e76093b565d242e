// What someone sees until they're on a plan.
import locale
import widgets/combobox
import ../../src/plans
import ./layout { Field }
import ./zones

pub view Start() {
  <div class="stack focused">
    <hgroup>
      <h1>"Set up your family's plan"</h1>
      <p>"Start here if the phone bill comes to you. You'll invite the others next."</p>
    </hgroup>
    <form class="card" on.submit={await Server.plans.start(form)}>
      <Field label="Plan name" name="name" placeholder="The Park family" required/>
      <div class="pair">
        <Field label="Allowance in GB" name="allowance" inputmode="decimal" required/>
        <Field
          label="Renews on day"
          name="renewal_day"
          inputmode="numeric"
          placeholder="1 to 31"
          required
        />
      </div>
      <ZoneField/>
      <button class="primary">"Start the plan"</button>
    </form>
  </div>
}

view ZoneField() {
  var own_zone = locale.zone_name() else "UTC"
  var typed = ""
  live names = Server.plans.zone_names()
  live options = @names.map(all => zones.matching(all, @typed))

  <div>
    <label>
      "Time zone"
      <combobox.SearchableSelect
        name="zone"
        options={@options}
        initial={zones.option(@own_zone)}
        on.search={@typed = value}
        required
      />
    </label>
  </div>
}
