// What someone sees until they're on a plan.
import locale
import widgets/combobox
import ../../src/invitations { Offer }
import ../../src/plans
import ./layout { Field }
import ./zones

pub view Start(offers: [Offer]) {
  <div class="stack focused">
    for offer in offers { <OfferCard offer={offer}/> }
    <hgroup>
      <h1>"Set up your family's plan"</h1>
      <p>
        "Start here if the phone bill comes to you. Otherwise, ask the account holder to invite your email address, and their invitation will appear on this page."
      </p>
    </hgroup>
    <form class="card" on.submit={await Server.plans.start(form)}>
      <Field label="Plan name" name="name" placeholder="The Park family" required/>
      <div class="pair">
        <Field label="Allowance in GB" name="allowance" inputmode="decimal" required/>
        <Field
          label="Renews on day"
          name="renewal_day"
          inputmode="numeric"
          placeholder="1 to 31"
          required
        />
      </div>
      <ZoneField/>
      <button class="primary">"Start the plan"</button>
    </form>
  </div>
}

pub view OfferCard(offer: Offer) {
  <section class="card stack offer">
    <h2>"{offer.holder_name} has invited you to {offer.plan_name}"</h2>
    <p class="muted">"Everyone on the plan will see your name and the figures that you enter."</p>
    <div class="row">
      <button
        class="primary"
        aria-label="Join {offer.plan_name}"
        on.click={await Server.invitations.accept(offer.id)}
      >
        "Join"
      </button>
      <button
        class="ghost"
        aria-label="Decline {offer.plan_name}"
        on.click={await Server.invitations.decline(offer.id)}
      >
        "Decline"
      </button>
    </div>
  </section>
}

view ZoneField() {
  var own_zone = locale.zone_name() else "UTC"
  var typed = ""
  live names = Server.plans.zone_names()
  live options = @names.map(all => zones.matching(all, @typed))

  <div>
    <label>
      "Time zone"
      <combobox.SearchableSelect
        name="zone"
        options={@options}
        initial={zones.option(@own_zone)}
        on.search={@typed = value}
        required
      />
    </label>
  </div>
}
