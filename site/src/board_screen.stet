// The first screen: the family's board, or for someone who is on no plan, the way onto one.
import ../../share/gigabytes
import ../../src/invitations
import ../../src/plans
import ./layout { Shell }
import ./start { OfferCard, Start }

view BoardScreen() at "/" in Shell {
  live terms = await Server.plans.my_terms()
  live offers = await Server.invitations.mine()

  if @terms is some(terms) {
    for offer in @offers { <OfferCard offer={offer}/> }
    <h1>{terms.name}</h1>
    <p>"{gigabytes.exact(terms.allowance)} a month"</p>
  } else {
    <Start offers={@offers}/>
  }
}
