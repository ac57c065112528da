// The bundle to sew next, and why.
import ../../src/ranking { Offer }
import ./bundle_actions { ClaimButton }
import ./due_date { DueDate }
import ./ticket_card { TicketCard }

pub view Recommendation(offer: Offer) {
  <TicketCard ticket={offer.ticket} class="recommended">
    <div class="worth">
      if offer.serves is some(order) {
        <span class="serves">
          "For "
          <a href="/orders/{order.number}">"order {order.number}"</a>
          ", due "
          <DueDate due={order.due}/>
        </span>
      }
      if offer.adds > 0 {
        <strong>"Adds {offer.adds.with_noun("set", "sets")}"</strong>
        <small>"Its matching parts are finished or being sewn."</small>
      } else if offer.leads_to > 0 {
        <strong>"Leads to {offer.leads_to.with_noun("set", "sets")}"</strong>
        <small>"Its matching parts are still waiting too."</small>
      } else {
        <strong>"Adds no sets yet"</strong>
        <small>"It would complete none, even if the other parts' waiting bundles were sewn."</small>
      }
    </div>
    <ClaimButton number={offer.ticket.number} class="primary large">
      "Claim this bundle"
    </ClaimButton>
  </TicketCard>
}
