// The bundle to sew next, and why.
import calls
import ../../src/ranking { Offer }
import ./bundle_actions { claim_bundle }
import ./due_date { DueDate }
import ./press_guard { press_guard }
import ./ticket_card { TicketCard }

const changed = "The recommendation has changed, so nothing was claimed. Check it, and press again."

pub view Recommendation(offer: Offer, guard: press_guard) {
  <TicketCard ticket={offer.ticket} class="recommended">
    <div class="worth">
      if offer.serves is some(order) {
        <span class="serves">
          "For "
          <a href="/orders/{order.number}">"order {order.number}"</a>
          ", due "
          <DueDate due={order.due}/>
        </span>
      }
      if offer.adds > 0 {
        <strong>"Adds {offer.adds.with_noun("set", "sets")}"</strong>
        <small>"Its matching parts are finished or being sewn."</small>
      } else if offer.leads_to > 0 {
        <strong>"Leads to {offer.leads_to.with_noun("set", "sets")}"</strong>
        <small>"Its matching parts are still waiting too."</small>
      } else {
        <strong>"Adds no sets yet"</strong>
        <small>"It would complete none, even if the other parts' waiting bundles were sewn."</small>
      }
    </div>
    <button
      class="primary large"
      on.click={
        if guard.stops(event.click_count) { fail calls.invalid(changed) }
        await claim_bundle(offer.ticket.number)
      }
    >
      "Claim this bundle"
    </button>
  </TicketCard>
}
