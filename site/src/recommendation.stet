// The bundle to sew next, and the button that claims one.
import calls
import ../../src/ranking { Offer }
import ./ticket_card { TicketCard }
import ../../src/sewing

pub view Recommendation(offer: Offer) {
  // Another sewer's claim can change the recommendation just before a press. The page then says so,
  // and doesn't claim a bundle that this sewer never looked at.
  live decision = calls.deciding_on(offer.ticket.number)

  <TicketCard ticket={offer.ticket} class="recommended">
    <div class="worth">
      if offer.adds > 0 {
        <strong>"Adds {offer.adds.with_noun("set", "sets")}"</strong>
        <small>"Its matching parts are finished or being sewn."</small>
      } else if offer.leads_to > 0 {
        <strong>"Leads to {offer.leads_to.with_noun("set", "sets")}"</strong>
        <small>"No bundle completes a set by itself yet."</small>
      } else {
        <strong>"Adds no sets yet"</strong>
        <small>"The parts to match it haven't been cut."</small>
      }
    </div>
    <button class="primary large" on.click={await Server.sewing.start(@decision.seen)}>
      "Claim this bundle"
    </button>
  </TicketCard>
}
