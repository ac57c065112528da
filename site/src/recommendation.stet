// The bundle to sew next, and why.
import calls
import ../../share/sets { Part }
import ../../src/ranking { Offer }
import ./bundle_actions { claim_bundle }
import ./due_date { DueDate }
import ./ticket_card { TicketCard }

// Stops one press on a bundle that someone else has just put on the screen, since it may have been
// meant for the one before. It belongs to the screen, so that it also sees a first bundle appear.
//
// A change is the person's own if they chose another part. So is one that comes as they're saving,
// unless the bundle that was shown `is_lost` to someone else.
pub helper press_guard(shown: Int?, is_saving: Bool, is_lost: fn(Int) -> Bool, part: Part? = none) {
  var earlier = (shown, is_saving, part)
  var surprised_at: MonotonicTime? = none
  var has_stopped = false

  task watch {
    restart on shown, is_saving, part

    (was_shown, was_saving, was_part) = @earlier
    if shown != was_shown {
      is_own = part != was_part or (was_saving and not (was_shown is some(it) and is_lost(it)))
      @surprised_at = if is_own { none } else { Clock.monotonic() }
    }

    @earlier = (shown, is_saving, part)
  }

  // A double click is one press.
  pub fn stops(click_count: Int) -> Bool {
    is_too_soon = @surprised_at is some(at) and Clock.monotonic() - at < 3s
    @has_stopped = is_too_soon or (@has_stopped and click_count > 1)
    @surprised_at = none
    @has_stopped
  }
}

const changed = "The recommendation has changed, so nothing was claimed. Check it, and press again."

pub view Recommendation(offer: Offer, guard: press_guard) {
  <TicketCard ticket={offer.ticket} class="recommended">
    <div class="worth">
      if offer.serves is some(order) {
        <span class="serves">
          "For "
          <a href="/orders/{order.number}">"order {order.number}"</a>
          ", due "
          <DueDate due={order.due}/>
        </span>
      }
      if offer.adds > 0 {
        <strong>"Adds {offer.adds.with_noun("set", "sets")}"</strong>
        <small>"Its matching parts are finished or being sewn."</small>
      } else if offer.leads_to > 0 {
        <strong>"Leads to {offer.leads_to.with_noun("set", "sets")}"</strong>
        <small>"Its matching parts are still waiting too."</small>
      } else {
        <strong>"Adds no sets yet"</strong>
        <small>"It would complete none, even if the other parts' waiting bundles were sewn."</small>
      }
    </div>
    <button
      class="primary large"
      on.click={
        if guard.stops(event.click_count) { fail calls.invalid(changed) }
        await claim_bundle(offer.ticket.number)
      }
    >
      "Claim this bundle"
    </button>
  </TicketCard>
}
