// The order in which waiting bundles are recommended.
import ../share/tally { Tally }
import ./tickets { Ticket }

// A waiting bundle, with the sets that it's worth (see tally.stet).
pub data Offer { ticket: Ticket, adds: Size, leads_to: Size }

pub fn Offer.new(ticket: Ticket, tally: Tally) -> Offer {
  Offer {
    ticket,
    adds: tally.adds(ticket.part, ticket.cut),
    leads_to: tally.leads_to(ticket.part, ticket.cut),
  }
}

// The first is the one to recommend.
pub fn best_first(offers: [Offer]) -> List<Offer> {
  claim is_permutation(result, offers)
  claim every offer in offers { offer.adds <= result[0].adds }

  offers.sorted_by(offer => (-offer.adds, -offer.leads_to, offer.ticket.number))
}
