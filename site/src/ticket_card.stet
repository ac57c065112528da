// A bundle, drawn like the paper ticket that's tied to it.
import ../../src/tickets { Ticket }
import ./bra { Bra }
import ./lot_name { LotName }

// `children` goes on the ticket's stub.
pub view TicketCard(ticket: Ticket, children: view(), ...article) {
  <article class="ticket" aria-label="Bundle {ticket.number}" ...>
    <div class="face">
      <Bra lot={ticket.lot} filled={[ticket.part]}/>
      <div>
        <p class="bundle-number">"Bundle {ticket.number}"</p>
        <h3>"{ticket.part.counted(ticket.cut)} · {ticket.size}"</h3>
        <LotName lot={ticket.lot}/>
      </div>
    </div>
    <div class="stub">children()</div>
  </article>
}

// How far along a bundle is, in a few words.
pub fn progress(ticket: Ticket) -> Text {
  match ticket.stage {
    :waiting => "{ticket.cut} waiting"
    :sewing => "{ticket.cut} with {ticket.sewer else "a sewer"}"
    :finished if ticket.released == 0 => "{ticket.good} good of {ticket.cut}"
    :finished => "{ticket.good} good of {ticket.cut}, {ticket.released} released"
  }
}
