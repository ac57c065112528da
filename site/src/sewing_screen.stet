// A sewer's own screen: the bundles that they hold, the ones that they could take, and what they've
// finished lately.
import widgets/relative_time { RelativeTime }
import widgets/toasts
import ../../share/sets { Part }
import ../../src/board
import ../../src/sewing { GoodCount }
import ../../src/tickets { Ticket }
import ./bundle_actions { PutBackButton, RecountButton, claim_bundle }
import ./layout { Field, Shell }
import ./lot_name { LotName }
import ./press_guard { press_guard }
import ./queue_table { QueueTable }
import ./recommendation { Recommendation }
import ./ticket_card { TicketCard }

// Many sewers only sew one part. Their choice is kept while they visit other screens.
var chosen_part: Part? = none

view SewingScreen() at "/sewing" in Shell {
  // press_guard.stet knows these saves, and would take any other for someone else's change.
  claim never uses Server.mutations except [
    claim_bundle,
    finish,
    PutBackButton,
    QueueTable,
    RecountButton,
  ]

  live work = await Server.board.my_work()
  live offers = @work.offers.filter(it => @chosen_part is none or @chosen_part == it.ticket.part)
  live guard = press_guard(:my_sewing(@offers, @work.sewing, @chosen_part))

  <title>"My sewing"</title>
  <h1 id="own-bundles">"My sewing"</h1>
  if @work.sewing.is_empty() {
    <p class="muted">"You have no bundle. Claim one below."</p>
  }
  for ticket in @work.sewing { <OwnBundle ticket={ticket}/> }
  <section>
    <header><h2>"Sew next"</h2> <PartChoice/></header>
    if @offers.first() is some(best) {
      <Recommendation offer={best} guard={@guard}/>
    } else {
      <p class="empty">"No {@chosen_part?.many else "bundles"} are waiting."</p>
    }
  </section>
  if @offers.size > 1 {
    <section><h2>"Also waiting, best first"</h2> <QueueTable offers={@offers[1..]}/></section>
  }
  if not @work.finished.is_empty() {
    <section>
      <h2>"You finished"</h2>
      <ul class="list tiles finished">
        for ticket in @work.finished { <FinishedRow ticket={ticket}/> }
      </ul>
    </section>
  }
}

view PartChoice() {
  <div class="segmented" role="group" aria-label="Part to sew">
    <button aria-pressed={@chosen_part is none} on.click={@chosen_part = none}>"Any part"</button>
    for part in Part.all key part {
      <button aria-pressed={@chosen_part == part} on.click={@chosen_part = part}>
        {part.title}
      </button>
    }
  </div>
}

view OwnBundle(ticket: Ticket) {
  <TicketCard ticket={ticket}>
    <form class="finish" on.submit={await finish(ticket, form)}>
      // This starts blank, so that the pieces get counted.
      <Field
        label="Good {ticket.part.many}, out of {ticket.cut}"
        name="good"
        inputmode="numeric"
        autocomplete="off"
        required
      />
      <button class="primary large" aria-label="Finish bundle {ticket.number}">"Finish"</button>
    </form>
    <PutBackButton ticket={ticket}/>
  </TicketCard>
}

fn finish(ticket: Ticket, good: GoodCount) {
  await Server.sewing.finish(ticket.number, good)
  toasts.show(
    "Bundle {ticket.number} is finished, with {good} good of {ticket.cut}.",
    kind: :success,
  )
}

view FinishedRow(ticket: Ticket) {
  <li>
    <div>
      <p>"{ticket.good} good of {ticket.part.counted(ticket.cut)} · {ticket.size}"</p>
      <LotName lot={ticket.lot}/>
      <small>
        <a href="/bundles/{ticket.number}">"Bundle {ticket.number}"</a>
        ", "
        <RelativeTime at={ticket.since} is_past={true}/>
      </small>
    </div>
    <RecountButton ticket={ticket}/>
  </li>
}
