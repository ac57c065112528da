// The first screen, which everyone sees: the sets that are ready, and what to sew next.
import avatar { Avatar }
import icons { Icon }
import widgets/relative_time { RelativeTime }
import ../../src/account
import ../../src/board { Board, LotStock, OpenOrders }
import ../../src/tickets { Ticket }
import ./bundle_actions { PutBackButton, claim_bundle }
import ./due_date { calendar }
import ./kit_card { KitCard, Legend }
import ./layout { Shell }
import ./lot_name { LotName }
import ./press_guard { press_guard }
import ./recommendation { Recommendation }

view BoardScreen() at "/" in Shell {
  // press_guard.stet knows these saves, and would take any other for someone else's change.
  claim never uses Server.mutations except [claim_bundle, PutBackButton]

  live floor = await Server.board.overview()
  live is_supervisor = await Server.account.is_supervisor()
  live guard = press_guard(:board(@floor))

  <title>"Board"</title>
  <header>
    <hgroup>
      <h1>"Board"</h1>
      <p>"A set is two cups, one band and two straps, in one size and dye lot."</p>
    </hgroup>
    if @is_supervisor {
      <a class="button" href="/bundles/new"><Icon name={icons.plus}/>"Enter bundles"</a>
    }
  </header>
  <Totals floor={@floor}/>
  <OrderCounts orders={@floor.orders}/>
  if @floor.next is some(offer) {
    <section><h2>"Sew next"</h2> <Recommendation offer={offer} guard={@guard}/></section>
  }
  if @floor.lots.is_empty() {
    <div class="empty">
      <p>"There are no bundles on the floor."</p>
      if @is_supervisor {
        <p>
          "To begin, "
          <a href="/lots">"add a dye lot"</a>
          ", enter its bundles, and "
          <a href="/people">"invite your sewers"</a> "."
        </p>
      }
    </div>
  } else {
    <section>
      <header><h2>"Sets by dye lot"</h2><Legend/></header>
      <div class="lot-groups">
        for stock in @floor.lots key stock.lot.code { <LotGroup stock={stock}/> }
      </div>
    </section>
  }
  if not @floor.sewing.is_empty() {
    <section>
      <h2>"At the machines"</h2>
      <ul class="list tiles machines">
        for ticket in @floor.sewing { <MachineRow ticket={ticket}/> }
      </ul>
    </section>
  }
}

view Totals(floor: Board) {
  tallies = floor.lots.flat_map(lot => lot.sizes.map(size => size.tally))

  <dl class="stats">
    <div>
      <dt>"Sets ready"</dt>
      <dd class="ready-count">{tallies.sum(tally => Int(tally.ready())).with_commas()}</dd>
    </div>
    <div>
      <dt>"Sets on the way"</dt>
      <dd>{tallies.sum(tally => Int(tally.on_the_way())).with_commas()}</dd>
    </div>
    <div><dt>"Bundles being sewn"</dt> <dd>{floor.sewing.size.with_commas()}</dd></div>
    <div><dt>"Bundles waiting"</dt> <dd>{floor.waiting_count.with_commas()}</dd></div>
  </dl>
}

view OrderCounts(orders: OpenOrders) {
  live days = calendar()
  live late = orders.due_dates.count(due => @days.is_late(due))

  <p class="row order-counts">
    <a href="/orders">{orders.due_dates.size.with_noun("open order", "open orders")}</a>
    <span class="badge" class.danger={@late > 0}>"{@late.with_commas()} late"</span>
    <span class="badge" class.warning={orders.with_sets_to_cut > 0}>
      "{orders.with_sets_to_cut.with_commas()} with sets to cut"
    </span>
  </p>
}

view LotGroup(stock: LotStock) {
  <div class="lot-group">
    <p class="row">
      <LotName lot={stock.lot}/>
      if stock.lot.is_closed { <span class="badge">"Closed"</span> }
    </p>
    <div class="kits">
      for kit in stock.sizes {
        <KitCard lot={stock.lot} size={kit.size} tally={kit.tally}/>
      }
    </div>
  </div>
}

view MachineRow(ticket: Ticket) {
  name = ticket.sewer else ""

  <li>
    <Avatar name={name}/>
    <div>
      <p>"{name}: {ticket.part.counted(ticket.cut)} · {ticket.size}"</p>
      <LotName lot={ticket.lot}/>
      <small>
        "Bundle {ticket.number}, claimed " <RelativeTime at={ticket.since} is_past={true}/>
      </small>
    </div>
    if ticket.may_put_back { <PutBackButton ticket={ticket}/> }
  </li>
}
