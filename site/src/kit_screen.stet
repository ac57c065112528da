// One size in one dye lot, with the bundles of each part.
import ../../share/sets { Part, Pieces }
import ../../src/account
import ../../src/board { KitDetail }
import ../../src/tickets { Ticket }
import ./bra { Bra }
import ./bundle_actions { ClaimButton, CorrectionButton }
import ./kit_card { in_words, parts_on_shelf }
import ./layout { Shell }
import ./lot_name { LotName }
import ./release_dialog { ReleaseDialog }
import ./ticket_card { progress }

view KitScreen(lot: Text, size: Text) at "/sets/{lot}/{size}" in Shell {
  live kit = await Server.board.kit(lot, size)
  live is_supervisor = await Server.account.is_supervisor()
  live tally = @kit.tally
  var is_releasing = false

  <title>"{size} in {lot}"</title>
  <header>
    <div class="row title">
      <Bra lot={@kit.lot} filled={parts_on_shelf(@tally)}/>
      <hgroup><h1>{size}</h1> <p><LotName lot={@kit.lot}/></p></hgroup>
    </div>
    if @is_supervisor {
      <button class="primary" disabled={@tally.ready() == 0} on.click={@is_releasing = true}>
        "Release sets"
      </button>
    }
  </header>
  if @is_releasing {
    <ReleaseDialog
      lot={@kit.lot}
      size={size}
      ready={@tally.ready()}
      on.close={@is_releasing = false}
    />
  }
  <dl class="stats">
    <div><dt>"Sets ready"</dt> <dd class="ready-count">{@tally.ready().with_commas()}</dd></div>
    <div><dt>"Sets on the way"</dt> <dd>{@tally.on_the_way().with_commas()}</dd></div>
    <div><dt>"Sets once all is sewn"</dt> <dd>{@tally.all().sets().with_commas()}</dd></div>
  </dl>
  <Shortage kit={@kit} may_enter={@is_supervisor and not @kit.lot.is_closed}/>
  <div class="parts">
    for part in Part.all key part { <PartBundles part={part} kit={@kit}/> }
  </div>
}

view Shortage(kit: KitDetail, may_enter: Bool) {
  missing = kit.tally.all().missing()

  if missing == Pieces {} { return }

  more = kit.tally.all().plus(missing).sets() - kit.tally.all().sets()

  <div class="card row shortage">
    <p>
      <b>"Short of {in_words(missing)}."</b>
      " Cutting that would use up the odd pieces, and make {more.with_noun("more set", "more sets")}."
    </p>
    if may_enter {
      <a
        class="button end"
        href="/bundles/new?lot={kit.lot.code}&size={kit.size}&cups={missing.cups}&bands={missing.bands}&straps={missing.straps}"
      >
        "Enter the recut"
      </a>
    }
  </div>
}

view PartBundles(part: Part, kit: KitDetail) {
  live tickets = kit.tickets.filter(ticket => ticket.part == part)

  <section class="card">
    <header>
      <h2>{part.title}</h2>
      <span class="muted on-shelf">"{kit.tally.finished.count(part)} on the shelf"</span>
    </header>
    if @tickets.is_empty() { <p class="muted">"No {part.many} are on the floor."</p> }
    <ul class="list">
      for ticket in @tickets { <BundleRow ticket={ticket}/> }
    </ul>
  </section>
}

view BundleRow(ticket: Ticket) {
  <li>
    <div>
      <a href="/bundles/{ticket.number}">"Bundle {ticket.number}"</a>
      <small>{progress(ticket)}</small>
    </div>
    <CorrectionButton ticket={ticket}/>
    if ticket.stage == :waiting {
      <ClaimButton number={ticket.number}/>
    }
  </li>
}
