// Where a supervisor enters what comes from the cutting room.
import editing
import editing { Draft }
import icons { Icon }
import router
import ../../share/sets { Pieces }
import ../../src/bundles { Cutting }
import ../../src/lots { DyeLot }
import ../../src/tickets { Ticket }
import ./kit_card { in_words }
import ./layout { Field, Shell }
import ./ticket_card { TicketCard }

// A link can fill the form in, as with the pieces that a size is short of.
view EntryScreen(
  lot: Text = "",
  size: Text = "",
  cups: Size = 0,
  bands: Size = 0,
  straps: Size = 0,
) at "/bundles/new" in Shell {
  live all_lots = await Server.lots.list()
  live open_lots = @all_lots.filter(it => not it.is_closed)
  var entered: List<Ticket> = []

  <title>"Enter bundles"</title>
  <hgroup class="screen-only">
    <h1>"Enter bundles"</h1>
    <p>"Each part goes in a bundle of its own. Leave out any that weren't cut."</p>
  </hgroup>
  if @open_lots.is_empty() {
    <p class="empty">
      <span>"Bundles need an open dye lot. " <a href="/lots">"Add a dye lot"</a></span>
    </p>
  } else {
    <CuttingForm
      open_lots={@open_lots}
      lot={lot}
      size={size}
      counts={Pieces { cups, bands, straps }}
      on.enter={@entered = value + @entered}
    />
  }
  if @entered.map(ticket => ticket.number).min() is some(first) {
    <JustEntered entered={@entered} first={first}/>
  }
}

// A bundle's cut never changes, so its ticket stays good unless someone removes it.
view JustEntered(entered: [Ticket], first: Int) {
  live removed = Server.bundles.removed_from(first)
  live gone = Set.of(@removed else [])
  live printable = entered.filter(ticket => not @gone.has(ticket.number))

  if not @printable.is_empty() {
    <section>
      <header class="screen-only">
        <h2>"Just entered"</h2>
        <button on.click={Window.print()}><Icon name={icons.printer}/>"Print tickets"</button>
      </header>
      <div class="tickets">
        for ticket in @printable { <TicketCard ticket={ticket}/> }
      </div>
    </section>
  }
}

view CuttingForm(
  open_lots: [DyeLot],
  lot: Text,
  size: Text,
  counts: Pieces,
  on.enter: List<Ticket>,
) {
  var draft = Draft<Cutting>.blank().preset((edit new) => {
    new.set(Cutting { lot, size })

    // These go in as text. One that's too many for a bundle then shows, and stops the form.
    if counts.cups > 0 { editing.enter(edit new.cups, "{counts.cups}") }
    if counts.bands > 0 { editing.enter(edit new.bands, "{counts.bands}") }
    if counts.straps > 0 { editing.enter(edit new.straps, "{counts.straps}") }
  })

  <form
    class="card screen-only"
    edits={edit @draft}
    key={1}
    on.submit={
      tickets = await Server.bundles.enter(form)

      // The next entry is usually another size in the same lot.
      router.replace("/bundles/new?lot={@draft.lot.text()}")
      form.reset()
      await on.enter(tickets)
    }
  >
    <div class="fields">
      <div class="double">
        <label>
          "Dye lot"
          <select value={edit @draft.lot} required>
            <option value="">"Choose…"</option>
            for choice in open_lots {
              <option value={choice.code}>"{choice.code} · {choice.look.shade}"</option>
            }
          </select>
        </label>
      </div>
      <Field
        label="Size"
        placeholder="Such as 34B"
        value={edit @draft.size}
        required
        autocomplete="off"
      />
    </div>
    <div class="fields">
      <Field label="Cups in a bundle" inputmode="numeric" value={edit @draft.cups}/>
      <Field label="Bands in a bundle" inputmode="numeric" value={edit @draft.bands}/>
      <Field label="Straps in a bundle" inputmode="numeric" value={edit @draft.straps}/>
    </div>
    <div class="fields">
      <Field label="Bundles of each" inputmode="numeric" value={edit @draft.copies} required/>
      <output class="double muted">{summary(@draft)}</output>
    </div>
    <footer><button class="primary">"Enter bundles"</button></footer>
  </form>
}

// Says what the counts come to, so that a slip shows before it's entered.
fn summary(draft: Draft<Cutting>) -> Text {
  copies = draft.copies.value() else 0
  pieces = Pieces {
    cups: (draft.cups.value() else 0) * copies,
    bands: (draft.bands.value() else 0) * copies,
    straps: (draft.straps.value() else 0) * copies,
  }

  if pieces == Pieces {} { return "" }
  "In all: {in_words(pieces)}. That's {pieces.sets().with_noun("set", "sets")} by itself."
}
