// Waiting bundles, in the order that they're recommended.
import fields
import locale
import extra/data_table { DataTable, Query, column }
import ../../share/searching { Reference, Search }
import ../../src/lots { DyeLot }
import ../../src/ranking { Offer, Rank }
import ./bundle_actions { ClaimButton }
import ./due_date { DueDate, calendar }
import ./lot_name { LotName }

// For the table's search, `bundle` is `number` in words, and `order` is `serves` in words.
data Line {
  number: Int,
  bundle: Text,
  pieces: Text,
  size: Text,
  lot: DyeLot,
  serves: Rank?,
  order: Text,
  adds: Int,
  leads_to: Int,
  found_by: Text = "",  // the search, as it was typed, if that is a reference to this line
}

Line is fields.Fields

fn Line.new(offer: Offer, is_late: Bool) -> Line {
  (ticket, late) = (offer.ticket, if is_late { " Late" } else { "" })
  Line {
    number: ticket.number,
    bundle: "Bundle {ticket.number}",
    pieces: ticket.part.counted(ticket.cut),
    size: ticket.size,
    lot: ticket.lot,
    serves: offer.serves,
    order: offer.serves.map(it => "Order {it.number}, due {locale.date(it.due)}{late}") else "",
    adds: offer.adds,
    leads_to: offer.leads_to,
  }
}

fn Line.references(self) -> List<Reference> {
  var references: List<Reference> = [Reference { noun: :bundle, number: @number }]
  if @serves is some(order) {
    references.push(Reference { noun: :order, number: order.number })
  }

  references
}

// The table searches for words by itself, and that can't be turned off. It would find bundle 141
// for "Bundle 41", and nothing for "Bundle 041". So for a reference it's given just the lines that
// `Search` finds, and it reads `found_by` too.
fn lines_for(lines: [Line], query: Query) -> List<Line> {
  search = Search(query.search_words())
  found = lines.filter(line => search.finds(line.references(), () => []))
  found.map(line => Line { ..line, found_by: query.search })
}

pub view QueueTable(offers: [Offer]) {
  var query = Query {}
  live days = calendar()
  live lines = offers.map(it => Line(it, it.serves is some(order) and @days.is_late(order.due)))
  live is_reference = Search(@query.search_words()).reference is not none
  live rows = if @is_reference { lines_for(@lines, @query) } else { @lines }
  live has_orders = offers.any(offer => offer.serves is not none)
  live columns = [
    column("number", "Bundle", also_shows: ["bundle", "found_by"]),
    column("pieces", "Pieces", cell_class: "card-top"),
    column("size", "Size", filter: true, cell_class: "card-top"),
    column("lot.code", "Dye lot", filter: true, also_shows: ["lot.look.shade"]),
    column("order", "For", sortable: false),
    column("adds", "Sets it adds", searchable: false),
    column("leads_to", "Sets it leads to", searchable: false),
    data_table.actions_column("Claim", width: 96),
  ].filter(it => it.field != "order" or @has_orders)
  live table =
    data_table.table(@rows, line => "{line.number}", @columns, @query, on.query: @query = value)

  <DataTable table={@table} label="Waiting bundles">
    view cell(line, field) {
      match field {
        "number" => <b><span class="narrow-only">"Bundle "</span> "{line.number}"</b>
        "lot.code" => <LotName lot={line.lot}/>
        "order" => if line.serves is some(order) {
          <span>
            <a href="/orders/{order.number}">"Order {order.number}"</a>
            ", due "
            <DueDate due={order.due}/>
          </span>
        }
        "actions" => <ClaimButton number={line.number}/>
        else => "{@table.cell_text(line, field)}"
      }
    }
  </DataTable>
  <p class="muted">
    "A bundle leads to the sets that it would add if the other parts' waiting bundles were sewn too."
  </p>
}
