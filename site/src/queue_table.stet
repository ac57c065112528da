// Waiting bundles, in the order that they're recommended.
import fields
import locale
import extra/data_table { DataTable, Query, column }
import ../../share/searching { Reference, Search }
import ../../src/lots { DyeLot }
import ../../src/ranking { Offer, Rank }
import ./bundle_actions { ClaimButton }
import ./due_date { DueDate, calendar }
import ./lot_name { LotName }

// For the search, `name` is `number` in words, and `order` is `serves` in words.
data Line {
  number: Int,
  name: Text,
  pieces: Text,
  size: Text,
  lot: DyeLot,
  serves: Rank?,
  order: Text,
  adds: Int,
  leads_to: Int,
}

Line is fields.Fields

fn Line.new(offer: Offer, is_late: Bool) -> Line {
  (ticket, late) = (offer.ticket, if is_late { " Late" } else { "" })
  Line {
    number: ticket.number,
    name: "Bundle {ticket.number}",
    pieces: ticket.part.counted(ticket.cut),
    size: ticket.size,
    lot: ticket.lot,
    serves: offer.serves,
    order: offer.serves.map(it => "Order {it.number}, due {locale.date(it.due)}{late}") else "",
    adds: offer.adds,
    leads_to: offer.leads_to,
  }
}

fn Line.has_name(self, name: Reference) -> Bool {
  match name.noun {
    :bundle => @number == name.number
    :order => @serves?.number == name.number
    :release => false
  }
}

// The table matches parts of words, so it would find bundle 141 for "Bundle 41". For such a search
// it's given just the right lines, named as the search was typed, which may be "bundle 041".
fn narrowed(lines: [Line], name: Reference, typed: Str) -> List<Line> {
  lines.filter(line => line.has_name(name)).map(line => Line { ..line, name: typed })
}

pub view QueueTable(offers: [Offer]) {
  var query = Query {}
  live days = calendar()
  live lines = offers.map(it => Line(it, it.serves is some(order) and @days.is_late(order.due)))
  live name = Search(@query.search_words()).reference
  live rows = if @name is some(name) { narrowed(@lines, name, @query.search) } else { @lines }
  live has_orders = offers.any(offer => offer.serves is not none)
  live columns = [
    column("number", "Bundle", also_shows: ["name"]),
    column("pieces", "Pieces", cell_class: "card-top"),
    column("size", "Size", filter: true, cell_class: "card-top"),
    column("lot.code", "Dye lot", filter: true, also_shows: ["lot.look.shade"]),
    column("order", "For", sortable: false),
    column("adds", "Sets it adds", searchable: false),
    column("leads_to", "Sets it leads to", searchable: false),
    data_table.actions_column("Claim", width: 96),
  ].filter(it => it.field != "order" or @has_orders)
  live table =
    data_table.table(@rows, line => "{line.number}", @columns, @query, on.query: @query = value)

  <DataTable table={@table} label="Waiting bundles">
    view cell(line, field) {
      match field {
        "number" => <b><span class="narrow-only">"Bundle "</span> "{line.number}"</b>
        "lot.code" => <LotName lot={line.lot}/>
        "order" => if line.serves is some(order) {
          <span>
            <a href="/orders/{order.number}">"Order {order.number}"</a>
            ", due "
            <DueDate due={order.due}/>
          </span>
        }
        "actions" => <ClaimButton number={line.number}/>
        else => "{@table.cell_text(line, field)}"
      }
    }
  </DataTable>
  <p class="muted">
    "A bundle leads to the sets that it would add if the other parts' waiting bundles were sewn too."
  </p>
}
