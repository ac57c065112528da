// Waiting bundles, in the order that they're recommended.
import fields
import locale
import extra/data_table { DataTable, column }
import ../../src/lots { DyeLot }
import ../../src/ranking { Offer, Rank }
import ./bundle_actions { ClaimButton }
import ./due_date { DueDate }
import ./lot_name { LotName }

// `order` is `serves` in words, for the search.
data Line {
  number: Int,
  pieces: Text,
  size: Text,
  lot: DyeLot,
  serves: Rank?,
  order: Text,
  adds: Int,
  leads_to: Int,
}

Line is fields.Fields

fn Line.new(offer: Offer) -> Line {
  ticket = offer.ticket
  Line {
    number: ticket.number,
    pieces: ticket.part.counted(ticket.cut),
    size: ticket.size,
    lot: ticket.lot,
    serves: offer.serves,
    order: offer.serves.map(it => "Order {it.number}, due {locale.date(it.due)}") else "",
    adds: offer.adds,
    leads_to: offer.leads_to,
  }
}

pub view QueueTable(offers: [Offer]) {
  live has_orders = offers.any(offer => offer.serves is not none)
  live columns = [
    column("number", "Bundle"),
    column("pieces", "Pieces", cell_class: "card-top"),
    column("size", "Size", filter: true, cell_class: "card-top"),
    column("lot.code", "Dye lot", filter: true, also_shows: ["lot.look.shade"]),
    column("order", "For", sortable: false),
    column("adds", "Sets it adds", searchable: false),
    column("leads_to", "Sets it leads to", searchable: false),
    data_table.actions_column("Claim", width: 96),
  ].filter(it => it.field != "order" or @has_orders)
  live table = data_table.table(offers.map(offer => Line(offer)), line => "{line.number}", @columns)

  <DataTable table={@table} label="Waiting bundles">
    view cell(line, field) {
      match field {
        "number" => <b><span class="narrow-only">"Bundle "</span> "{line.number}"</b>
        "lot.code" => <LotName lot={line.lot}/>
        "order" => if line.serves is some(order) {
          <span>
            <a href="/orders/{order.number}">"Order {order.number}"</a>
            ", due "
            <DueDate due={order.due}/>
          </span>
        }
        "actions" => <ClaimButton number={line.number}/>
        else => "{@table.cell_text(line, field)}"
      }
    }
  </DataTable>
  <p class="muted">
    "A bundle leads to the sets that it would add if the other parts' waiting bundles were sewn too."
  </p>
}
