// Waiting bundles, in the order that they're recommended.
import fields
import extra/data_table { DataTable, column }
import ../../src/lots { DyeLot }
import ../../src/ranking { Offer }
import ./bundle_actions { ClaimButton }
import ./lot_name { LotName }

data Line { number: Int, pieces: Text, size: Text, lot: DyeLot, adds: Int, leads_to: Int }

Line is fields.Fields

fn Line.new(offer: Offer) -> Line {
  ticket = offer.ticket
  Line {
    number: ticket.number,
    pieces: ticket.part.counted(ticket.cut),
    size: ticket.size,
    lot: ticket.lot,
    adds: offer.adds,
    leads_to: offer.leads_to,
  }
}

pub view QueueTable(offers: [Offer]) {
  live columns = [
    column("number", "Bundle"),
    column("pieces", "Pieces", cell_class: "card-top"),
    column("size", "Size", filter: true, cell_class: "card-top"),
    column("lot.code", "Dye lot", filter: true, also_shows: ["lot.look.shade"]),
    column("adds", "Sets it adds", searchable: false),
    column("leads_to", "Sets it leads to", searchable: false),
    data_table.actions_column("Claim", width: 96),
  ]
  live table = data_table.table(offers.map(offer => Line(offer)), line => "{line.number}", @columns)

  <DataTable table={@table} label="Waiting bundles">
    view cell(line, field) {
      match field {
        "number" => <b><span class="narrow-only">"Bundle "</span> "{line.number}"</b>
        "lot.code" => <LotName lot={line.lot}/>
        "actions" => <ClaimButton number={line.number} aria-label="Claim bundle {line.number}">
          "Claim"
        </ClaimButton>
        else => "{@table.cell_text(line, field)}"
      }
    }
  </DataTable>
  <p class="muted">
    "A bundle leads to the sets that it would add if the other parts' waiting bundles were sewn too."
  </p>
}
