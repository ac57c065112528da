// The supervisors' list of every bundle, where they correct mistakes.
import icons { Icon }
import extra/data_table { FilterOption, Query, column }
import widgets/relative_time { RelativeTime }
import ../../share/stages { Stage }
import ../../src/bundles
import ../../src/tickets { Ticket }
import ./bundle_actions { CorrectionButton }
import ./layout { Shell }
import ./lot_name { LotName }
import ./server_table { ServerTable }

view BundlesScreen(
  edit search: Text = "",
  edit filter: Text = "",
  edit page: Int = 1,
  edit page_size: Int = 25,
) at "/bundles" in Shell {
  live found = await Server.bundles.list(Query {
    search: @search,
    filter: @filter,
    page: @page,
    page_size: @page_size,
  })

  live stage_options =
    Stage.all.map(stage => FilterOption { value: stage.name, label: stage.title })
  live columns = [
    column("number", "Bundle", sortable: false),
    column("pieces", "Pieces", sortable: false, cell_class: "card-top"),
    column("size", "Size", sortable: false, cell_class: "card-top"),
    column("lot", "Dye lot", sortable: false),
    column("stage", "Stage", sortable: false, options: @stage_options),
    column("sewer", "Sewer", sortable: false),
    column("good", "Good", sortable: false, numeric: true),
    column("released", "Released", sortable: false, numeric: true),
    data_table.actions_column("Correct", width: 112),
  ]

  <title>"Bundles"</title>
  <header>
    <h1>"Bundles"</h1>
    <a class="button primary" href="/bundles/new"><Icon name={icons.plus}/>"Enter bundles"</a>
  </header>
  <ServerTable
    found={@found}
    number_of={it => it.number}
    columns={@columns}
    search={edit @search}
    page={edit @page}
    page_size={edit @page_size}
    filter={edit @filter}
  >
    view parts(table) {
      <data_table.DataTable table={table} label="Bundles" empty="No bundles have been entered yet.">
        view cell(ticket, field) { <BundleCell ticket={ticket} field={field}/> }
      </data_table.DataTable>
    }
  </ServerTable>
}

view BundleCell(ticket: Ticket, field: Str) {
  match field {
    "number" => <a href="/bundles/{ticket.number}">
      <b><span class="narrow-only">"Bundle "</span> "{ticket.number}"</b>
    </a>
    "pieces" => "{ticket.part.counted(ticket.cut)}"
    "size" => <a href="/sets/{ticket.lot.code}/{ticket.size}">{ticket.size}</a>
    "lot" => <LotName lot={ticket.lot}/>
    "stage" => {
      <span
        class="badge"
        class.primary={ticket.stage == :sewing}
        class.success={ticket.stage == :finished}
      >
        {ticket.stage.title}
      </span>
      " "
      <small class="muted"><RelativeTime at={ticket.since} is_past={true}/></small>
    }
    "sewer" => "{ticket.sewer else ""}"
    "good" => if ticket.stage == :finished { "{ticket.good}" }
    "released" => if ticket.stage == :finished { "{ticket.released}" }
    else => <CorrectionButton ticket={ticket}/>
  }
}
