// The sets that a supervisor could release, and every release so far.
import locale
import extra/data_table { Query, column }
import ../../src/board
import ../../src/releases { Slip }
import ./layout { Shell }
import ./lot_name { LotName }
import ./ready_sets { ReadySets }
import ./server_table { ServerTable }

view ReleasesScreen(
  edit search: Text = "",
  edit page: Int = 1,
  edit page_size: Int = 25,
) at "/releases" in Shell {
  live floor = await Server.board.overview()
  live found =
    await Server.releases.history(Query { search: @search, page: @page, page_size: @page_size })
  live columns = [
    column("release", "Release", sortable: false),
    column("sets", "Sets", sortable: false, numeric: true),
    column("size", "Size", sortable: false),
    column("lot", "Dye lot", sortable: false),
    column("order", "For", sortable: false),
    column("by", "Released by", sortable: false),
    column("at", "When", sortable: false),
  ]

  <title>"Releases"</title>
  <h1>"Releases"</h1>
  <section><h2>"Ready for assembly"</h2> <ReadySets stock={@floor.lots}/></section>
  <section>
    <ServerTable
      found={@found}
      number_of={it => it.number}
      columns={@columns}
      search={edit @search}
      page={edit @page}
      page_size={edit @page_size}
    >
      view parts(table) {
        <header><h2>"Released"</h2> <div><data_table.Search table={table}/></div></header>
        <data_table.Table table={table} label="Releases" empty="Nothing has been released yet.">
          view cell(slip, field) { <SlipCell slip={slip} field={field}/> }
        </data_table.Table>
        <data_table.Footer table={table}/>
      }
    </ServerTable>
  </section>
}

view SlipCell(slip: Slip, field: Str) {
  match field {
    "release" => {
      <a class="row-link" href="/releases/{slip.number}">"Release {slip.number}"</a>
      if slip.taken_back is not none { " " <span class="badge warning">"Taken back"</span> }
    }
    "sets" => "{slip.sets.with_commas()}"
    "size" => "{slip.size}"
    "lot" => <LotName lot={slip.lot}/>
    "order" => if slip.order is some(order) { "Order {order.number}" } else { "Stock" }
    "by" => "{slip.made.name}"
    else => "{locale.date_time(slip.made.at)}"
  }
}
