// One order, with how far along each of its sizes is.
import locale
import extra/data_table { Query, column }
import ../../src/orders
import ./due_date { DueDate }
import ./layout { Shell }
import ./order_progress { StatusBadge, figure, progress_columns }

view OrderScreen(number: Int) at "/orders/{number}" in Shell {
  live sheet = await Server.orders.sheet(number)
  live sizes = await Server.orders.progress(number)
  live is_open = @sheet.status == :open
  live columns = [column("size", "Size", sortable: false)] + progress_columns(@is_open)
  // One page has room for all that an order can have.
  live table = data_table.table(@sizes, it => it.size, @columns, Query { page_size: 50 })

  <title>"Order {number}"</title>
  <header>
    <hgroup>
      <h1>"Order {number} " <StatusBadge status={@sheet.status}/></h1>
      <p>
        "{@sheet.customer} · {@sheet.shade} · due "
        if @is_open { <DueDate due={@sheet.terms.due}/> } else { "{locale.date(@sheet.terms.due)}" }
      </p>
    </hgroup>
  </header>
  <data_table.Table table={@table} label="Sets by size">
    view cell(line, field) {
      if field == "size" { <b>{line.size}</b> } else { "{figure(line.progress, field)}" }
    }
  </data_table.Table>
  if @is_open {
    <p class="muted">
      "Sets of this shade go to the orders that are due first, and none are reserved. Waiting sets are those that the waiting bundles would complete."
    </p>
  }
}
