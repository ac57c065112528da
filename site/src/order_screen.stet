// One order, with how far along each of its sizes is, and what went into it.
import calls
import locale
import extra/data_table { Query, column }
import widgets/dialog
import ../../src/account
import ../../src/orders { Sheet }
import ../../src/releases
import ./due_date { DueDate }
import ./layout { Shell }
import ./order_forms { ChangeOrderForm }
import ./order_progress { StatusBadge, figure, progress_columns }
import ./order_releases { OrderReleases }

view OrderScreen(number: Int) at "/orders/{number}" in Shell {
  live sheet = await Server.orders.sheet(number)
  live sizes = await Server.orders.progress(number)
  live made = await Server.releases.for_order(number)
  live is_supervisor = await Server.account.is_supervisor()
  var is_changing = false
  live is_open = @sheet.status == :open
  live columns = [column("size", "Size", sortable: false)] + progress_columns(@is_open)

  // One page has room for all that an order can have.
  live table = data_table.table(@sizes, it => it.size, @columns, Query { page_size: 50 })

  <title>"Order {number}"</title>
  <header>
    <hgroup>
      <h1>"Order {number} " <StatusBadge status={@sheet.status}/></h1>
      <p>
        <span class="customer">{@sheet.customer}</span>
        " · {@sheet.shade} · due "
        if @is_open { <DueDate due={@sheet.terms.due}/> } else { "{locale.date(@sheet.terms.due)}" }
      </p>
    </hgroup>
    if @is_supervisor and @sheet.status != :cancelled {
      <div class="row">
        <CancelButton sheet={@sheet}/>
        <button disabled={@is_changing} on.click={@is_changing = true}>"Change"</button>
      </div>
    }
  </header>

  // This outlasts the button, so someone whose order has just been cancelled is told so.
  if @is_changing {
    <ChangeOrderForm sheet={@sheet} on.close={@is_changing = false}/>
  }
  <data_table.Table table={@table} label="Sets by size">
    view cell(line, field) {
      if field == "size" { <b>{line.size}</b> } else { "{figure(line.progress, field)}" }
    }
  </data_table.Table>
  if @is_open {
    <p class="muted">
      "Sets of this shade go to the orders that are due first, and none are reserved. Waiting sets are those that the waiting bundles would complete."
    </p>
  }
  <OrderReleases made={@made} is_supervisor={@is_supervisor}/>
}

view CancelButton(sheet: Sheet) {
  live decision = calls.deciding_on(sheet)

  <button
    class="ghost"
    on.click={
      question = "Cancel order {sheet.number}, for {sheet.customer}?"
      detail = "This can't be undone. Any sets that have been released for it stay released."
      if await dialog.confirm(
        question,
        detail: detail,
        accept: "Cancel the order",
        decline: "Keep it",
        is_destructive: true,
      ) {
        await Server.orders.cancel(@decision.seen)
      }
    }
  >
    "Cancel order"
  </button>
}
