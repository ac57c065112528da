// The open orders by rank, and a search of the others. Everyone who is signed in sees this.
import icons { Icon }
import locale
import extra/data_table { Query, column }
import ../../src/account
import ../../src/orders { Summary }
import ./due_date { DueDate }
import ./layout { Shell }
import ./order_progress { StatusBadge, figure, progress_columns }
import ./server_table { ServerTable }

view OrdersScreen(
  edit search: Text = "",
  edit page: Int = 1,
  edit page_size: Int = 25,
) at "/orders" in Shell {
  live is_supervisor = await Server.account.is_supervisor()
  live open = await Server.orders.open()
  live found =
    await Server.orders.history(Query { search: @search, page: @page, page_size: @page_size })
  live open_table = data_table.table(@open, order => "{order.number}", order_columns(is_open: true))

  <title>"Orders"</title>
  <header>
    <hgroup>
      <h1>"Orders"</h1>
      <p>"The order that's due first is sewn first. Open one to see its sizes."</p>
    </hgroup>
    if @is_supervisor {
      <a class="button primary" href="/orders/new"><Icon name={icons.plus}/>"Enter an order"</a>
    }
  </header>
  <section class="open-orders">
    <h2>"Open"</h2>
    <data_table.Table table={@open_table} label="Open orders" empty="No orders are open.">
      view cell(order, field) { <OrderCell order={order} field={field}/> }
    </data_table.Table>
    <data_table.Footer table={@open_table}/>
  </section>
  <section class="past-orders">
    <ServerTable
      found={@found}
      number_of={it => it.number}
      columns={order_columns(is_open: false)}
      search={edit @search}
      page={edit @page}
      page_size={edit @page_size}
    >
      view parts(table) {
        <header>
          <h2>"Filled or cancelled"</h2> <div><data_table.Search table={table}/></div>
        </header>
        <data_table.Table
          table={table}
          label="Filled or cancelled orders"
          empty="No order has been filled or cancelled yet."
        >
          view cell(order, field) { <OrderCell order={order} field={field}/> }
        </data_table.Table>
        <data_table.Footer table={table}/>
      }
    </ServerTable>
  </section>
}

fn order_columns(is_open: Bool) -> List<data_table.Column> {
  about: List<data_table.Column> = [
    column("order", "Order", sortable: false, has_data: false),
    column("customer", "Customer", sortable: false),
    column("shade", "Shade", sortable: false),
    column("due", "Due", sortable: false),
  ]
  about + progress_columns(is_open)
}

view OrderCell(order: Summary, field: Str) {
  match field {
    "order" => {
      <a class="row-link" href="/orders/{order.number}">"Order {order.number}"</a>
      if order.status != :open { " " <StatusBadge status={order.status}/> }
    }
    "customer" => <span class="customer">{order.customer}</span>
    "shade" => "{order.shade}"
    "due" => if order.status == :open {
      <DueDate due={order.due}/>
    } else {
      "{locale.date(order.due)}"
    }
    else => "{figure(order.total, field)}"
  }
}
