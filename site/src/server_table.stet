// A data table whose rows the server searches and pages.
import fields
import extra/data_table { Column, Query, ServerPage }

// `found` is the server's last answer. Pass the screen's own `edit` parameters, so that its address
// follows the table. With a `heading`, just the search is beside that, in place of the toolbar.
pub view ServerTable<T: fields.Fields + Owned + Copy>(
  found: ServerPage<T>,
  number_of: fn(T) -> Int,
  columns: [Column],
  edit search: Text,
  edit page: Int,
  edit page_size: Int,
  edit filter: Text = "",
  heading: Str? = none,
  label: Str,
  empty: Str,
  cell: view(T, Text),
) {
  live query = Query { search: @search, filter: @filter, page: @page, page_size: @page_size }
  live table = data_table.table(
    found.rows,
    row => "{number_of(row)}",
    columns,
    @query,
    server_total: found.total,
    is_loading: found.query != @query,
    on.query: (@search, @filter, @page, @page_size) =
      (value.search, value.filter, value.page, value.page_size),
  )

  if heading is some(text) {
    <header><h2>{text}</h2> <div><data_table.Search table={@table}/></div></header>
    <data_table.Table table={@table} label={label} empty={empty} cell={cell}/>
    <data_table.Footer table={@table}/>
  } else {
    <data_table.DataTable table={@table} label={label} empty={empty} cell={cell}/>
  }
}
