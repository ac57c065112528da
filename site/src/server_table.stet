// A data table whose rows the server searches and pages.
import fields
import extra/data_table { Column, Query, ServerPage }

// `found` is the server's last answer. Pass the screen's own `edit` parameters, so that its address
// follows the table. `parts` draws it, with whichever of the data table's views the screen wants.
pub view ServerTable<T: fields.Fields + Owned + Copy>(
  found: ServerPage<T>,
  number_of: fn(T) -> Int,
  columns: [Column],
  edit search: Text,
  edit page: Int,
  edit page_size: Int,
  edit filter: Text = "",
  parts: view(data_table.table<T>),
) {
  live query = Query { search: @search, filter: @filter, page: @page, page_size: @page_size }
  live table = data_table.table(
    found.rows,
    row => "{number_of(row)}",
    columns,
    @query,
    server_total: found.total,
    is_loading: found.query != @query,
    on.query: (@search, @filter, @page, @page_size) =
      (value.search, value.filter, value.page, value.page_size),
  )

  parts(@table)
}
