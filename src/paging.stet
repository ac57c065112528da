// Answers a data table's query with one page of a long list.
import extra/data_table { Query, ServerPage }

// `numbers` has every row that was found, and `row` is only called for those on the page.
pub fn page_of<T: Owned, E>(
  query: Query,
  numbers: [Int],
  row: fn(Int) -> T fails E,
) -> ServerPage<T> fails E {
  page = query.page_of(numbers)
  ServerPage { rows: page.rows.map(number => row(number)), total: page.total, query: page.query }
}
