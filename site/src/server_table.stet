// A table whose rows the server searches, filters, sorts and pages, by a query in the address.
//
// A screen with one still has to list the query's five parts several times. An address can't hold a
// record, so they're five parameters. An awaited call can read only those, and no live value, so
// the call and the table each need `query_of`. And a helper can't change its screen's parameters,
// so `on.query` does that.
import fields
import extra/data_table { Column, Query, ServerPage }

// The opposite of `Query.parts`.
pub fn query_of(search: Str, filter: Str, sort: Str, page: Int, page_size: Int) -> Query {
  Query { search, filter, sort, page, page_size }
}

// `found` answers an earlier query until the server has answered `query`.
pub helper server_table<T: fields.Fields + Owned + Copy>(
  found: ServerPage<T>,
  id_of: fn(T) -> Text,
  columns: [Column],
  query: Query,
  default_sort: Str,
  on.query: Query,
) {
  pub live table = data_table.table(
    found.rows,
    id_of,
    columns,
    query,
    default_sort: default_sort,
    server_total: found.total,
    is_loading: found.query != query,
    on.query: on.query(value),
  )
}
