// Reads the filter and the order that a table's page asks for.
import extra/data_table { Query, Sort }

// Reading either takes time that grows with the square of its length. Ticking every box of a table
// takes a fifth of this.
const max_bytes = 1_000

// The values that are ticked in one column's filter.
pub fn ticked(query: Query, field: Str) -> List<Text> {
  Query { filter: query.filter.first_bytes(max_bytes) }.filter_values(field)
}

pub fn order(query: Query, default_sort: Str) -> Sort {
  Query { sort: query.sort.first_bytes(max_bytes) }.order(default_sort)
}
