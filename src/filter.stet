// Finds tables by their own names or their columns' names, whatever the case and accents.
import text_search
import ./schema { Schema, Table, TableId }

// Why a table is found, from the best reason to the worst.
type Reason = whole_name | part_of_name | column

fn reason(table: Table, query: Str) -> Reason? {
  (whole, unqualified) = table.name.cut_last('.')
  if text_search.equals_no_case(unqualified else whole, query)
      or text_search.equals_no_case(table.name, query) {
    return :whole_name
  }

  if text_search.contains(table.name, query) { return :part_of_name }
  if matching_column(table, query) is none { none } else { :column }
}

fn matching_column(table: Table, query: Str) -> Str? {
  from table

  table.columns.first_where(column => text_search.contains(column.name, query))?.name
}

// Returns the tables that match, with the best matches first and otherwise by name.
pub fn matching_tables(schema: Schema, query: Str) -> List<TableId> {
  var found = List<(Int, Text, TableId)>()
  for id: TableId, table in schema.tables {
    if reason(table, query.trim()) is some(why) {
      found.push((Int(why), table.name.lower_ascii(), id))
    }
  }

  found.sorted().map(((_, _, id)) => id)
}

// Returns the column that a table was found by, unless it was found by its name.
pub fn found_by(table: Table, query: Str) -> Str? {
  from table

  if reason(table, query.trim()) == :column { matching_column(table, query.trim()) } else { none }
}

pub fn highlights(name: Str, query: Str) -> Bool {
  not query.is_blank() and text_search.contains(name, query.trim())
}
