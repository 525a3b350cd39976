// Finds the tables and columns that the command line says to avoid.
import text_search { equals_no_case }
import ./avoid { Avoidance }
import ./names
import ./schema { KeyId, Schema, Table, TableId }

pub data BadName { message: Text }

// Returns the tables and then the columns, each once, in the order given.
pub fn find_all(schema: Schema, tables: [Text], columns: [Text]) -> List<Avoidance> {
  var avoided = List<Avoidance>()
  for name in tables { avoided.push_unique(:table(find_table(schema, name))) }
  for name in columns { avoided.push_unique(:column(find_column(schema, name))) }
  avoided
}

fn find_table(schema: Schema, name: Str) -> TableId {
  var matches = tables_where(schema, table => is_named(table, name))
  if matches.is_empty() {
    matches = tables_where(schema, table => is_in_default_schema(table, name))
  }

  if matches is [only] { return only }
  if matches.filter(id => schema.tables[id].name == name) is [exact] { return exact }
  problem = if matches.is_empty() { "no table has that name" } else { "it could be several tables" }
  fail BadName { message: "can't avoid {name}: {problem}" }
}

fn tables_where(schema: Schema, is_match: fn(Table) -> Bool) -> List<TableId> {
  var found = List<TableId>()
  for id: TableId, table in schema.tables {
    if is_match(table) { found.push(id) }
  }

  found
}

// `d.s.t` is also `s.t` and `t`. The screen shows either the first of those or the last.
fn is_named(table: Table, name: Str) -> Bool {
  for start in 0..table.path.size {
    if equals_no_case(table.path[start..].join("."), name) { return true }
  }

  false
}

// As in the file, `public.t` can mean a table that's defined with no schema.
fn is_in_default_schema(table: Table, name: Str) -> Bool {
  [own] = table.path else return false
  names.default_schemas.any(default => equals_no_case("{default}.{own}", name))
}

// Returns the first key's spelling, so that a name that's given in two cases comes out the same.
fn find_column(schema: Schema, name: Str) -> Text {
  for key: KeyId, _ in schema.keys {
    if avoid.only_column(schema, key) is some(own) and equals_no_case(own, name) { return own }
  }

  fail BadName { message: "can't avoid {name}: no foreign key of one column has that name" }
}
