// Helpers that say what the user gets from a file.
import ./joins
import ./load
import ./routes
import ./schema { Schema, Table, TableId }
import ./splitter

pub fn tables(sql: Str) -> List<Text> { load.from_sql(sql).schema.tables.map(table => table.sql) }

// Returns each key as in `orders(customer_id) customers(id)`.
pub fn keys(sql: Str) -> List<Text> {
  schema = load.from_sql(sql).schema
  schema.keys.map(key => {
    child = schema.tables[key.child]
    parent = schema.tables[key.parent]
    sources = child.column_names(key.pairs.map(pair => pair.child))
    targets = parent.column_names(key.pairs.map(pair => pair.parent))
    "{child.sql}({sources}) {parent.sql}({targets})"
  })
}

// Returns the tables that have a unique constraint on just this column.
pub fn unique_in(sql: Str, column: Str) -> List<Text> {
  load.from_sql(sql).schema.tables
    .filter(table => table.uniques.any(unique => table.column_names(unique.columns) == column))
    .map(table => table.sql)
}

pub fn warnings(sql: Str) -> List<Text> {
  load.from_sql(sql).warnings.map(warning => "{warning.line}: {warning.message}")
}

pub fn warned_lines(sql: Str) -> List<Int> { load.from_sql(sql).warnings.map(each => each.line) }

// Returns the joins of the best route, if there is one.
pub fn printed(sql: Str, from: Str, to: Str, prefers_using: Bool = false) -> Text? {
  schema = load.from_sql(sql).schema
  found = routes.shortest(schema, [], id_of(schema, from), id_of(schema, to), 1)
  joins.to_sql(schema, try found.routes.first(), prefers_using)
}

fn id_of(schema: Schema, name: Str) -> TableId {
  at = schema.tables.find_where(table => table.sql == name) else panic("{name} isn't listed")
  TableId.at(schema.tables, at)
}

// Returns none if the script is refused.
pub fn schema_of(sql: Str) -> Schema? {
  loaded = load.from_sql(sql) catch _ { return none }
  loaded.schema
}

pub type Verdict = no_route | flagged | safe

// For a file whose one key may be from b (a_id) to a (id), this returns what's said of the route
// from a to b, and the line of each warning.
pub fn a_to_b(lines: [Str], b: Str = "b") -> (Verdict, List<Int>) {
  sql = lines.join("\n")
  schema = load.from_sql(sql).schema
  found = routes.shortest(schema, [], id_of(schema, "a"), id_of(schema, b), 2)
  route = found.routes.first() else return (:no_route, warned_lines(sql))
  expect found.routes.size == 1

  is_flagged = schema.any_can_multiply(route)
  comment = if is_flagged { "  -- can multiply rows: many b1 per a1" } else { "" }
  expect printed(sql, "a", b) == "FROM a a1\nJOIN {b} b1{comment}\n  ON b1.a_id = a1.id"
  (if is_flagged { :flagged } else { :safe }, warned_lines(sql))
}

// Returns each statement with a space between its tokens.
pub fn split(text: Str) -> List<Text> {
  var statements = List<Text>()
  splitter.each_statement(
    text,
    (tokens, _) => statements.push(tokens.map(token => "{token.text}").join(" ")),
  )
  statements
}

pub fn table_of(members: Str) -> Table {
  load.from_sql("create table t ({members})").schema.tables[0]
}

pub fn uniques_of(members: Str) -> List<Text> {
  table = table_of(members)
  table.uniques.map(unique => table.column_names(unique.columns))
}
