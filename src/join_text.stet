// What the printed joins have to say, worked out from the schema's keys alone.
//
// Only claims use this. It shares no code with joins.stet, so that one slip can't change both.
import ./schema { ColumnId, ColumnPair, Schema, Step, TableId }

// `text` is the route's joins, with an alias of its own for each appearance of a table.
pub spec fn spells(text: Str, schema: Schema, route: [Step]) -> Bool {
  any aliases: List<Text> {
    aliases.size == route.size + 1
      and (every at, alias in aliases { not aliases[..at].has(alias) })
      and text.bytes == query(schema, route, aliases, route.size)
  }
}

// The FROM clause and the first `count` joins. Each is joined to the alias just before its own.
pub spec fn query(schema: Schema, route: [Step], aliases: [Text], count: Int) -> [u8] {
  if route.size == 0 or count > route.size or route.size >= aliases.size { return [] }
  if count <= 0 {
    return "FROM ".bytes + aliased(schema, schema.start_of(route[0]), aliases[0])
  }

  query(schema, route, aliases, count - 1)
    + clause(schema, route[count - 1], aliases[count - 1], aliases[count])
}

// A JOIN, with a comparison for each of the key's pairs of columns.
pub spec fn clause(schema: Schema, step: Step, earlier: Str, alias: Str) -> [u8] {
  if not schema.has_key_for(step) { return [] }
  pairs = schema.keys[step.key].pairs
  comparisons = pairs.map(pair => comparison(schema, step, pair, earlier, alias))
  flag = "  -- can multiply rows: many ".bytes + alias.bytes + " per ".bytes + earlier.bytes
  "\nJOIN ".bytes
    + aliased(schema, schema.end_of(step), alias)
    + (if schema.multiplies(step) { flag } else { [] })
    + "\n  ON ".bytes
    + comparisons.join("\n  AND ".bytes)
}

spec fn comparison(schema: Schema, step: Step, pair: ColumnPair, earlier: Str, alias: Str) -> [u8] {
  is_up = step.direction == :to_parent
  qualified(schema, schema.end_of(step), alias, if is_up { pair.parent } else { pair.child })
    + " = ".bytes
    + qualified(
      schema,
      schema.start_of(step),
      earlier,
      if is_up { pair.child } else { pair.parent },
    )
}

// As in `orders o1`.
spec fn aliased(schema: Schema, table: TableId, alias: Str) -> [u8] {
  if Int(table) >= schema.tables.size { return [] }
  schema.tables[table].sql.bytes + " ".bytes + alias.bytes
}

// As in `o1.customer_id`.
spec fn qualified(schema: Schema, table: TableId, alias: Str, column: ColumnId) -> [u8] {
  if Int(table) >= schema.tables.size or column >= schema.tables[table].columns.size { return [] }
  alias.bytes + ".".bytes + schema.tables[table].columns[column].sql.bytes
}
