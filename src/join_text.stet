// What the printed joins have to say, worked out from the schema's keys alone.
//
// Only claims use this. It shares no code with joins.stet, so that one slip can't change both.
import text_search
import ./schema { Column, ColumnId, ColumnPair, Schema, Step, TableId }

// `text` is the route's joins, with an alias of its own for each appearance of a table.
pub spec fn spells(text: Str, schema: Schema, route: [Step], prefers_using: Bool) -> Bool {
  any aliases: List<Text> {
    aliases.size == route.size + 1
      and (every at, alias in aliases { not aliases[..at].has(alias) })
      and any is_using: List<Bool> {
        places_using(is_using, schema, route, prefers_using)
          and text.bytes == query(schema, route, aliases, is_using, route.size)
      }
  }
}

// A step has a USING exactly when that's preferred and allowed.
pub spec fn places_using(
  is_using: [Bool],
  schema: Schema,
  route: [Step],
  prefers_using: Bool,
) -> Bool {
  is_using.size == route.size and every at, step in route {
    is_using[at] == (prefers_using and allows_using(schema, route[..at], is_using[..at], step))
  }
}

// The key's names agree. And if a step before it starts from a table that may have one of them,
// that step has a USING with that name too.
pub spec fn allows_using(schema: Schema, before: [Step], is_using: [Bool], step: Step) -> Bool {
  if not schema.has_key_for(step) or is_using.size != before.size { return false }
  every pair in schema.keys[step.key].pairs {
    earlier_column(schema, step, pair) is some(column)
      and joined_column(schema, step, pair) is some(joined)
      and column.sql == joined.sql
      and every at, other in before {
        if may_have(schema, schema.start_of(other), column.name) {
          is_using[at] and starts_from_name(schema, other, column.sql)
        }
      }
  }
}

// Some database may find a column of this name in the table.
pub spec fn may_have(schema: Schema, id: TableId, name: Str) -> Bool {
  table = schema.tables.get(Int(id)) else return false
  table.has_unlisted_columns
    or any column in table.columns { text_search.equals_no_case(column.name, name) }
}

// In the table that the step starts from, one of its key's columns is spelled so.
pub spec fn starts_from_name(schema: Schema, step: Step, sql: Str) -> Bool {
  schema.has_key_for(step) and any pair in schema.keys[step.key].pairs {
    earlier_column(schema, step, pair) is some(column) and column.sql == sql
  }
}

spec fn earlier_column(schema: Schema, step: Step, pair: ColumnPair) -> Column? {
  table = try schema.tables.get(Int(schema.start_of(step)))
  table.columns.get(if step.direction == :to_parent { pair.child } else { pair.parent })
}

spec fn joined_column(schema: Schema, step: Step, pair: ColumnPair) -> Column? {
  table = try schema.tables.get(Int(schema.end_of(step)))
  table.columns.get(if step.direction == :to_parent { pair.parent } else { pair.child })
}

spec fn joined_name(schema: Schema, step: Step, pair: ColumnPair) -> [u8] {
  if joined_column(schema, step, pair) is some(column) { column.sql.bytes } else { [] }
}

// The FROM clause and the first `count` joins. Each is joined to the alias just before its own.
pub spec fn query(
  schema: Schema,
  route: [Step],
  aliases: [Text],
  is_using: [Bool],
  count: Int,
) -> [u8] {
  if route.size == 0 or count > route.size or route.size >= aliases.size { return [] }
  if count > is_using.size { return [] }
  if count <= 0 {
    return "FROM ".bytes + aliased(schema, schema.start_of(route[0]), aliases[0])
  }

  query(schema, route, aliases, is_using, count - 1)
    + clause(schema, route[count - 1], is_using[count - 1], aliases[count - 1], aliases[count])
}

// A JOIN, with a name or a comparison for each of the key's pairs of columns.
pub spec fn clause(schema: Schema, step: Step, is_using: Bool, earlier: Str, alias: Str) -> [u8] {
  if not schema.has_key_for(step) { return [] }
  pairs = schema.keys[step.key].pairs
  comparisons = pairs.map(pair => comparison(schema, step, pair, earlier, alias))
  names = pairs.map(pair => joined_name(schema, step, pair))
  flag = "  -- can multiply rows: many ".bytes + alias.bytes + " per ".bytes + earlier.bytes
  heading = "\nJOIN ".bytes
    + aliased(schema, schema.end_of(step), alias)
    + (if schema.multiplies(step) { flag } else { [] })
  if is_using {
    return heading + "\n  USING (".bytes + names.join(", ".bytes) + ")".bytes
  }

  heading + "\n  ON ".bytes + comparisons.join("\n  AND ".bytes)
}

spec fn comparison(schema: Schema, step: Step, pair: ColumnPair, earlier: Str, alias: Str) -> [u8] {
  is_up = step.direction == :to_parent
  qualified(schema, schema.end_of(step), alias, if is_up { pair.parent } else { pair.child })
    + " = ".bytes
    + qualified(
      schema,
      schema.start_of(step),
      earlier,
      if is_up { pair.child } else { pair.parent },
    )
}

// As in `orders o1`.
spec fn aliased(schema: Schema, table: TableId, alias: Str) -> [u8] {
  if Int(table) >= schema.tables.size { return [] }
  schema.tables[table].sql.bytes + " ".bytes + alias.bytes
}

// As in `o1.customer_id`.
spec fn qualified(schema: Schema, table: TableId, alias: Str, column: ColumnId) -> [u8] {
  if Int(table) >= schema.tables.size or column >= schema.tables[table].columns.size { return [] }
  alias.bytes + ".".bytes + schema.tables[table].columns[column].sql.bytes
}

// A row of the result has a value for each name in each of the route's tables. This says that it
// meets the first `count` joins, as far as they have a USING.
spec fn meets_usings(
  row: [Map<Text, Int>],
  schema: Schema,
  route: [Step],
  is_using: [Bool],
  count: Int,
) -> Bool {
  if count > route.size or count > is_using.size or count >= row.size { return false }
  every at in 0..count {
    every name: Text {
      if is_using[at] and starts_from_name(schema, route[at], name) {
        row[at].get(name) == row[at + 1].get(name)
      }
    }
  }
}

// A USING never compares the wrong table's value. In whichever of the tables so far a database
// finds its name, it gets the value of the key's own column.
pub proof fn using_finds_the_keys_value(
  schema: Schema,
  route: [Step],
  is_using: [Bool],
  row: [Map<Text, Int>],
  at: Size,
  pair: ColumnPair,
  column: Column,
  found_at: Size,
) {
  require schema.has_no_gap(route) and places_using(is_using, schema, route, true)
  require found_at <= at < route.size and is_using[at] and schema.has_key_for(route[at])
  require schema.keys[route[at].key].pairs.has(pair)
  require earlier_column(schema, route[at], pair) == column
  require meets_usings(row, schema, route, is_using, at)

  // Columns that are spelled alike have the same name.
  require every table in schema.tables {
    every other in table.columns {
      if other.sql == column.sql { text_search.equals_no_case(other.name, column.name) }
    }
  }

  require may_have(schema, schema.start_of(route[found_at]), column.name)
  claim row[found_at].get(column.sql) == row[at].get(column.sql)
  decreases at - found_at

  if found_at < at {
    prove is_using[found_at] and starts_from_name(schema, route[found_at], column.sql)
    prove may_have(schema, schema.end_of(route[found_at]), column.name)
    using_finds_the_keys_value(schema, route, is_using, row, at, pair, column, found_at + 1)
  }
}
