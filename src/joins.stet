// Turns a route into SQL's join clauses.
import ./routes { Route }
import ./schema { ColumnId, Schema, Step, TableId }

pub const flag = "  -- can multiply rows"

// A column of the table that's being joined, which has to equal one of the table before it.
data Comparison { joined: ColumnId, earlier: ColumnId }

data Join { earlier: TableId, table: TableId, on: List<Comparison>, is_flagged: Bool }

fn join_for(schema: Schema, step: Step) -> Join {
  joined = schema.target_columns(step)
  earlier = schema.source_columns(step)
  Join {
    earlier: schema.source(step),
    table: schema.target(step),
    on: List.filled_by(joined.size, at => Comparison { joined: joined[at], earlier: earlier[at] }),
    is_flagged: schema.can_multiply(step),
  }
}

// Returns `ol` for `shop.order_lines`. It's in lower case, since SQL ignores an alias's case.
fn initials(table_name: Str) -> Text {
  (whole, unqualified) = table_name.cut_last('.')
  var letters = "", is_in_word = false
  for byte in (unqualified else whole).bytes {
    if byte.is_letter() and not is_in_word and letters.size < 2 {
      letters.push_char(Char(byte.lower_ascii()))
    }

    is_in_word = byte.is_letter() or byte > 127
  }

  if letters.is_empty() { "t" } else { letters }
}

// Returns an alias for each name. One or two letters and a number are never a reserved word, as
// `or` is.
fn aliases_for(table_names: [Text]) -> List<Text> {
  var aliases = List<Text>()
  for name in table_names { aliases.push(unused_alias(initials(name), aliases)) }
  aliases
}

fn unused_alias(letters: Str, taken: [Text]) -> Text {
  var number = 1
  loop {
    alias = "{letters}{number}"
    if not taken.has(alias) { return alias }
    number += 1
  }
}

// Returns the clauses with no line break at the end. The last line never has a comment, so the
// query can go on from there.
pub fn to_sql(schema: Schema, route: Route) -> Text {
  require schema.is_connected(route)

  joins = route.map(step => join_for(schema, step))
  first = schema.tables[joins[0].earlier]
  aliases = aliases_for([first.name] + joins.map(join => schema.tables[join.table].name))
  var sql = "FROM {first.sql} {aliases[0]}"
  for at, join in joins {
    sql.add(join_clause(schema, join, aliases[at], aliases[at + 1]))
  }

  sql
}

// The comment has only aliases, since a line break in a quoted name would end it.
fn join_clause(schema: Schema, join: Join, earlier_alias: Str, alias: Str) -> Text {
  table = schema.tables[join.table]
  earlier = schema.tables[join.earlier]
  comment = if join.is_flagged { "{flag}: many {alias} per {earlier_alias}" } else { "" }

  comparisons = join.on.map(pair => {
    "{alias}.{table.columns[pair.joined].sql} = {earlier_alias}.{earlier.columns[pair.earlier].sql}"
  })

  "\nJOIN {table.sql} {alias}{comment}\n  ON " + comparisons.join("\n  AND ")
}
