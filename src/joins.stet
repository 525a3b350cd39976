// Turns a route into SQL's join clauses.
import ./join_text
import ./routes { Route }
import ./schema { Column, ColumnId, Schema, Step, Table, TableId }

pub const flag = "  -- can multiply rows"

// A column of the table that's being joined, which has to equal one of the table before it.
data Comparison { joined: ColumnId, earlier: ColumnId }

data Join {
  earlier: TableId,
  table: TableId,
  on: List<Comparison>,
  is_flagged: Bool,
  // The comparisons are written as a USING, and not as an ON.
  is_using: Bool = false,
}

// The join goes from the step's start to its end, compares the columns of the step's key and no
// others, and is flagged just if the step multiplies.
spec fn takes(schema: Schema, join: Join, step: Step) -> Bool {
  if not schema.has_key_for(step) { return false }
  pairs = schema.keys[step.key].pairs
  on = if step.direction == :to_parent {
    pairs.map(pair => Comparison { earlier: pair.child, joined: pair.parent })
  } else {
    pairs.map(pair => Comparison { earlier: pair.parent, joined: pair.child })
  }

  join.earlier == schema.start_of(step)
    and join.table == schema.end_of(step)
    and join.on == on
    and join.is_flagged == schema.multiplies(step)
}

spec fn takes_all(schema: Schema, joins: [Join], steps: [Step]) -> Bool {
  joins.size == steps.size and every at, join in joins { takes(schema, join, steps[at]) }
}

// The join fixes every column of one of the table's unique constraints.
spec fn fixes_a_unique(join: Join, table: Table) -> Bool {
  any unique in table.uniques {
    every column in unique.columns {
      any comparison in join.on { comparison.joined == column }
    }
  }
}

// In these two, a row is a list with a value for each column.
spec fn is_match(join: Join, earlier_row: [Int], row: [Int]) -> Bool {
  every comparison in join.on {
    row.get(comparison.joined) == earlier_row.get(comparison.earlier)
  }
}

spec fn can_hold_both(table: Table, first: [Int], second: [Int]) -> Bool {
  every unique in table.uniques {
    any column in unique.columns { first.get(column) != second.get(column) }
  }
}

// Joins that fix a unique constraint are the only ones without a flag. With one of those, no row
// can match two rows of the table that's joined.
pub proof fn unflagged_never_multiplies(
  join: Join,
  table: Table,
  row: [Int],
  first: [Int],
  second: [Int],
) {
  claim if fixes_a_unique(join, table)
      and is_match(join, row, first)
      and is_match(join, row, second) {
    not can_hold_both(table, first, second)
  }
}

fn join_for(schema: Schema, step: Step) -> Join {
  claim takes(schema, result, step)
  claim result.is_flagged == not fixes_a_unique(result, schema.tables[result.table])

  joined = schema.target_columns(step)
  earlier = schema.source_columns(step)
  Join {
    earlier: schema.source(step),
    table: schema.target(step),
    on: List.filled_by(joined.size, at => Comparison { joined: joined[at], earlier: earlier[at] }),
    is_flagged: schema.can_multiply(step),
  }
}

// Returns whether a USING would mean just what the join's ON does, after the joins before it.
fn fits_using(schema: Schema, before: [Join], join: Join) -> Bool {
  claim every steps: List<Step> {
    every step: Step {
      if takes_all(schema, before, steps) and takes(schema, join, step) {
        result == join_text.allows_using(schema, steps, forms(before), step)
      }
    }
  }

  join.on.all(pair => {
    column = schema.tables[join.earlier].columns[pair.earlier]
    column.sql == schema.tables[join.table].columns[pair.joined].sql
      and not before.any(other => leaves_namesake(schema, other, column))
  })
}

// SQL looks for a USING's name in all the tables so far. If it finds two columns, it refuses the
// query, or as in SQLite takes the first. Two that an earlier USING has merged count as one.
fn leaves_namesake(schema: Schema, join: Join, column: Column) -> Bool {
  claim every step: Step {
    if takes(schema, join, step) {
      result
        == (join_text.may_have(schema, schema.start_of(step), column.name)
          and not (join.is_using and join_text.starts_from_name(schema, step, column.sql)))
    }
  }

  earlier = schema.tables[join.earlier]
  is_merged = join.is_using and join.on.any(pair => earlier.columns[pair.earlier].sql == column.sql)
  not is_merged and earlier.may_have_column(column.name)
}

// Returns `ol` for `shop.order_lines`. It's in lower case, since SQL ignores an alias's case.
fn initials(table_name: Str) -> Text {
  (whole, unqualified) = table_name.cut_last('.')
  var letters = "", is_in_word = false
  for byte in (unqualified else whole).bytes {
    if byte.is_letter() and not is_in_word and letters.size < 2 {
      letters.push_char(Char(byte.lower_ascii()))
    }

    is_in_word = byte.is_letter() or byte > 127
  }

  if letters.is_empty() { "t" } else { letters }
}

// Returns an alias for each name. One or two letters and a number are never a reserved word, as
// `or` is.
fn aliases_for(table_names: [Text]) -> List<Text> {
  claim result.size == table_names.size
  claim every at in 0..result.size {
    every other in 0..at { result[at] != result[other] }
  }

  var aliases = Set<Text>()
  for at, name in table_names {
    invariant aliases.size == at

    aliases.add(unused_alias(initials(name), aliases))
  }

  aliases.into_list()
}

fn unused_alias(letters: Str, taken: Set<Text>) -> Text {
  claim not taken.has(result)

  var number = 1
  loop {
    alias = "{letters}{number}"
    if not taken.has(alias) { return alias }
    number += 1
  }
}

spec fn forms(joins: [Join]) -> [Bool] { joins.map(join => join.is_using) }

// The first alias is for the table that the query starts from, and each of the others for a join.
data Query { joins: List<Join>, aliases: List<Text> }

fn query_for(schema: Schema, route: Route, prefers_using: Bool) -> Query {
  require schema.is_connected(route)
  claim takes_all(schema, result.joins, route) and result.aliases.size == route.size + 1
  claim every at in 1..route.size { result.joins[at].earlier == result.joins[at - 1].table }
  claim every join in result.joins {
    join.is_flagged == not fixes_a_unique(join, schema.tables[join.table])
  }

  claim join_text.places_using(forms(result.joins), schema, route, prefers_using)
  claim every at, alias in result.aliases { not result.aliases[..at].has(alias) }

  // The list of routes flags just those that have a flagged join.
  claim if schema.any_can_multiply(route) returns is_flagged {
    is_flagged == result.joins.any(join => join.is_flagged)
  }

  var joins = List<Join>()
  for at, step in route {
    invariant takes_all(schema, joins, route[..at])
    invariant join_text.places_using(forms(joins), schema, route[..at], prefers_using)

    var join = join_for(schema, step)
    join.is_using = prefers_using and fits_using(schema, joins, join)
    joins.push(join)
  }

  tables = [joins[0].earlier] + joins.map(join => join.table)
  Query { joins, aliases: aliases_for(tables.map(table => schema.tables[table].name)) }
}

// Returns the clauses with no line break at the end. The last line never has a comment, so the
// query can go on from there.
pub fn to_sql(schema: Schema, route: Route, prefers_using: Bool) -> Text {
  claim join_text.spells(result, schema, route, prefers_using)
  claim schema.has_no_gap(route)

  Query { joins, aliases } = query_for(schema, route, prefers_using)
  var sql = "FROM {schema.tables[joins[0].earlier].sql} {aliases[0]}"
  for at, join in joins {
    invariant sql.bytes == join_text.query(schema, route, aliases, forms(joins), at)

    sql.add(join_clause(schema, join, aliases[at], aliases[at + 1]))
  }

  sql
}

// The comment has only aliases, since a line break in a quoted name would end it.
fn join_clause(schema: Schema, join: Join, earlier_alias: Str, alias: Str) -> Text {
  claim every step: Step {
    if takes(schema, join, step) {
      result.bytes == join_text.clause(schema, step, join.is_using, earlier_alias, alias)
    }
  }

  table = schema.tables[join.table]
  earlier = schema.tables[join.earlier]
  comment = if join.is_flagged { "{flag}: many {alias} per {earlier_alias}" } else { "" }
  heading = "\nJOIN {table.sql} {alias}{comment}"
  if join.is_using {
    names = join.on.map(pair => table.columns[pair.joined].sql)
    return heading + "\n  USING (" + names.join(", ") + ")"
  }

  comparisons = join.on.map(pair => {
    "{alias}.{table.columns[pair.joined].sql} = {earlier_alias}.{earlier.columns[pair.earlier].sql}"
  })

  heading + "\n  ON " + comparisons.join("\n  AND ")
}
