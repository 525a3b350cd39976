// A database's tables and foreign keys. This module knows nothing about SQL's syntax or the screen.
import text_search

pub type TableId = index of Schema.tables
pub type KeyId = index of Schema.keys

// A position in a table's list of columns.
pub type ColumnId = Size

// Here and in a Table, `name` is for the screen, and `sql` is how a query has to spell it.
pub data Column { name: Text, sql: Text, declared_type: Text }

// No two rows agree on all of these columns.
pub data Unique { columns: List<ColumnId>, is_primary: Bool }

// `path` is the name as it's defined, in parts: any database and schema, and then the table's own.
pub data Table {
  name: Text,
  sql: Text,
  path: List<Text>,
  columns: List<Column>,
  uniques: List<Unique>,
  // The table also takes columns from another, and their names aren't known.
  has_unlisted_columns: Bool,
}

// A column of a foreign key, and the column that it points to.
pub data ColumnPair { child: ColumnId, parent: ColumnId }

// `child` is the table that declares the key, and `parent` is the one that it points to.
pub data ForeignKey { child: TableId, parent: TableId, pairs: List<ColumnPair> }
  where not pairs.is_empty()

pub data Schema { tables: List<Table>, keys: List<ForeignKey> }

pub fn Table.column_names(self, columns: [ColumnId]) -> Text {
  columns.map(column => @columns[column].name).join(", ")
}

// Most databases ignore a name's case, even inside quotes.
pub fn Table.may_have_column(self, name: Str) -> Bool {
  @has_unlisted_columns or @columns.any(column => text_search.equals_no_case(column.name, name))
}

pub type Direction = to_parent | to_child

// A foreign key, followed one way. It leads from its source table to its target.
pub data Step { key: KeyId, direction: Direction }

pub fn Step.reversed(self) -> Step {
  Step { key: @key, direction: if @direction == :to_parent { :to_child } else { :to_parent } }
}

// Claims describe a step with these five, so that they don't depend on the code that they check.
pub spec fn Schema.has_key_for(self, step: Step) -> Bool { Int(step.key) < @keys.size }

pub spec fn Schema.start_of(self, step: Step) -> TableId {
  if not @has_key_for(step) { return TableId(0) }
  if step.direction == :to_parent { @keys[step.key].child } else { @keys[step.key].parent }
}

pub spec fn Schema.end_of(self, step: Step) -> TableId {
  if not @has_key_for(step) { return TableId(0) }
  if step.direction == :to_parent { @keys[step.key].parent } else { @keys[step.key].child }
}

// Each unique constraint of the table that the step leads to has a column that the key leaves free.
pub spec fn Schema.multiplies(self, step: Step) -> Bool {
  if not @has_key_for(step) or Int(@end_of(step)) >= @tables.size { return true }
  every unique in @tables[@end_of(step)].uniques {
    any column in unique.columns {
      every pair in @keys[step.key].pairs {
        column != if step.direction == :to_parent { pair.parent } else { pair.child }
      }
    }
  }
}

pub spec fn Schema.has_no_gap(self, steps: [Step]) -> Bool {
  every at in 1..steps.size { @start_of(steps[at]) == @end_of(steps[at - 1]) }
}

pub fn Schema.source(self, step: Step) -> TableId {
  claim @has_key_for(step) and result == @start_of(step)

  @target(step.reversed())
}

pub fn Schema.target(self, step: Step) -> TableId {
  claim @has_key_for(step) and result == @end_of(step)

  key = @keys[step.key]
  if step.direction == :to_parent { key.parent } else { key.child }
}

pub fn Schema.source_columns(self, step: Step) -> List<ColumnId> {
  @target_columns(step.reversed())
}

pub fn Schema.target_columns(self, step: Step) -> List<ColumnId> {
  @keys[step.key].pairs.map(pair => if step.direction == :to_parent {
    pair.parent
  } else {
    pair.child
  })
}

// Returns whether one row of the source can match several of the target. That's possible in either
// direction, since MySQL lets a key point to columns that aren't unique.
pub fn Schema.can_multiply(self, step: Step) -> Bool {
  claim result == @multiplies(step)

  joined = @target_columns(step)
  not @tables[@target(step)].uniques.any(unique => unique.columns.all(column => joined.has(column)))
}

pub fn Schema.any_can_multiply(self, steps: [Step]) -> Bool {
  claim result == any step in steps { @multiplies(step) }

  steps.any(step => @can_multiply(step))
}

// Returns whether each step begins where the one before it ends.
pub fn Schema.is_connected(self, steps: [Step]) -> Bool {
  every at in 1..steps.size { @source(steps[at]) == @target(steps[at - 1]) }
}

// Returns the table's own keys, and then those that point to it. A key from the table to itself is
// among both.
pub fn Schema.steps_from(self, table: TableId) -> List<Step> {
  claim every step: Step {
    result.has(step) == (@has_key_for(step) and @start_of(step) == table)
  }

  var outgoing = List<Step>(), incoming = List<Step>()
  for id: KeyId, key in @keys {
    if key.child == table { outgoing.push(Step { key: id, direction: :to_parent }) }
    if key.parent == table { incoming.push(Step { key: id, direction: :to_child }) }
  }

  outgoing + incoming.sorted_by(step => @tables[@target(step)].name.lower_ascii())
}
