// A database's tables and foreign keys. This module knows nothing about SQL's syntax or the screen.

pub type TableId = index of Schema.tables
pub type KeyId = index of Schema.keys

// A position in a table's list of columns.
pub type ColumnId = Size

// Here and in a Table, `name` is for the screen, and `sql` is how a query has to spell it.
pub data Column { name: Text, sql: Text, declared_type: Text }

// No two rows agree on all of these columns.
pub data Unique { columns: List<ColumnId>, is_primary: Bool }

pub data Table { name: Text, sql: Text, columns: List<Column>, uniques: List<Unique> }

// A column of a foreign key, and the column that it points to.
pub data ColumnPair { child: ColumnId, parent: ColumnId }

// `child` is the table that declares the key, and `parent` is the one that it points to.
pub data ForeignKey { child: TableId, parent: TableId, pairs: List<ColumnPair> }
  where not pairs.is_empty()

pub data Schema { tables: List<Table>, keys: List<ForeignKey> }

pub fn Table.column_names(self, columns: [ColumnId]) -> Text {
  columns.map(column => @columns[column].name).join(", ")
}

pub type Direction = to_parent | to_child

// A foreign key, followed one way. It leads from its source table to its target.
pub data Step { key: KeyId, direction: Direction }

pub fn Step.reversed(self) -> Step {
  Step { key: @key, direction: if @direction == :to_parent { :to_child } else { :to_parent } }
}

pub fn Schema.source(self, step: Step) -> TableId { @target(step.reversed()) }

pub fn Schema.target(self, step: Step) -> TableId {
  key = @keys[step.key]
  if step.direction == :to_parent { key.parent } else { key.child }
}

pub fn Schema.source_columns(self, step: Step) -> List<ColumnId> {
  @target_columns(step.reversed())
}

pub fn Schema.target_columns(self, step: Step) -> List<ColumnId> {
  @keys[step.key].pairs.map(pair => if step.direction == :to_parent {
    pair.parent
  } else {
    pair.child
  })
}

// Returns whether one row of the source can match several of the target. That's possible in either
// direction, since MySQL lets a key point to columns that aren't unique.
pub fn Schema.can_multiply(self, step: Step) -> Bool {
  joined = @target_columns(step)
  not @tables[@target(step)].uniques.any(unique => unique.columns.all(column => joined.has(column)))
}

pub fn Schema.any_can_multiply(self, steps: [Step]) -> Bool {
  steps.any(step => @can_multiply(step))
}

// Returns whether each step begins where the one before it ends.
pub fn Schema.is_connected(self, steps: [Step]) -> Bool {
  every at in 1..steps.size { @source(steps[at]) == @target(steps[at - 1]) }
}

// Returns the table's own keys, and then those that point to it. A key from the table to itself is
// among both.
pub fn Schema.steps_from(self, table: TableId) -> List<Step> {
  var outgoing = List<Step>(), incoming = List<Step>()
  for id: KeyId, key in @keys {
    if key.child == table { outgoing.push(Step { key: id, direction: :to_parent }) }
    if key.parent == table { incoming.push(Step { key: id, direction: :to_child }) }
  }

  outgoing + incoming.sorted_by(step => @tables[@target(step)].name.lower_ascii())
}
