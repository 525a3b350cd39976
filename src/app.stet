// Where the user is in the schema. This module knows nothing about the screen.
import ./schema { Schema, Step, TableId }

pub type App {
  pub readonly listed: List<TableId>,
  pub readonly table_row: Size = 0,
  // The selected one of the current table's steps.
  pub readonly step_row: Size = 0,
  // The keys that were followed to reach the current table.
  pub readonly walk: List<Step> = [],
}

pub fn App.new(schema: Schema) -> App {
  var listed = List<TableId>()
  for id: TableId, _ in schema.tables { listed.push(id) }
  App { listed: listed.sorted_by(id => schema.tables[id].name.lower_ascii()) }
}

pub fn App.current(self) -> TableId? { @listed.get(@table_row) }

pub fn App.select_table(edit self, row: Size) {
  if row == @table_row { return }
  @table_row = row
  @step_row = 0
  @walk.clear()
}

pub fn App.select_step(edit self, row: Size) { @step_row = row }

pub fn App.follow_key(edit self, schema: Schema) {
  table = @current() else return
  step = schema.steps_from(table).get(@step_row) else return
  @walk.push(step)
  @show(schema.target(step))
  @step_row = 0
}

// Undoes the last `follow_key`, and returns whether there was one.
pub fn App.go_back(edit self, schema: Schema) -> Bool {
  step = @walk.pop() else return false
  table = schema.source(step)
  @show(table)
  @step_row = schema.steps_from(table).find(step) else panic("a step is listed at its source")
  true
}

fn App.show(edit self, table: TableId) {
  @table_row = @listed.find(table) else panic("every table is listed")
}
