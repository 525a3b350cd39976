// Where the user is in the schema. This module knows nothing about the screen.
import ./schema { Schema, TableId }

pub type App { pub readonly listed: List<TableId>, pub readonly table_row: Size = 0 }

pub fn App.new(schema: Schema) -> App {
  var listed = List<TableId>()
  for id: TableId, _ in schema.tables { listed.push(id) }
  App { listed: listed.sorted_by(id => schema.tables[id].name.lower_ascii()) }
}

pub fn App.select_table(edit self, row: Size) { @table_row = row }
