// Builds a Schema from the statements of a SQL file.
import ./members { Members }
import ./names { Name, TableName }
import ./schema { Column, ColumnId, Schema, Table, Unique }
import ./statements
import ./tokens { Problem }

// `warnings` lists what the file declares but the schema leaves out.
pub data Loaded { schema: Schema, warnings: List<Problem> }

// A table whose names haven't been looked up yet.
type Draft { name: TableName, members: Members }

// Why a constraint can't be used.
type Unusable { reason: Text }

pub fn from_sql(text: Str) -> Loaded {
  drafts = statements.parse(text).map(each => Draft { name: each.table, members: each.members })
  var warnings = List<Problem>(), tables = List<Table>()
  for draft in drafts { tables.push(draft.to_table(edit warnings)) }
  Loaded { schema: Schema { tables }, warnings }
}

fn Draft.to_table(self, edit warnings: List<Problem>) -> Table {
  var columns = List<Column>(), taken = Set<Text>(), uniques = List<Unique>()
  for column in @members.columns {
    name = column.name
    if not taken.add(name.identity()) {
      fail Problem { line: column.line, message: "{@name.text()} already has a column {name.text}" }
    }

    columns.push(Column { name: name.text, sql: name.sql, declared_type: column.declared_type })
  }

  for unique in @members.uniques {
    found = @find_columns(unique.columns) catch e {
      message = "A unique constraint of {@name.text()} is left out: {e.reason}."
      warnings.push(Problem { line: unique.line, message })
      continue
    }

    uniques.push_unique(Unique { columns: found, is_primary: unique.is_primary })
  }

  Table { name: @name.text(), sql: @name.sql(), columns, uniques }
}

fn Draft.find_columns(self, wanted: [Name]) -> List<ColumnId> {
  wanted.map(name => @find_column(name))
}

fn Draft.find_column(self, name: Name) -> ColumnId {
  columns = @members.columns
  if columns.find_where(column => column.name.is_same(name)) is some(at) { return at }
  if columns.count(column => column.name.is_like(name)) > 1 {
    fail Unusable { reason: "{name.text} could be several columns of {@name.text()}" }
  }

  columns.find_where(column => column.name.is_like(name))
    else fail Unusable { reason: "{@name.text()} has no column {name.text}" }
}
