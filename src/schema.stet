// A database's tables and foreign keys. This module knows nothing about SQL's syntax or the screen.

pub type TableId = index of Schema.tables

// A position in a table's list of columns.
pub type ColumnId = Size

// Here and in a Table, `name` is for the screen, and `sql` is how a query has to spell it.
pub data Column { name: Text, sql: Text, declared_type: Text }

// No two rows agree on all of these columns.
pub data Unique { columns: List<ColumnId>, is_primary: Bool }

pub data Table { name: Text, sql: Text, columns: List<Column>, uniques: List<Unique> }

// A column of a foreign key, and the column that it points to.
pub data ColumnPair { child: ColumnId, parent: ColumnId }

// `child` is the table that declares the key, and `parent` is the one that it points to.
pub data ForeignKey { child: TableId, parent: TableId, pairs: List<ColumnPair> }
  where not pairs.is_empty()

pub data Schema { tables: List<Table>, keys: List<ForeignKey> }

pub fn Table.column_names(self, columns: [ColumnId]) -> Text {
  columns.map(column => @columns[column].name).join(", ")
}
