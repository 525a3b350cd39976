// A database's tables. This module knows nothing about SQL's syntax or the screen.

pub type TableId = index of Schema.tables

// `name` is for the screen, and `sql` is how a query has to spell it.
pub data Table { name: Text, sql: Text }

pub data Schema { tables: List<Table> }
