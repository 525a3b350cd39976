// Builds a Schema from the statements of a SQL file.
import ./schema { Schema, Table }
import ./statements

pub fn from_sql(text: Str) -> Schema {
  tables =
    statements.parse(text).map(each => Table { name: each.table.text(), sql: each.table.sql() })
  Schema { tables }
}
