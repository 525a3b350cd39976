// A temporary table hides a real one of its name, so what's added by that name may go to either.
import ./names { Name, TableName }
import ./problem { Problem }
import ./statements { Statement }

// The tables so far, by their names in lower case and without their schemas.
pub type TableNames { real: Set<Text>, temporary: Set<Text> }

pub fn TableNames.new() -> TableNames { TableNames { real: Set(), temporary: Set() } }

fn TableNames.is_temporary(self, name: Name) -> Bool { @temporary.has(name.text.lower_ascii()) }

// Only a name with no schema finds a temporary table.
pub fn TableNames.finds_temporary(self, reference: TableName) -> Bool {
  reference.qualifiers.is_empty() and @is_temporary(reference.name)
}

// Fails if the statement leaves a temporary table and a real one with the same name.
pub fn TableNames.follow(edit self, statement: Statement) {
  match statement.action {
    :create_table(created) => @add(statement.line, created.table.name, is_temporary: false)
    :create_unlisted(table, _) => @add(statement.line, table.name, is_temporary: false)
    :create_temporary(table) => @add(statement.line, table.name, is_temporary: true)
    :rename_table_or_index(target, new_name) if @is_temporary(target.name.name) => {
      @add(statement.line, new_name, is_temporary: true)
    }
    else => {}
  }
}

fn TableNames.add(edit self, line: Int, name: Name, is_temporary: Bool) {
  key = name.text.lower_ascii()
  _ = if is_temporary { @temporary.add(key) } else { @real.add(key) }
  if @temporary.has(key) and @real.has(key) {
    message = "a temporary table and a real one are both named {name.text}. "
      + "Open a dump of the schema as it is now"
    fail Problem { line, message }
  }
}
