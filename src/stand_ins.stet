// Some exports define a table in place of each view, so that the views can come in any order. They
// drop it just before they define the view. This finds those stand-ins.
import ./directory { Directory }
import ./names { TableName }
import ./statements { Statement }

// A table that ends up `replaced` is a stand-in, and one that's `real` can't become one.
type Stage = undefined | defined | dropped | replaced | real

// `statements` has the positions of those that define the table, add to it and drop it.
type History { stage: Stage = :undefined, statements: List<Size> = [] }

spec fn has_no_constraint(statement: Statement) -> Bool {
  statement.members.keys.size == 0 and statement.members.uniques.size == 0
}

spec fn History.is_sound(self, script: [Statement]) -> Bool {
  @stage == :real or every at in @statements { at < script.size and has_no_constraint(script[at]) }
}

// Returns the positions of the statements that are about stand-ins.
pub fn find(script: [Statement]) -> Set<Size> {
  claim every at, statement in script {
    if result.has(at) { has_no_constraint(statement) }
  }

  if not script.any(statement => statement.is_view()) { return Set() }
  var tables = Directory.new()
  for statement in script {
    is_table = statement.action is :create | :create_unlisted
    if is_table and tables.fitting(statement.table, :exact).is_empty() {
      tables.add(statement.table)
    }
  }

  var histories = tables.names.map(_ => History {})
  for at, statement in script {
    invariant every history in histories { history.is_sound(script) }

    meant = tables.best(statement.table)
    for found in meant {
      histories[found].follow(at, statement, tables.names[found], is_only: meant.size == 1)
      for key in statement.members.keys {
        parents =
          tables.best(key.parent) + tables.best(key.parent.in_schema_of(tables.names[found]))
        for parent in parents { histories[parent].stage = :real }
      }
    }
  }

  Set.of(histories.filter(each => each.stage == :replaced).flat_map(each => each.statements))
}

// The statement's name could mean this table, and `is_only` says that it could mean no other.
fn History.follow(edit self, at: Size, statement: Statement, table: TableName, is_only: Bool) {
  stage = @stage
  match statement.action {
    :create | :create_unlisted => {
      is_harmless = stage == :undefined or (stage == :defined and statement.only_if_new)
      @stage = if is_harmless { :defined } else { :real }
    }
    :add if stage != :replaced => {}
    :drop if stage != :undefined => {
      is_sure = is_only and statement.table.schema() == table.schema()
      @stage = if is_sure and stage is :defined | :dropped { :dropped } else { :real }
    }
    :change if stage != :undefined => @stage = :real
    else => {
      if stage == :dropped and is_view_for(statement, table) { @stage = :replaced }
      return
    }
  }

  @statements.push(at)
  if not (statement.members.keys.is_empty() and statement.members.uniques.is_empty()) {
    @stage = :real
  }
}

// MySQL Workbench gives the table its database, and the view a USE.
fn is_view_for(statement: Statement, table: TableName) -> Bool {
  is_in_use = statement.table.qualifiers.is_empty() and statement.database == table.schema()
  statement.is_view() and (statement.table.schema() == table.schema() or is_in_use)
}
