// Some exports define a table in place of each view, so that the views can come in any order. They
// drop it just before they define the view. This finds those stand-ins.
import ./names { TableName }
import ./namespace { Namespace }
import ./statements { Action, Position, Statement, View }

// A table that ends up `replaced` is a stand-in, and one that's `real` can't become one.
type Stage = undefined | defined | dropped | replaced | real

// `statements` has the positions of those that define the table, add to it and drop it.
type History { stage: Stage = :undefined, statements: List<Position> = [] }

spec fn has_no_constraint(statement: Statement) -> Bool {
  match statement.action {
    :create_table(definition) | :add_to_table(definition) => {
      definition.members.keys.size == 0 and definition.members.uniques.size == 0
    }
    else => true
  }
}

spec fn History.is_sound(self, script: [Statement]) -> Bool {
  @stage == :real or every at in @statements { at < script.size and has_no_constraint(script[at]) }
}

// Returns the positions of the statements that are about stand-ins.
pub fn find(script: [Statement]) -> Set<Position> {
  claim every at, statement in script {
    if result.has(at) { has_no_constraint(statement) }
  }

  if not script.any(statement => statement.action is :create_view(_)) { return Set() }
  var namespace = Namespace.new()
  for statement in script {
    match statement.action {
      :create_table(created) => namespace.list(created.table)
      :create_unlisted(table, _) => namespace.list(table)
      else => {}
    }
  }

  tables = namespace.listed.names
  var histories = tables.map(_ => History {})
  for position, statement in script {
    invariant every history in histories { history.is_sound(script) }

    meant = namespace.possible_tables(subject(statement.action) else continue)
    for found in meant {
      histories[found].follow(position, statement.action, tables[found], is_only: meant.size == 1)
      :create_table(definition) | :add_to_table(definition) = statement.action else continue
      for key in definition.members.keys {
        for parent in namespace.possible_parents(tables[found], key.parent) {
          histories[parent].stage = :real
        }
      }
    }
  }

  Set.of(histories.filter(each => each.stage == :replaced).flat_map(each => each.statements))
}

// Returns the name that the action is about, if it can be a part of a table's history.
fn subject(action: Action) -> read TableName? {
  match action {
    :create_table(definition) | :add_to_table(definition) => definition.table
    :create_unlisted(table, _) | :may_create_indexes(table, _) => table
    :drop_table(table) | :change_table(table) => table
    :create_view(view) => view.name
    else => none
  }
}

// The action's name could mean this table, and `is_only` says that it could mean no other.
fn History.follow(edit self, position: Position, action: Action, table: TableName, is_only: Bool) {
  stage = @stage
  match action {
    :create_table(created) => @define(created.only_if_new)
    :create_unlisted(_, only_if_new) => @define(only_if_new)
    :add_to_table(_) | :may_create_indexes(_, _) if stage != :replaced => {}
    :drop_table(dropped) if stage != :undefined => {
      is_sure = is_only and dropped.schema() == table.schema()
      @stage = if is_sure and stage is :defined | :dropped { :dropped } else { :real }
    }
    :change_table(_) if stage != :undefined => @stage = :real
    :create_view(view) => {
      if stage == :dropped and is_view_for(view, table) { @stage = :replaced }
      return
    }
    else => return
  }

  @statements.push(position)
  :create_table(definition) | :add_to_table(definition) = action else return
  if not (definition.members.keys.is_empty() and definition.members.uniques.is_empty()) {
    @stage = :real
  }
}

fn History.define(edit self, only_if_new: Bool) {
  is_harmless = @stage == :undefined or (@stage == :defined and only_if_new)
  @stage = if is_harmless { :defined } else { :real }
}

// MySQL Workbench gives the table its database, and the view a USE.
fn is_view_for(view: View, table: TableName) -> Bool {
  is_in_use = view.name.qualifiers.is_empty() and view.database == table.schema()
  view.name.schema() == table.schema() or is_in_use
}
