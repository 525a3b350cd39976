// Keeps the names of views, or of tables that are left out, since a reference may mean one of them.
import ./directory { Directory }
import ./names { Fit, Name, TableName }
import ./statements { Statement }

// One that's dropped still counts, since a key above may point to it. That ends when a listed table
// takes its name, and `replaced` has the position of that statement.
type Fate = present | dropped | replaced(Size)

pub type Unlisted { directory: Directory = Directory.new(), fates: List<Fate> = [] }

pub fn Unlisted.new() -> Unlisted { Unlisted {} }

pub fn Unlisted.add(edit self, name: TableName) {
  if @directory.fitting(name, :exact) is [known] {
    @fates[known] = :present
  } else {
    @directory.add(name)
    @fates.push(:present)
  }
}

// `at` is the statement's position.
pub fn Unlisted.follow(edit self, at: Size, statement: Statement) {
  if @fates.is_empty() { return }
  match statement.action {
    :drop_table(name) | :change_table(name) | :drop_view(name) => {
      for found in @directory.best(name) { @fates[found] = :dropped }
    }
    :create_table(created) => for found in @directory.best(created.table) {
      if @fates[found] == :dropped { @fates[found] = :replaced(at) }
    }
    :rename_table_or_index(target, new_name) => @rename(target.name, new_name)
    :rename_view(view, new_name) => @rename(view, new_name)
    else => {}
  }
}

fn Unlisted.rename(edit self, old_name: TableName, name: Name) {
  for found in @directory.best(old_name) {
    @fates[found] = :dropped
    @add(TableName { qualifiers: copy @directory.names[found].qualifiers, name })
  }
}

// Returns the names that count for the statement at this position, or else at the file's end.
pub fn Unlisted.fitting(self, reference: TableName, fit: Fit, at: Size?) -> List<TableName> {
  if @fates.is_empty() { return [] }
  @directory.fitting(reference, fit).filter_map(found => {
    is_replaced = @fates[found] is :replaced(since) and (at else since) >= since
    if is_replaced { none } else { @directory.names[found] }
  })
}
