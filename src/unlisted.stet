// Follows the names of views, or of tables that are left out, through drops and renamings.
import ./directory { Directory }
import ./names { Name, TableName }
import ./statements { Action, Position }

// A name is `replaced` when a listed table takes it after its drop.
type Fate = present | dropped | replaced(Position)

// There's a fate for each of the directory's names.
pub type Unlisted { pub readonly directory: Directory = Directory.new(), fates: List<Fate> = [] }

pub fn Unlisted.new() -> Unlisted { Unlisted {} }

pub fn Unlisted.add(edit self, name: TableName) {
  if @directory.fitting(name, :exact) is [known] {
    @fates[known] = :present
  } else {
    @directory.add(name)
    @fates.push(:present)
  }
}

pub fn Unlisted.follow(edit self, position: Position, action: Action) {
  match action {
    :drop_table(name) | :change_table(name) | :drop_view(name) => {
      for found in @directory.best(name) { @fates[found] = :dropped }
    }
    :create_table(created) => for found in @directory.best(created.table) {
      if @fates[found] == :dropped { @fates[found] = :replaced(position) }
    }
    :rename_table_or_index(target, new_name) => @rename(target.name, new_name)
    :rename_view(view, new_name) => @rename(view, new_name)
    else => {}
  }
}

fn Unlisted.rename(edit self, old_name: TableName, name: Name) {
  for found in @directory.best(old_name) {
    @fates[found] = :dropped
    @add(TableName { qualifiers: copy @directory.names[found].qualifiers, name })
  }
}

pub fn Unlisted.replaced_at(self, found: Size) -> Position? {
  if @fates[found] is :replaced(position) { position } else { none }
}
