// Decides which table a name finds.
//
// A name finds what it fits best, among the listed tables, the tables that are left out and the
// views. It's usable only if that's one listed table and nothing else.
import ./directory { Directory }
import ./members { Members }
import ./names { Fit, TableName }
import ./statements { Position, Statement }
import ./unlisted { Unlisted }

// The listed tables are numbered in the order of their definitions.
pub type TableNumber = Size

// Why a name, or the constraint that has it, can't be used.
pub data Unusable { reason: Text }

// Only a key passes over the views.
pub type Purpose = key | other

// Returns why a statement that adds these members names a table.
pub fn Purpose.of(added: Members) -> Purpose {
  if not added.keys.is_empty() and added.uniques.is_empty() { :key } else { :other }
}

pub type Namespace {
  pub readonly listed: Directory = Directory.new(),
  // Materialized views count among these, since a key may point to one.
  unlisted_tables: Unlisted = Unlisted.new(),
  views: Unlisted = Unlisted.new(),
}

pub fn Namespace.new() -> Namespace { Namespace {} }

// Lists a table, and returns false if one has just that name already.
pub fn Namespace.list(edit self, name: TableName) -> ignorable Bool {
  claim if result {
    @listed.names == old @listed.names + [name]
  } else {
    @listed.names == old @listed.names and any known in @listed.names { name.can_mean(known) }
  }

  if @is_listed(name) { return false }
  @listed.add(name)
  true
}

fn Namespace.is_listed(self, name: TableName) -> Bool {
  not @listed.fitting(name, :exact).is_empty()
}

// Returns whether the database would skip a definition of this name, for a listed table's sake.
pub fn Namespace.skips(self, name: TableName, only_if_new: Bool) -> Bool {
  only_if_new and @is_listed(name)
}

// Takes note of what the statement does to views, and to tables that are left out.
pub fn Namespace.follow_unlisted(edit self, position: Position, statement: Statement) {
  claim @listed == old @listed

  @unlisted_tables.follow(position, statement.action)
  @views.follow(position, statement.action)
  match statement.action {
    :create_unlisted(table, only_if_new) if not @skips(table, only_if_new) => {
      @unlisted_tables.add(table)
    }
    :create_unread(table) if not @is_listed(table) => @unlisted_tables.add(table)
    :create_view(view) if not @skips(view.name, view.only_if_new) => {
      if view.is_materialized { @unlisted_tables.add(view.name) } else { @views.add(view.name) }
    }
    else => {}
  }
}

// `position` is that of the statement that has the name, or none for the file's end.
pub fn Namespace.find(
  self,
  reference: TableName,
  purpose: Purpose,
  position: Position?,
) -> TableNumber {
  claim if succeeds {
    result < @listed.names.size and reference.can_mean(@listed.names[result])
  }

  for fit in Fit.all {
    if not counting(@unlisted_tables, reference, fit, position).is_empty()
        or (purpose != :key and not counting(@views, reference, fit, position).is_empty()) {
      fail Unusable { reason: "{reference.text()} could be a view, or a table that's left out" }
    }

    match @listed.fitting(reference, fit) {
      [] => {}
      [only] => return only
      else => fail Unusable { reason: "{reference.text()} could be several tables" }
    }
  }

  fail Unusable { reason: "the file doesn't define {reference.text()}" }
}

// Returns the names that fit so and still count. One that's dropped does, since a key above may
// point to it. That ends when a listed table takes its name.
fn counting(
  unlisted: Unlisted,
  reference: TableName,
  fit: Fit,
  position: Position?,
) -> List<TableName> {
  unlisted.directory.fitting(reference, fit).filter_map(found => {
    is_replaced = unlisted.replaced_at(found) is some(since) and (position else since) >= since
    if is_replaced { none } else { unlisted.directory.names[found] }
  })
}

// PostgreSQL looks for a key's parent in the default schema, and SQLite beside the key's own table.
// So it's found only if those agree.
pub fn Namespace.find_parent(self, child: TableName, parent: TableName) -> TableNumber {
  claim if succeeds {
    result < @listed.names.size and parent.can_mean(@listed.names[result])
  }

  found = @find(parent, :key, none)
  sibling = parent.in_schema_of(child)
  if sibling == parent or not @listed.names[found].qualifiers.is_empty() { return found }
  rivals = Fit.all.flat_map(fit => {
    @listed.fitting(sibling, fit).map(number => @listed.names[number])
      + counting(@unlisted_tables, sibling, fit, none)
  })

  if rivals.any(name => not name.qualifiers.is_empty()) {
    fail Unusable { reason: "{parent.text()} could also be {sibling.text()}" }
  }

  found
}

// Returns the listed tables that `find` would choose among. If there are many, this may return only
// two of them.
pub fn Namespace.possible_tables(self, reference: TableName) -> List<TableNumber> {
  @listed.best(reference)
}

// Returns the listed tables that either of `find_parent`'s databases would choose among.
pub fn Namespace.possible_parents(self, child: TableName, parent: TableName) -> List<TableNumber> {
  @possible_tables(parent) + @possible_tables(parent.in_schema_of(child))
}
