// Follows each index's name through a file, to find the unique indexes that can't be relied on.
import ./members { IndexDef, Members }
import ./names { Name, TableName }
import ./namespace { Namespace }
import ./problem { Problem }
import ./statements { Position, Statement, Target }
import ./temporary { TableNames }

// All that's known of an index that the file only renames is its new name.
type Index {
  table: TableName? = none,
  unique_columns: List<Name>? = none,
  // This is false if it's made by a string, which may never run.
  is_certain: Bool = false,
  is_constraint: Bool = false,
}

// Where a statement stands, among the statements and in the file.
data Site { position: Position, line: Int }

// The table that an index is on, as its statement writes it and with its full name.
data Owner { written: TableName, full: TableName }

// Names are in lower case here.
pub type Indexes {
  // The statements whose unique indexes don't count.
  void_statements: Set<Position> = Set(),
  pub readonly warnings: List<Problem> = [],
  // By name and then by schema. In MySQL and SQL Server, several tables may use one name.
  by_name: Map<Text, Map<Text, List<Index>>> = Map(),
  // The tables that have been given a unique index of each name, in any schema.
  unique_tables: Map<Text, List<TableName>> = Map(),
  // Each CREATE UNIQUE INDEX that gives no name and still counts, by schema and in order.
  unnamed: Map<Text, List<Site>> = Map(),
  // Where each schema's name was last dropped or renamed. No index above that still has it.
  removed_at: Map<(Text, Text), Position> = Map(),
}

pub fn Indexes.new() -> Indexes { Indexes {} }

// Returns whether what's added at this position is to be ignored, because its unique index doesn't
// count. A key is never lost that way.
pub fn Indexes.voids(self, position: Position, added: Members) -> Bool {
  @void_statements.has(position) and added.keys.is_empty()
}

// Returns the tables that the statement may take a unique index from, by dropping or renaming it.
// The namespace has what's defined above the statement.
pub fn Indexes.follow(
  edit self,
  position: Position,
  statement: Statement,
  namespace: Namespace,
  table_names: TableNames,
) -> List<TableName> {
  site = Site { position, line: statement.line }
  match statement.action {
    :create_table(created) if not namespace.skips(created.table, created.only_if_new) => {
      @create_with_table(created.table, created.members.indexes)
    }
    :add_to_table(added) if not added.members.indexes.is_empty() => {
      @add(site, find_owner(added.table, position, namespace, table_names), added.members)
    }
    :may_create_indexes(table, defs) => {
      @may_create(find_owner(table, position, namespace, table_names), defs)
    }
    :drop_index(target) => return @remove(site, target, none)
    :drop_index_on(index) => @doubt_unnamed(statement.line, index)
    :rename_table_or_index(target, new_name) if not table_names.finds_temporary(target.name) => {
      return @remove(site, target, new_name)
    }
    else => {}
  }

  []
}

// An index takes its name even if it's on a view, or on a table that the file doesn't define.
fn find_owner(
  written: TableName,
  position: Position,
  namespace: Namespace,
  table_names: TableNames,
) -> Owner {
  full = if table_names.finds_temporary(written) {
    TableName.temporary(written.name)
  } else {
    (namespace.listed.names[namespace.find(written, :other, position)]) catch _ { written }
  }

  Owner { written, full }
}

// A CREATE TABLE's own indexes are never skipped.
fn Indexes.create_with_table(edit self, table: TableName, defs: [IndexDef]) {
  owner = Owner { written: table, full: table }
  for def in defs { @take_name(owner, def, is_certain: true) }
}

fn Indexes.may_create(edit self, owner: Owner, defs: [IndexDef]) {
  for def in defs {
    if @in_the_way(owner, def).is_empty() { @take_name(owner, def, is_certain: false) }
  }
}

fn Indexes.add(edit self, site: Site, owner: Owner, added: Members) {
  adds_unique = not added.uniques.is_empty()
  for def in added.indexes {
    name = def.name else {
      if adds_unique { @unnamed.get_or_insert(owner.full.schema(), []).push(site) }
      continue
    }

    earlier = @in_the_way(owner, def)
    twin: read Index? = earlier.first_where(index => index.is_twin_of(owner.full, def))

    // If only a string makes its twin, then one of the two is sure to be there.
    if earlier.is_empty() or twin?.is_certain == false {
      @take_name(owner, def, is_certain: true)
    } else if adds_unique {
      if twin is none {
        message = "The unique index {name.text} is left out: an index above has that name."
        @warnings.push(Problem { line: site.line, message })
      }

      _ = @void_statements.add(site.position)
    }
  }
}

// Returns the indexes for whose sake the database skips this one, if it's under IF NOT EXISTS.
fn Indexes.in_the_way(self, owner: Owner, def: IndexDef) -> [Index] {
  from self

  if not def.only_if_new { return [] }
  name = def.name else return []
  schemas = @by_name.get(name.text.lower_ascii()) else return []
  schemas.get(owner.full.schema()) else []
}

fn Indexes.take_name(edit self, owner: Owner, def: IndexDef, is_certain: Bool) {
  name = def.name else return
  @namesakes(owner.full.schema(), name).push(Index {
    table: owner.full,
    unique_columns: def.unique_columns,
    is_certain,
    is_constraint: def.is_constraint,
  })

  if def.unique_columns is not none and not def.is_constraint {
    @unique_tables.get_or_insert(name.text.lower_ascii(), []).push(owner.written)
  }
}

fn Indexes.namesakes(edit self, schema: Str, name: Name) -> edit List<Index> {
  @by_name.get_or_insert(name.text.lower_ascii(), Map()).get_or_insert(schema, [])
}

// Returns whether both are unique, on the same table and columns.
fn Index.is_twin_of(self, table: TableName, other: IndexDef) -> Bool {
  mine = @unique_columns else return false
  theirs = other.unique_columns else return false
  @table == table and folded(mine) == folded(theirs)
}

fn folded(columns: [Name]) -> Set<Text> { Set.of(columns.map(name => name.text.lower_ascii())) }

// Drops an index, or renames it if there's a new name. Returns the tables that may have had it as a
// unique one.
fn Indexes.remove(edit self, site: Site, target: Target, new_name: Name?) -> List<TableName> {
  name = target.name.name
  @doubt_unnamed(site.line, target.name)
  @removed_at[(target.name.schema(), name.text.lower_ascii())] = site.position
  schema = @schema_of(target)
  edit namesakes = @namesakes(schema, name)
  is_gone = namesakes is [only] and not (only.is_constraint and new_name is none)
  index = if is_gone { namesakes.remove(0) } else { Index {} }
  if namesakes.is_empty() { _ = @by_name[name.text.lower_ascii()].swap_remove(schema) }
  if new_name is some(renamed) { @namesakes(schema, renamed).push(index) }
  @unique_tables.swap_remove(name.text.lower_ascii()) else []
}

// If the file hasn't defined this name, the database may have given it to an index that has none.
fn Indexes.doubt_unnamed(edit self, line: Int, removed: TableName) {
  name = removed.name.text.lower_ascii()
  written = removed.schema()
  since = @removed_at.get((written, name)) else 0

  // Without a schema, it may mean an index that's defined elsewhere, or one of the default schema.
  var schemas = List<Text>()
  if @by_name.get(name) is some(defined) and not defined.is_empty() {
    is_bare = removed.qualifiers.is_empty()
    if defined.has(written) or (is_bare and defined.has(names.temporary_schema)) { return }
    if is_bare { schemas = [written] }
  }

  for schema in if schemas.is_empty() { @unnamed.keys() } else { schemas } {
    edit above = @unnamed.get(schema) else continue
    for index in above.split_off(above.partition_point(index => index.position < since)) {
      message = "A unique index with no name is left out: line {line} may drop or rename it."
      @warnings.push(Problem { line: index.line, message })
      _ = @void_statements.add(index.position)
    }

    if above.is_empty() { _ = @unnamed.swap_remove(schema) }
  }
}

// A name with no schema means a temporary index first, and then one in the default schema. After
// that it finds the only index of its name, unless the statement allows for there being none.
fn Indexes.schema_of(self, target: Target) -> Text {
  written = target.name.schema()
  schemas = @by_name.get(target.name.name.text.lower_ascii()) else return written
  if not target.name.qualifiers.is_empty() { return written }
  if schemas.has(names.temporary_schema) { return names.temporary_schema }
  if schemas.size == 1 and not target.if_exists { schemas.keys()[0] } else { written }
}
