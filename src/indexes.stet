// Follows each index's name through a file, to find the unique indexes that can't be relied on.
import ./names { Name, TableName }
import ./statements { Statement }
import ./tokens { Problem }

// All that's known of an index that the file only renames is its new name.
type Index {
  table: TableName? = none,
  unique_columns: List<Name>? = none,
  // This is false if it's made by a string, which may never run.
  is_certain: Bool = false,
  is_constraint: Bool = false,
}

// A CREATE UNIQUE INDEX that leaves the name to the database. `at` is the statement's position.
type Unnamed { at: Size, line: Int }

// Names are in lower case here.
pub type Indexes {
  // The positions of the statements whose unique indexes don't count.
  pub readonly left_out: Set<Size> = Set(),
  pub readonly warnings: List<Problem> = [],
  // By name and then by schema. In MySQL and SQL Server, several tables may use one name.
  by_name: Map<Text, Map<Text, List<Index>>> = Map(),
  // The tables that have been given a unique index of each name, in any schema.
  unique_tables: Map<Text, List<TableName>> = Map(),
  // Those that still count, by schema and in order.
  unnamed: Map<Text, List<Unnamed>> = Map(),
  // Where each schema's name was last dropped or renamed. No index above that still has it.
  removed_at: Map<(Text, Text), Size> = Map(),
}

pub fn Indexes.new() -> Indexes { Indexes {} }

// `at` is the statement's position, and `table` is the full name of the table that it's about.
pub fn Indexes.define(edit self, at: Size, statement: Statement, table: TableName) {
  is_certain = not statement.members.uniques.is_empty()
  for def in statement.members.indexes {
    name = def.name else {
      if is_certain {
        @unnamed.get_or_insert(table.schema(), []).push(Unnamed { at, line: statement.line })
      }

      continue
    }

    index = Index {
      table,
      unique_columns: def.unique_columns,
      is_certain,
      is_constraint: def.is_constraint,
    }

    edit namesakes = @namesakes(table.schema(), name)
    if def.only_if_new and statement.action == :add and not namesakes.is_empty() {
      if not is_certain { continue }
      twin: read Index? = namesakes.first_where(earlier => earlier.is_twin_of(index))

      // If only a string makes its twin, then one of the two is sure to be there.
      if twin?.is_certain != false {
        if twin is none {
          message = "The unique index {name.text} is left out: an index above has that name."
          @warnings.push(Problem { line: statement.line, message })
        }

        _ = @left_out.add(at)
        continue
      }
    }

    namesakes.push(index)
    if def.unique_columns is not none and not def.is_constraint {
      @unique_tables.get_or_insert(name.text.lower_ascii(), []).push(statement.table)
    }
  }
}

fn Indexes.namesakes(edit self, schema: Str, name: Name) -> edit List<Index> {
  @by_name.get_or_insert(name.text.lower_ascii(), Map()).get_or_insert(schema, [])
}

// Returns whether both are unique, on the same table and columns.
fn Index.is_twin_of(self, other: Index) -> Bool {
  mine = @unique_columns else return false
  theirs = other.unique_columns else return false
  @table == other.table and folded(mine) == folded(theirs)
}

fn folded(columns: [Name]) -> Set<Text> { Set.of(columns.map(name => name.text.lower_ascii())) }

// The statement drops or renames an index. Returns the tables that may have had it as a unique one.
pub fn Indexes.remove(edit self, at: Size, statement: Statement) -> List<TableName> {
  name = statement.table.name
  @doubt_unnamed(at, statement)
  if statement.action == :drop_index_on { return [] }
  schema = @schema_of(statement)
  edit namesakes = @namesakes(schema, name)
  is_gone = namesakes is [only] and not (only.is_constraint and statement.action == :drop_index)
  index = if is_gone { namesakes.remove(0) } else { Index {} }
  if namesakes.is_empty() { _ = @by_name[name.text.lower_ascii()].swap_remove(schema) }
  if statement.action is :rename(new_name) { @namesakes(schema, new_name).push(index) }
  @unique_tables.swap_remove(name.text.lower_ascii()) else []
}

// If the file hasn't defined this name, the database may have given it to an index that has none.
fn Indexes.doubt_unnamed(edit self, at: Size, statement: Statement) {
  name = statement.table.name.text.lower_ascii()
  written = statement.table.schema()
  since = @removed_at.get((written, name)) else 0
  if statement.action != :drop_index_on { @removed_at[(written, name)] = at }

  // Without a schema, it may mean an index that's defined elsewhere, or one of the default schema.
  var schemas = List<Text>()
  if @by_name.get(name) is some(defined) and not defined.is_empty() {
    is_bare = statement.table.qualifiers.is_empty()
    if defined.has(written) or (is_bare and defined.has(names.temporary_schema)) { return }
    if is_bare { schemas = [written] }
  }

  for schema in if schemas.is_empty() { @unnamed.keys() } else { schemas } {
    edit above = @unnamed.get(schema) else continue
    for index in above.split_off(above.partition_point(index => index.at < since)) {
      message =
        "A unique index with no name is left out: line {statement.line} may drop or rename it."
      @warnings.push(Problem { line: index.line, message })
      _ = @left_out.add(index.at)
    }

    if above.is_empty() { _ = @unnamed.swap_remove(schema) }
  }
}

// A name with no schema means a temporary index first, and then one in the default schema. After
// that it finds the only index of its name, unless the statement allows for there being none.
fn Indexes.schema_of(self, statement: Statement) -> Text {
  written = statement.table.schema()
  schemas = @by_name.get(statement.table.name.text.lower_ascii()) else return written
  if not statement.table.qualifiers.is_empty() { return written }
  if schemas.has(names.temporary_schema) { return names.temporary_schema }
  if schemas.size == 1 and not statement.if_exists { schemas.keys()[0] } else { written }
}
