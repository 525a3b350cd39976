// Parses what's between the commas of a CREATE TABLE, or after an ADD: columns and constraints.
import ./names { Name, TableName }
import ./reader { Reader }
import ./tokens { Token }

pub data ColumnDef { line: Int, name: Name, declared_type: Text }

pub data UniqueDef { line: Int, columns: List<Name>, is_primary: Bool }

// If `parent_columns` is none, the key points to the parent's primary key.
pub data KeyDef { line: Int, columns: List<Name>, parent: TableName, parent_columns: List<Name>? }

// `unique_columns` is none unless the index makes those columns unique. `only_if_new` stands for
// IF NOT EXISTS. A constraint's index stays, whatever DROP INDEX says.
pub data IndexDef {
  name: Name?,
  unique_columns: List<Name>? = none,
  only_if_new: Bool = false,
  is_constraint: Bool = false,
}

// An index is in `indexes` for the sake of its name. What it makes unique is in `uniques` too.
pub data Members {
  columns: List<ColumnDef> = [],
  uniques: List<UniqueDef> = [],
  keys: List<KeyDef> = [],
  indexes: List<IndexDef> = [],
  has_unlisted_columns: Bool = false,
}

// Returns whether the schema would be the same without these, as it is without a plain index.
pub fn Members.has_only_index_names(self) -> Bool { Members { ..self, indexes: [] } == Members {} }

pub fn Members.shares_a_column_with(self, other: Members) -> Bool {
  @columns.any(mine => other.columns.any(theirs => theirs.name.is_same(mine.name)))
}

const constraint_starts: List<Str> = ["constraint", "primary key", "unique", "foreign key", "check"]

// In SQL Server, one of these may follow a definition with no semicolon between them.
const statement_starts: List<Str> = [
  "select", "insert", "update", "delete", "merge", "exec", "execute", "grant", "revoke", "deny",
  "declare", "print", "raiserror",
]

// What can follow a column's type.
const type_ends: List<Str> = constraint_starts + statement_starts + [
  "not", "null", "default", "references", "collate", "generated", "as", "auto_increment",
  "identity", "comment", "character set", "on", "if", "else", "begin", "end", "while",
]

const unrelated_starts: List<Str> = [
  "exclude using", "exclude (", "period for", "like", "default", "partition (", "supplemental log",
  "not null", "vector key", "vector index",
]

pub fn Members.parse(edit self, edit reader: Reader) {
  if constraint_starts.any(start => reader.sees(start)) {
    @parse_constraints(edit reader, none)
  } else if is_unrelated(reader) {
    reader.eat_any(["fulltext", "spatial", "vector"])
    if reader.eat_any(["key", "index"]) { @name_index(index_heading(reader)) }
  } else {
    line = reader.next_line()
    name = reader.name()
    @columns.push(ColumnDef { line, name, declared_type: as_written(reader.until(type_ends)) })
    @parse_constraints(edit reader, name)
  }
}

// MySQL can name an index between its keywords and its columns.
fn index_heading(take reader: Reader) -> IndexDef {
  reader.eat_any(["key", "index"])
  only_if_new = reader.eat("if not exists")
  is_named = reader.sees_name() and not unnamed_starts.any(start => reader.sees(start))
  IndexDef { name: if is_named { Name.of(reader.rest[0]) } else { none }, only_if_new }
}

const unnamed_starts: List<Str> = ["using", "clustered", "nonclustered", "nulls"]

fn Members.name_index(edit self, index: IndexDef) {
  if index.name is not none { @indexes.push(index) }
}

// Returns whether another statement follows this member, so that any later commas are its own.
pub fn runs_on(take reader: Reader) -> Bool {
  while not reader.rest.is_empty() {
    if not reader.eat_any(["on delete", "on update"]) { _ = reader.item() }
    if statement_starts.any(start => reader.sees(start)) { return true }
  }

  false
}

// Returns whether this is a plain index, or some other clause that's neither a column nor a key.
fn is_unrelated(reader: Reader) -> Bool {
  is_plain_index(reader) or unrelated_starts.any(start => reader.sees(start))
}

// In MySQL, `KEY by_name (name)` is an index. In PostgreSQL, `key varchar(20)` is a column.
fn is_plain_index(take reader: Reader) -> Bool {
  has_kind = reader.eat_any(["fulltext", "spatial"])
  if not (reader.eat_any(["key", "index"]) or has_kind) { return false }
  if reader.sees("using") or reader.sees("if not exists") { return true }

  // These types take a word in their parentheses, where others take a number or a string.
  if reader.eat_any(["varchar", "nvarchar", "varbinary", "geometry", "geography"]) { return false }
  if reader.eat_any(["check", "default", "as"]) { return false }  // The column has no type.
  if not reader.sees("(") {
    _ = reader.name() catch _ { return false }
  }

  // SQL Server's `INDEX by_name UNIQUE (name)` may be partial, so it isn't relied on.
  reader.eat("unique")
  if reader.eat_any(["using", "clustered", "nonclustered"]) { return true }
  reader.eat("(")
    and reader.rest.first() is some(first)
    and first.kind != :string
    and not first.matches("*")
    and not first.text[0].is_digit()
}

fn as_written(tokens: [Token]) -> Text {
  var text = ""
  for token in tokens {
    if token.follows_space and not text.is_empty() { text.push(' ') }
    text.add(token.text)
  }

  text
}

// `column` is the column that these follow, if any. SQLite needs no comma between a table's
// constraints either, so this goes on after the first.
fn Members.parse_constraints(edit self, edit reader: Reader, column: Name?) {
  var label: Name? = none
  while not reader.rest.is_empty() {
    line = reader.next_line()
    is_primary = reader.sees("primary key")
    constraint = label.take()
    if reader.eat_any(["primary key", "unique"]) {
      heading = if column is none { index_heading(reader) } else { IndexDef { name: none } }
      found = unique_columns(edit reader, column)
      if found is some(columns) { @uniques.push(UniqueDef { line, columns, is_primary }) }
      name = heading.name else constraint
      @name_index(IndexDef { ..heading, name, unique_columns: found, is_constraint: true })
    } else if reader.eat("exclude") {
      @name_index(IndexDef { name: constraint, is_constraint: true })
    } else if reader.eat("constraint") {
      // MySQL lets the name be left out.
      is_named =
        not (constraint_starts.any(start => reader.sees(start)) or reader.sees("references"))
      if is_named and reader.sees_name() { label = reader.name() }
    } else if reader.sees("foreign key") or reader.sees("references") {
      @keys.push(foreign_key(edit reader, column))
    } else {
      _ = reader.item()
    }
  }
}

fn foreign_key(edit reader: Reader, column: Name?) -> KeyDef {
  line = reader.next_line()
  reader.eat("foreign key")
  columns: List<Name> = if column is some(name) and reader.sees("references") {
    [name]
  } else {
    _ = reader.until(["(", "references"])  // MySQL can name an index here.
    key_columns(edit reader)
  }

  if not reader.eat("references") { fail reader.expected("REFERENCES") }
  parent = reader.table_name()
  parent_columns: List<Name>? = if reader.sees("(") { key_columns(edit reader) } else { none }
  KeyDef { line, columns, parent, parent_columns }
}

fn key_columns(edit reader: Reader) -> List<Name> {
  var columns = List<Name>(), parts = column_list(edit reader)
  for edit part in parts {
    columns.push(part.name())
    if not part.rest.is_empty() { fail part.expected("only a column's name in a foreign key") }
  }

  columns
}

fn column_list(edit reader: Reader) -> List<Reader> {
  parts = reader.list()
  if parts.is_empty() { fail reader.expected("a column in the parentheses") }
  parts
}

fn unique_columns(edit reader: Reader, column: Name?) -> List<Name>? {
  reader.eat_any(["clustered", "nonclustered"])
  reader.eat("hash")
  if column is some(name) and not reader.sees("(") { return [name] }
  if reader.sees("using index") { return none }  // The index is counted where it's created.
  wholly_indexed(edit reader)
}

// Like `indexed_columns`, but also returns none for a partial index, which says nothing about the
// rows outside it.
pub fn wholly_indexed(edit reader: Reader) -> List<Name>? {
  _ = reader.until(["("])
  columns = try indexed_columns(edit reader)
  if is_partial(reader) { none } else { columns }
}

// An index can end with a WHERE, and in CockroachDB so can a constraint. One that comes later is
// part of the next statement.
fn is_partial(take reader: Reader) -> Bool {
  _ = reader.until(constraint_starts + ["where", "select", "update", "delete"])
  reader.sees("where")
}

// Parses an index's list of columns. Returns none if it has an expression or a collation, since
// rows that such an index tells apart may still be equal in a join.
fn indexed_columns(edit reader: Reader) -> List<Name>? {
  var columns = List<Name>(), parts = column_list(edit reader)
  for edit part in parts {
    if part.sees("(") { return none }
    columns.push(part.name())

    // MySQL's `name(10)` makes the first ten characters unique, and so the whole value too.
    if part.rest is [_, length, _, ..] and part.sees("(") and length.text.to_int() is not none {
      _ = part.item()
    }

    part.eat_any(["asc", "desc", "autoincrement"])
    part.eat_any(["nulls first", "nulls last"])
    if not part.rest.is_empty() { return none }
  }

  columns
}
