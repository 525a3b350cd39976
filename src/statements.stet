// Parses the statements that bear on a file's schema: those that define, drop or rename a table, a
// view or an index, or the schema or the database that holds one. It follows USE too.
import ./dynamic_sql
import ./members { IndexDef, Members, UniqueDef }
import ./names { Name, TableName }
import ./problem { Problem }
import ./reader { Reader }
import ./splitter
import ./tokens { Token }

// Throughout this file, `only_if_new` stands for IF NOT EXISTS.
pub data Definition { table: TableName, members: Members, only_if_new: Bool = false }

// `database` is what the last USE named, in lower case.
pub data View { name: TableName, is_materialized: Bool, only_if_new: Bool, database: Text? }

// What a drop or a renaming names. `if_exists` says that there may be no such thing.
pub data Target { name: TableName, if_exists: Bool }

pub type Action =
  | create_table(Definition)
  // This is an ALTER TABLE … ADD of one member, or a CREATE INDEX.
  | add_to_table(Definition)
  // The table is left out, since it has no list of columns.
  | create_unlisted(table: TableName, only_if_new: Bool)
  // The table is made by SELECT … INTO or by a string, unless it's one that's listed already.
  | create_unread(table: TableName)
  | create_temporary(table: TableName)
  | drop_table(table: TableName)
  // This renames or moves the table, drops its schema, or drops or renames a part of it.
  | change_table(table: TableName)
  | create_view(View)
  | drop_view(view: TableName)
  | rename_view(view: TableName, new_name: Name)
  // A string makes these indexes, so their names may be taken, but they make nothing unique.
  | may_create_indexes(table: TableName, indexes: List<IndexDef>)
  | drop_index(Target)
  // This comes after the `change_table` of the table that its ON names.
  | drop_index_on(index: TableName)
  // PostgreSQL lets ALTER TABLE rename an index, and ALTER INDEX a table.
  | rename_table_or_index(Target, new_name: Name)

// One statement of the file may give several of these, as a DROP of several tables does.
pub data Statement { line: Int, action: Action }

// A statement's place among a Script's statements.
pub type Position = Size

// Returns a warning if this defines a table that's left out, or some of whose columns are.
pub fn Statement.omission(self) -> Problem? {
  message = match @action {
    :create_unlisted(table, _) => "The table {table.text()} is left out: it has no list of columns."
    :create_table(created) if created.members.has_unlisted_columns => {
      "The columns that {created.table.text()} takes from another table are left out."
    }
    else => return none
  }

  Problem { line: @line, message }
}

fn Statement.key_count(self) -> Int {
  match @action {
    :create_table(definition) | :add_to_table(definition) => definition.members.keys.size
    else => 0
  }
}

pub type Script {
  pub readonly statements: List<Statement> = [],
  pub readonly warnings: List<Problem> = [],
  // The tables so far that each schema or database may hold, by its name in lower case.
  tables_in: Map<Text, List<TableName>> = Map(),
  // The last USE named this, in lower case.
  database: Text? = none,
}

pub fn parse(text: Str) -> Script {
  var script = Script {}
  warnings = splitter.each_statement(text, (words, may_run_on) => script.read(words, may_run_on))
  script.warnings.append(warnings)
  script
}

fn Script.read(edit self, words: [Token], may_run_on: Bool) {
  first_new = @statements.size
  @read_definition(words, may_run_on)

  strings = dynamic_sql.strings_to_run(words)
  for string in strings { @read_changes_in(string) }
  key_count = @statements[first_new..].sum(each => each.key_count())
  if declared_key_count(words, strings) > key_count {
    @warn(words[0].line, "A foreign key is left out: this way of declaring it isn't understood.")
  }
}

const table_changes: List<Str> = [
  "drop table", "drop tables", "drop foreign table", "rename table", "rename tables",
]

fn Script.read_definition(edit self, words: [Token], may_run_on: Bool) {
  var reader = Reader.new(words, words[0].line)
  if reader.eat("create") {
    reader.eat_any(["or replace", "or alter"])
    @create_view(reader) catch _ {}  // A view never gets a file refused.
    reader.eat_any(["unlogged", "foreign", "virtual", "external"])
    if reader.eat("table") {
      @create_table(edit reader, may_run_on)
    } else if eat_temporary(edit reader) {
      if reader.eat("table") { @create_temporary(edit reader) }
    } else if reader.eat("unique") {
      @create_index(edit reader, is_unique: true)
    } else {
      @create_index(edit reader, is_unique: false) catch _ {}  // Only its name matters.
    }
  } else if reader.eat_any(["alter table", "alter ignore table", "alter foreign table"]) {
    @alter_table(edit reader)
  } else if reader.eat_any(table_changes) {
    reader.eat("if exists")
    is_drop = words[0].matches("drop")
    var parts = reader.split_at_commas()
    for edit part in parts {
      table = part.lasting_table_name() else continue
      @push(words[0].line, if is_drop { :drop_table(table) } else { :change_table(table) })
    }
  } else if reader.eat_any(["drop view", "drop materialized view"]) {
    @drop_views(edit reader) catch _ {}
  } else if reader.eat_any(["alter view", "alter materialized view"]) {
    @alter_view(edit reader) catch _ {}
  } else if reader.eat("drop index")
      or (reader.eat("alter index") and words.any(word => word.matches("rename"))) {
    @drop_or_rename_indexes(edit reader)
  } else if reader.eat_any(["drop schema", "drop database"]) {
    @drop_places(edit reader)
  } else if reader.eat_any(["alter schema", "alter database"]) {
    @alter_place(edit reader)
  } else if reader.eat("use") and reader.sees_name() {
    @database = reader.name().text.lower_ascii()
  } else if not splitter.defines_a_routine(words) {
    @select_into(words)
  }

  if words.find_where(word => word.matches("sp_rename")) is some(at)
      and not splitter.defines_a_routine(words) {
    @rename_by_procedure(words[at..])
  }
}

// What a string defines isn't relied on, since it may never run. But what it drops may be gone, and
// a name that it uses may be taken.
fn Script.read_changes_in(edit self, string: Token) {
  statement_count = @statements.size
  var pending: List<Text> = [dynamic_sql.code_in(string)]
  while pending.pop() is some(code) {
    var is_routine: Bool? = none

    // A string may be only a piece of a statement, or not SQL at all, so a mistake is passed over.
    splitter.each_statement(code, (words, may_run_on) => {
      if is_routine is none { is_routine = splitter.defines_a_routine(words) }
      if is_routine == true { return }
      @read_definition(words, may_run_on) catch _ {}
      pending.append(dynamic_sql.strings_to_run(words).map(inner => dynamic_sql.code_in(inner)))
    }) catch _ {}
  }

  for statement in @statements.split_off(statement_count) {
    @push_from_string(string.line, statement.action)
  }
}

// Keeps the names that the action defines, and none of its columns or constraints.
fn Script.push_from_string(edit self, line: Int, action: Action) {
  match action {
    :create_table(created) => {
      @push(line, :create_unread(created.table))
      @push(line, :may_create_indexes(created.table, created.members.indexes))
    }
    :add_to_table(added) => @push(line, :may_create_indexes(added.table, added.members.indexes))
    :create_unlisted(table, _) => @push(line, :create_unread(table))
    :create_unread(_) => {}  // Here, INTO may name a variable.
    else => @push(line, action)
  }
}

// Counts a statement's foreign keys without parsing it, so that none is passed over in silence.
fn declared_key_count(words: [Token], strings: [Token]) -> Int {
  var count = strings.count(string => {
    code = spaced_words(string.text)
    code.contains(" references ")
      and (words[0].matches("do")
        or code.contains(" create table ")
        or code.contains(" alter table "))
  })

  for at, word in words {
    if not word.matches("references") { continue }

    // A table's name follows a key's REFERENCES, and one of these follows the privilege.
    next = words.get(at + 1)
    if not (next is some(token) and token.matches_any([",", "(", "on", "to", "from"])) {
      count += 1
    }
  }

  count
}

// Returns the code's words in lower case, each with a space on both sides.
fn spaced_words(code: Str) -> Text {
  lower = code.lower_ascii().replace(`\n`, " ").replace(`\t`, " ")
  " " + lower.split_in(separators).filter(word => not word.is_empty()).join(" ") + " "
}

const separators = ascii_set_where(c => c is not 'a'..='z' | '0'..='9' | '_')

fn Script.warn(edit self, line: Int, message: Str) { @warnings.push(Problem { line, message }) }

fn Script.push(edit self, line: Int, take action: Action) {
  @statements.push(Statement { line, action })
}

fn Script.create_table(edit self, edit reader: Reader, may_run_on: Bool) {
  line = reader.next_line()
  only_if_new = reader.eat("if not exists")
  table = reader.lasting_table_name() else return
  if table.schema() == names.temporary_schema { return @push(line, :create_temporary(table)) }

  if not reader.sees("(") { return @push(line, :create_unlisted(table, only_if_new)) }

  var members = Members {}, parts = reader.list()
  members.has_unlisted_columns = reader.sees("inherits")
    or parts.any(part => part.sees("like"))
    or ends_in_query(reader, may_run_on)
  for edit part in parts {
    refuse_hash_comment(part)
    members.parse(edit part)
  }

  for place in table.places() { @tables_in.get_or_insert(place, []).push(table) }
  if @database is some(name) { @tables_in.get_or_insert(name, []).push(table) }
  @push(line, :create_table(Definition { table, members, only_if_new }))
}

// None of these is among a table's options, so what follows is another statement.
const option_ends: List<Str> = [
  "insert", "update", "delete", "merge", "truncate", "grant", "revoke", "deny", "declare", "exec",
  "execute", "if", "else", "while", "begin", "end", "print", "@", ";",
]

// Returns whether a query follows a table's options. MySQL needs no AS before it, but to SQL Server
// it would then be the next statement.
fn ends_in_query(take reader: Reader, may_run_on: Bool) -> Bool {
  while not (reader.rest.is_empty() or reader.eat_any(option_ends)) {
    reader.eat_any(["nested table", "mapping table"])  // These are options in Oracle.
    has_as = reader.eat("as")
    if sees_query(reader) { return has_as or not may_run_on }
    _ = reader.item() catch _ { return false }
  }

  false
}

// A WITH that's outside parentheses may be an option. If it isn't, it has an AS and a query inside.
fn sees_query(take reader: Reader) -> Bool {
  while reader.eat("(") {
    if reader.sees("with") { return true }
  }

  reader.eat_any(["select", "table", "values"])
}

const view_options: List<Str> = [
  "sql security definer",
  "sql security invoker",
  "temp",
  "temporary",
  "recursive",
  "force",
  "noforce",
  "editionable",
  "secure",
]

// MySQL's DEFINER names a user, and then comes one of these.
const after_definer: List<Str> = [
  "sql security", "view", "procedure", "function", "trigger", "event",
]

fn Script.create_view(edit self, take reader: Reader) {
  line = reader.next_line()
  if reader.eat("algorithm =") { _ = reader.item() }
  if reader.eat("definer =") {
    _ = reader.item()
    _ = reader.until(after_definer)
  }

  while reader.eat_any(view_options) {}
  is_materialized = reader.eat("materialized")
  if not reader.eat("view") { return }
  only_if_new = reader.eat("if not exists")
  name = reader.table_name()
  @push(line, :create_view(View { name, is_materialized, only_if_new, database: @database }))
}

fn Script.drop_views(edit self, edit reader: Reader) {
  reader.eat("if exists")
  var parts = reader.split_at_commas()
  for edit part in parts {
    line = part.next_line()
    @push(line, :drop_view(part.table_name()))
  }
}

fn Script.alter_view(edit self, edit reader: Reader) {
  line = reader.next_line()
  reader.eat("if exists")
  view = reader.table_name()
  name = new_name(reader) else return
  @push(line, :rename_view(view, name))
}

fn eat_temporary(edit reader: Reader) -> Bool {
  reader.eat_any(["global", "local"])
  reader.eat_any(["temp", "temporary"])
}

// Only its name matters, so a mistake is passed over.
fn Script.create_temporary(edit self, edit reader: Reader) {
  line = reader.next_line()
  reader.eat("if not exists")
  table = reader.table_name() catch _ { return }
  @push(line, :create_temporary(table))
}

// In `INTO temp FROM`, temp is the name of a real table.
fn Script.select_into(edit self, words: [Token]) {
  at = words.find_where(word => word.matches("into")) else return
  is_query = words[..at].any(word => word.matches("select"))
  if not is_query or words[at - 1].matches_any(["insert", "merge"]) { return }
  line = words[at].line
  var reader = Reader.new(words[at + 1..], line)
  if eat_temporary(edit reader) and not reader.sees("from") {
    reader.eat("table")
    return @create_temporary(edit reader)
  }

  reader = Reader.new(words[at + 1..], line)
  reader.eat("unlogged")
  reader.eat("table")
  table = reader.table_name() catch _ { return }
  if reader.rest.is_empty() or reader.sees("from") { @push(line, :create_unread(table)) }
}

// If nothing shows that the file is MySQL's, the words of its # comments would be read as SQL.
fn refuse_hash_comment(take part: Reader) {
  _ = part.until(["#"])
  if part.sees("#") { fail part.expected("a column or a constraint") }
}

fn Script.alter_table(edit self, edit reader: Reader) {
  if_exists = reader.eat("if exists")
  reader.eat("only")
  table = reader.lasting_table_name() else return
  reader.eat_any(["with check", "with nocheck"])

  // In SQL Server, one ADD covers all the members that follow it.
  var parts = reader.split_at_commas(), is_adding = false
  for edit part in parts {
    line = part.next_line()
    continues = replace(edit is_adding, false) and not is_other_clause(part)
    if new_name(part) is some(name) {
      @push(line, :change_table(table))
      @push(line, :rename_table_or_index(Target { name: table, if_exists }, name))
    } else if part.eat_any(["drop", "rename", "change", "set schema"]) {
      @push(line, :change_table(table))
    } else if part.eat("add") or part.sees("constraint") or continues {
      is_adding = not members.runs_on(part)
      part.eat("column")
      only_if_new = part.eat("if not exists")
      var added: List<Reader> = if part.sees("(") { part.list() } else { [part] }
      for edit each in added {
        var member = Members {}
        member.parse(edit each)
        @push(line, :add_to_table(Definition { table, members: member, only_if_new }))
      }
    }
  }
}

// Returns the name after a RENAME TO, if that comes next.
fn new_name(take reader: Reader) -> Name? {
  if not reader.eat_any(["rename to", "rename as"]) { return none }
  renamed = reader.table_name() catch _ { return none }
  renamed.name
}

// These begin clauses of PostgreSQL's and MySQL's ALTER TABLE, and go on as a column would.
const other_clauses: List<Str> = [
  "alter",
  "modify",
  "set",
  "reset",
  "enable",
  "disable",
  "no",
  "not",
  "of",
  "inherit",
  "default",
  "owner to",
  "validate constraint",
  "force row",
  "cluster on",
  "replica identity",
  "convert to",
  "order by",
  "character set",
  "charset",
  "collate",
  "with",
  "without",
]

// A column's name is followed by its type, where an option's is followed by a value or an =.
fn is_other_clause(part: Reader) -> Bool {
  second = part.rest.get(1) else return true
  second.kind == :string
    or second.matches("=")
    or second.text.to_int() is not none
    or other_clauses.any(start => part.sees(start))
}

fn Script.create_index(edit self, edit reader: Reader, is_unique: Bool) {
  line = reader.next_line()
  reader.eat_any(["clustered", "nonclustered"])
  if not is_unique {
    reader.eat_any(["columnstore", "fulltext", "spatial", "vector", "bitmap"])
  }

  if not reader.eat("index") { return }
  reader.eat("concurrently")
  only_if_new = reader.eat("if not exists")
  index: TableName? = if reader.sees("on") { none } else { reader.table_name() }
  _ = reader.until(["on"])
  if not reader.eat("on") { fail reader.expected("ON") }
  reader.eat("only")
  written = reader.lasting_table_name() else return

  // SQLite puts the database before the index's name, and never before its table's.
  table = written.in_schema_of(index else written)
  unique_columns: List<Name>? = if is_unique { members.wholly_indexed(edit reader) } else { none }
  var added = Members { indexes: [IndexDef { name: index?.name, unique_columns, only_if_new }] }
  if unique_columns is some(columns) {
    added.uniques.push(UniqueDef { line, columns, is_primary: false })
  }

  @push(line, :add_to_table(Definition { table, members: added }))
}

// DROP INDEX and ALTER INDEX name an index alike. Unless it gets a new name, it's taken to be gone.
fn Script.drop_or_rename_indexes(edit self, edit reader: Reader) {
  reader.eat("concurrently")
  if_exists = reader.eat("if exists")
  var parts = reader.split_at_commas()
  for edit part in parts {
    line = part.next_line()
    index = part.lasting_table_name() else continue
    if part.eat("on") {
      table = part.lasting_table_name() else continue
      @push(line, :change_table(table))
      @push(line, :drop_index_on(index))
    } else if new_name(part) is some(name) {
      @push(line, :rename_table_or_index(Target { name: index, if_exists }, name))
    } else {
      @push(line, :drop_index(Target { name: index, if_exists }))
    }
  }
}

fn Script.drop_places(edit self, edit reader: Reader) {
  reader.eat("if exists")
  var parts = reader.split_at_commas()
  for edit part in parts {
    line = part.next_line()
    if part.sees_name() { @change_tables_in(line, part.table_name().name) }
  }
}

fn Script.alter_place(edit self, edit reader: Reader) {
  line = reader.next_line()
  if not reader.sees_name() { return }
  place = reader.name()
  if reader.eat_any(["rename", "modify name"]) {
    @change_tables_in(line, place)
  } else if reader.eat_any(["transfer object : :", "transfer"]) {
    @push(line, :change_table(reader.table_name()))
  }
}

fn Script.change_tables_in(edit self, line: Int, place: Name) {
  for table in @tables_in.swap_remove(place.text.lower_ascii()) else [] {
    @push(line, :change_table(table))
  }
}

// SQL Server renames by `sp_rename 'dbo.orders.id', …`, where any of the parts may be the table.
fn Script.rename_by_procedure(edit self, words: [Token]) {
  path = words.first_where(word => word.kind == :string) else return
  for part in path.text.split('.') {
    text = part.trim_chars(ascii_set("'\"[]"))
    @push(path.line, :change_table(TableName { qualifiers: [], name: Name { text, sql: text } }))
  }
}
