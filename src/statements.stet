// Parses the statements that define tables, and passes over all others.
import ./dynamic_sql
import ./members { IndexDef, Members, UniqueDef }
import ./names { Name, TableName }
import ./reader { Reader }
import ./tokens { Problem, Token }

pub type Action =
  | create
  | add
  | drop
  | change           // It renames the table or drops its schema, or drops or renames a part of it.
  | create_unlisted  // The table is left out, since it has no list of columns.
  | create_unread    // The table is made by SELECT … INTO, or by a string.
  | create_temporary
  | create_view
  | create_materialized_view
  | drop_view
  | rename_view(Name)
  | drop_index     // `table` is the index's name.
  | drop_index_on  // The same, after the `change` of the table that its ON names.
  | rename(Name)   // `table` is the old name, which may be an index's.

// `only_if_new` stands for IF NOT EXISTS, and `if_exists` is set only in a drop or a renaming.
pub data Statement {
  line: Int,
  action: Action,
  table: TableName,
  members: Members = Members {},
  only_if_new: Bool = false,
  if_exists: Bool = false,
  // For a view, this is what the last USE named, in lower case.
  database: Text? = none,
}

pub fn Statement.is_view(self) -> Bool { @action is :create_view | :create_materialized_view }

// Returns a warning if this defines a table that's left out, or some of whose columns are.
pub fn Statement.omission(self) -> Problem? {
  message = if @action == :create_unlisted {
    "The table {@table.text()} is left out: it has no list of columns."
  } else if @members.has_unlisted_columns {
    "The columns that {@table.text()} takes from another table are left out."
  } else {
    return none
  }

  Problem { line: @line, message }
}

pub type Script {
  pub readonly statements: List<Statement> = [],
  pub readonly warnings: List<Problem> = [],
  // The tables so far that each schema or database may hold, by its name in lower case.
  tables_in: Map<Text, List<TableName>> = Map(),
  // The last USE named this, in lower case.
  database: Text? = none,
}

pub fn parse(text: Str) -> Script {
  var script = Script {}
  warnings = tokens.each_statement(text, (words, may_run_on) => script.read(words, may_run_on))
  script.warnings.append(warnings)
  script
}

fn Script.read(edit self, words: [Token], may_run_on: Bool) {
  first_new = @statements.size
  @read_definition(words, may_run_on)

  strings = dynamic_sql.strings_to_run(words)
  for string in strings { @read_changes_in(string) }
  key_count = @statements[first_new..].sum(each => each.members.keys.size)
  if declared_key_count(words, strings) > key_count {
    @warn(words[0].line, "A foreign key is left out: this way of declaring it isn't understood.")
  }
}

const table_changes: List<Str> = [
  "drop table", "drop tables", "drop foreign table", "rename table", "rename tables",
]

fn Script.read_definition(edit self, words: [Token], may_run_on: Bool) {
  var reader = Reader.new(words, words[0].line)
  if reader.eat("create") {
    reader.eat_any(["or replace", "or alter"])
    @create_view(reader) catch _ {}  // A view never gets a file refused.
    reader.eat_any(["unlogged", "foreign", "virtual", "external"])
    if reader.eat("table") {
      @create_table(edit reader, may_run_on)
    } else if eat_temporary(edit reader) {
      if reader.eat("table") { @create_temporary(edit reader) }
    } else if reader.eat("unique") {
      @create_index(edit reader, is_unique: true)
    } else {
      @create_index(edit reader, is_unique: false) catch _ {}  // Only its name matters.
    }
  } else if reader.eat_any(["alter table", "alter ignore table", "alter foreign table"]) {
    @alter_table(edit reader)
  } else if reader.eat_any(table_changes) {
    reader.eat("if exists")
    action: Action = if words[0].matches("drop") { :drop } else { :change }
    var parts = reader.split_at_commas()
    for edit part in parts {
      table = part.lasting_table_name() else continue
      @statements.push(Statement { line: words[0].line, action, table })
    }
  } else if reader.eat_any(["drop view", "drop materialized view"]) {
    @drop_views(edit reader) catch _ {}
  } else if reader.eat_any(["alter view", "alter materialized view"]) {
    @alter_view(edit reader) catch _ {}
  } else if reader.eat("drop index") {
    @drop_index(edit reader)
  } else if reader.eat("alter index") and words.any(word => word.matches("rename")) {
    @drop_index(edit reader)
  } else if reader.eat_any(["drop schema", "drop database"]) {
    @drop_places(edit reader)
  } else if reader.eat_any(["alter schema", "alter database"]) {
    @alter_place(edit reader)
  } else if reader.eat("use") and reader.sees_name() {
    @database = reader.name().text.lower_ascii()
  } else if not tokens.defines_a_routine(words) {
    @select_into(words)
  }

  if words.find_where(word => word.matches("sp_rename")) is some(at)
      and not tokens.defines_a_routine(words) {
    @rename_by_procedure(words[at..])
  }
}

// What a string defines isn't relied on, since it may never run. But what it drops may be gone, and
// a name that it uses may be taken.
fn Script.read_changes_in(edit self, string: Token) {
  statement_count = @statements.size
  var pending: List<Text> = [dynamic_sql.code_in(string)]
  while pending.pop() is some(code) {
    var is_routine: Bool? = none

    // A string may be only a piece of a statement, or not SQL at all, so a mistake is passed over.
    tokens.each_statement(code, (words, may_run_on) => {
      if is_routine is none { is_routine = tokens.defines_a_routine(words) }
      if is_routine == true { return }
      @read_definition(words, may_run_on) catch _ {}
      pending.append(dynamic_sql.strings_to_run(words).map(inner => dynamic_sql.code_in(inner)))
    }) catch _ {}
  }

  for statement in @statements.split_off(statement_count) {
    if statement.action == :create_unread { continue }  // Here, INTO may name a variable.
    var kept = Statement { ..statement, line: string.line }
    kept.members = Members { indexes: statement.members.indexes }
    if statement.action is :create | :create_unlisted {
      @create_unread(string.line, statement.table)
      kept.action = :add
    }

    @statements.push(kept)
  }
}

// Counts a statement's foreign keys without parsing it, so that none is passed over in silence.
fn declared_key_count(words: [Token], strings: [Token]) -> Int {
  var count = strings.count(string => {
    code = spaced_words(string.text)
    code.contains(" references ")
      and (words[0].matches("do")
        or code.contains(" create table ")
        or code.contains(" alter table "))
  })

  for at, word in words {
    if not word.matches("references") { continue }

    // A table's name follows a key's REFERENCES, and one of these follows the privilege.
    next = words.get(at + 1)
    if not (next is some(token) and token.matches_any([",", "(", "on", "to", "from"])) {
      count += 1
    }
  }

  count
}

// Returns the code's words in lower case, each with a space on both sides.
fn spaced_words(code: Str) -> Text {
  lower = code.lower_ascii().replace(`\n`, " ").replace(`\t`, " ")
  " " + lower.split_in(separators).filter(word => not word.is_empty()).join(" ") + " "
}

const separators = ascii_set_where(c => c is not 'a'..='z' | '0'..='9' | '_')

fn Script.warn(edit self, line: Int, message: Str) { @warnings.push(Problem { line, message }) }

fn Script.change(edit self, line: Int, table: TableName) {
  @statements.push(Statement { line, action: :change, table })
}

fn Script.create_table(edit self, edit reader: Reader, may_run_on: Bool) {
  line = reader.next_line()
  only_if_new = reader.eat("if not exists")
  table = reader.lasting_table_name() else return
  if table.schema() == names.temporary_schema {
    return @statements.push(Statement { line, action: :create_temporary, table })
  }

  if not reader.sees("(") {
    return @statements.push(Statement { line, action: :create_unlisted, table, only_if_new })
  }

  var members = Members {}, parts = reader.list()
  members.has_unlisted_columns = reader.sees("inherits")
    or parts.any(part => part.sees("like"))
    or ends_in_query(reader, may_run_on)
  for edit part in parts {
    refuse_hash_comment(part)
    members.parse(edit part)
  }

  for place in table.places() { @tables_in.get_or_insert(place, []).push(table) }
  if @database is some(name) { @tables_in.get_or_insert(name, []).push(table) }
  @statements.push(Statement { line, action: :create, table, members, only_if_new })
}

// None of these is among a table's options, so what follows is another statement.
const option_ends: List<Str> = [
  "insert", "update", "delete", "merge", "truncate", "grant", "revoke", "deny", "declare", "exec",
  "execute", "if", "else", "while", "begin", "end", "print", "@", ";",
]

// Returns whether a query follows a table's options. MySQL needs no AS before it, but to SQL Server
// it would then be the next statement.
fn ends_in_query(take reader: Reader, may_run_on: Bool) -> Bool {
  while not (reader.rest.is_empty() or reader.eat_any(option_ends)) {
    reader.eat_any(["nested table", "mapping table"])  // These are options in Oracle.
    has_as = reader.eat("as")
    if sees_query(reader) { return has_as or not may_run_on }
    _ = reader.item() catch _ { return false }
  }

  false
}

// A WITH that's outside parentheses may be an option. If it isn't, it has an AS and a query inside.
fn sees_query(take reader: Reader) -> Bool {
  while reader.eat("(") {
    if reader.sees("with") { return true }
  }

  reader.eat_any(["select", "table", "values"])
}

// If the file has listed a table of this name, this is taken to be the same one.
fn Script.create_unread(edit self, line: Int, table: TableName) {
  @statements.push(Statement { line, action: :create_unread, table, only_if_new: true })
}

const view_options: List<Str> = [
  "sql security definer",
  "sql security invoker",
  "temp",
  "temporary",
  "recursive",
  "force",
  "noforce",
  "editionable",
  "secure",
]

// MySQL's DEFINER names a user, and then comes one of these.
const after_definer: List<Str> = [
  "sql security", "view", "procedure", "function", "trigger", "event",
]

fn Script.create_view(edit self, take reader: Reader) {
  line = reader.next_line()
  if reader.eat("algorithm =") { _ = reader.item() }
  if reader.eat("definer =") {
    _ = reader.item()
    _ = reader.until(after_definer)
  }

  while reader.eat_any(view_options) {}
  action: Action = if reader.eat("materialized") { :create_materialized_view } else { :create_view }
  if not reader.eat("view") { return }
  only_if_new = reader.eat("if not exists")
  table = reader.table_name()
  @statements.push(Statement { line, action, table, only_if_new, database: @database })
}

fn Script.drop_views(edit self, edit reader: Reader) {
  reader.eat("if exists")
  var parts = reader.split_at_commas()
  for edit part in parts {
    @statements.push(Statement {
      line: part.next_line(),
      action: :drop_view,
      table: part.table_name(),
    })
  }
}

fn Script.alter_view(edit self, edit reader: Reader) {
  line = reader.next_line()
  reader.eat("if exists")
  table = reader.table_name()
  name = new_name(reader) else return
  @statements.push(Statement { line, action: :rename_view(name), table })
}

fn eat_temporary(edit reader: Reader) -> Bool {
  reader.eat_any(["global", "local"])
  reader.eat_any(["temp", "temporary"])
}

// Only its name matters, so a mistake is passed over.
fn Script.create_temporary(edit self, edit reader: Reader) {
  line = reader.next_line()
  reader.eat("if not exists")
  table = reader.table_name() catch _ { return }
  @statements.push(Statement { line, action: :create_temporary, table })
}

// In `INTO temp FROM`, temp is the name of a real table.
fn Script.select_into(edit self, words: [Token]) {
  at = words.find_where(word => word.matches("into")) else return
  is_query = words[..at].any(word => word.matches("select"))
  if not is_query or words[at - 1].matches_any(["insert", "merge"]) { return }
  line = words[at].line
  var reader = Reader.new(words[at + 1..], line)
  if eat_temporary(edit reader) and not reader.sees("from") {
    reader.eat("table")
    return @create_temporary(edit reader)
  }

  reader = Reader.new(words[at + 1..], line)
  reader.eat("unlogged")
  reader.eat("table")
  table = reader.table_name() catch _ { return }
  if reader.rest.is_empty() or reader.sees("from") { @create_unread(line, table) }
}

// If nothing shows that the file is MySQL's, the words of its # comments would be read as SQL.
fn refuse_hash_comment(take part: Reader) {
  _ = part.until(["#"])
  if part.sees("#") { fail part.expected("a column or a constraint") }
}

fn Script.alter_table(edit self, edit reader: Reader) {
  if_exists = reader.eat("if exists")
  reader.eat("only")
  table = reader.lasting_table_name() else return
  reader.eat_any(["with check", "with nocheck"])

  // In SQL Server, one ADD covers all the members that follow it.
  var parts = reader.split_at_commas(), is_adding = false
  for edit part in parts {
    line = part.next_line()
    continues = replace(edit is_adding, false) and not is_other_clause(part)
    if new_name(part) is some(name) {
      @change(line, table)
      @statements.push(Statement { line, action: :rename(name), table, if_exists })
    } else if part.eat_any(["drop", "rename", "change", "set schema"]) {
      @change(line, table)
    } else if part.eat("add") or part.sees("constraint") or continues {
      is_adding = not members.runs_on(part)
      part.eat("column")
      only_if_new = part.eat("if not exists")
      var added: List<Reader> = if part.sees("(") { part.list() } else { [part] }
      for edit each in added {
        var member = Members {}
        member.parse(edit each)
        @statements.push(Statement { line, action: :add, table, members: member, only_if_new })
      }
    }
  }
}

// Returns the name after a RENAME TO, if that comes next.
fn new_name(take reader: Reader) -> Name? {
  if not reader.eat_any(["rename to", "rename as"]) { return none }
  renamed = reader.table_name() catch _ { return none }
  renamed.name
}

// These begin clauses of PostgreSQL's and MySQL's ALTER TABLE, and go on as a column would.
const other_clauses: List<Str> = [
  "alter",
  "modify",
  "set",
  "reset",
  "enable",
  "disable",
  "no",
  "not",
  "of",
  "inherit",
  "default",
  "owner to",
  "validate constraint",
  "force row",
  "cluster on",
  "replica identity",
  "convert to",
  "order by",
  "character set",
  "charset",
  "collate",
  "with",
  "without",
]

// A column's name is followed by its type, where an option's is followed by a value or an =.
fn is_other_clause(part: Reader) -> Bool {
  second = part.rest.get(1) else return true
  second.kind == :string
    or second.matches("=")
    or second.text.to_int() is not none
    or other_clauses.any(start => part.sees(start))
}

fn Script.create_index(edit self, edit reader: Reader, is_unique: Bool) {
  line = reader.next_line()
  reader.eat_any(["clustered", "nonclustered"])
  if not is_unique {
    reader.eat_any(["columnstore", "fulltext", "spatial", "vector", "bitmap"])
  }

  if not reader.eat("index") { return }
  reader.eat("concurrently")
  only_if_new = reader.eat("if not exists")
  index: TableName? = if reader.sees("on") { none } else { reader.table_name() }
  _ = reader.until(["on"])
  if not reader.eat("on") { fail reader.expected("ON") }
  reader.eat("only")
  written = reader.lasting_table_name() else return

  // SQLite puts the database before the index's name, and never before its table's.
  table = written.in_schema_of(index else written)
  unique_columns: List<Name>? = if is_unique { members.wholly_indexed(edit reader) } else { none }
  var added = Members { indexes: [IndexDef { name: index?.name, unique_columns, only_if_new }] }
  if unique_columns is some(columns) {
    added.uniques.push(UniqueDef { line, columns, is_primary: false })
  }

  @statements.push(Statement { line, action: :add, table, members: added })
}

// This reads ALTER INDEX … RENAME too.
fn Script.drop_index(edit self, edit reader: Reader) {
  reader.eat("concurrently")
  if_exists = reader.eat("if exists")
  var parts = reader.split_at_commas()
  for edit part in parts {
    line = part.next_line()
    index = part.lasting_table_name() else continue
    if part.eat("on") {
      table = part.lasting_table_name() else continue
      @change(line, table)
      @statements.push(Statement { line, action: :drop_index_on, table: index })
    } else {
      action: Action = if new_name(part) is some(name) { :rename(name) } else { :drop_index }
      @statements.push(Statement { line, action, table: index, if_exists })
    }
  }
}

fn Script.drop_places(edit self, edit reader: Reader) {
  reader.eat("if exists")
  var parts = reader.split_at_commas()
  for edit part in parts {
    line = part.next_line()
    if part.sees_name() { @change_tables_in(line, part.table_name().name) }
  }
}

fn Script.alter_place(edit self, edit reader: Reader) {
  line = reader.next_line()
  if not reader.sees_name() { return }
  place = reader.name()
  if reader.eat_any(["rename", "modify name"]) {
    @change_tables_in(line, place)
  } else if reader.eat_any(["transfer object : :", "transfer"]) {
    @change(line, reader.table_name())
  }
}

fn Script.change_tables_in(edit self, line: Int, place: Name) {
  for table in @tables_in.swap_remove(place.text.lower_ascii()) else [] { @change(line, table) }
}

// SQL Server renames by `sp_rename 'dbo.orders.id', …`, where any of the parts may be the table.
fn Script.rename_by_procedure(edit self, words: [Token]) {
  path = words.first_where(word => word.kind == :string) else return
  for part in path.text.split('.') {
    text = part.trim_chars(ascii_set("'\"[]"))
    @change(path.line, TableName { qualifiers: [], name: Name { text, sql: text } })
  }
}
