// These tests draw many ways to write one script, which all have to give the same schema.
import ./load
import ./outcome
import ./schema { Schema }

const tables = "create table p (id int primary key); create table t (a int); create table u (a int)"

table Piece          | sql: Str {
  new_table          | "create table v (a int references p, b int unique)"
  new_column         | "alter table t add b int"
  new_key            | "alter table u add constraint k foreign key (a) references p (id)"
  new_unique         | "alter table t add unique (a)"
  new_index          | "create unique index k on u (a)"
  partial_index      | "create unique index live on t (a) where a > 0"
  plain_index        | "create index plain on t (a)"
  dropped_table      | "drop table u"
  dropped_index      | "drop index k on u"
  dropped_constraint | "alter table u drop constraint k"
  query              | "select a, id from t, p where a = id"
  privilege          | "grant create table, alter to ann"
}

// SQL Server accepts any of these between two statements.
table Joint | sql: Str {
  semicolon | ";"
  space     | " "
  line      | "\n"
  batch     | "\nGO\n"
  condition | "\nif not exists (select 1 from sys.objects where name = 'k') "
  block     | " if 1 = 1 begin "
}

// Returns none if the script is refused.
fn schema_of(sql: Str) -> Schema? {
  loaded = load.from_sql(sql) catch _ { return none }
  loaded.schema
}

type Pieces = List<(Joint, Piece)> where it.size <= 5

test "a script means the same whatever is between its statements" (pieces: Pieces) {
  var plain = "{tables}", varied = "{tables}", may_take_columns = false
  for at, (joint, piece) in pieces {
    follows_table = at == 0 or pieces[at - 1].1 == :new_table
    if follows_table and joint is :space | :line and piece == :query { may_take_columns = true }
    plain.add(";\n{piece.sql}")
    varied.add("{joint.sql}{piece.sql}")
  }

  // In MySQL, a query straight after a table's list gives it columns, if a semicolon ends them
  // both.
  if may_take_columns and not pieces.any(each => each.0 == :batch) {
    expect listed_part(schema_of(varied)) == schema_of(plain)
  } else {
    expect schema_of(varied) == schema_of(plain)
  }
}

fn listed_part(schema: Schema?) -> Schema? {
  var listed = try schema
  for edit table in listed.tables { table.has_unlisted_columns = false }
  listed
}

test "a statement that only mentions a definition defines and drops nothing" {
  mention = each(
    "grant create table to ann",
    "revoke grant option for create table, drop table from ann",
    "show create table t",
    "alter publication news drop table t",
    "alter extension audit drop table t",
    "create procedure tidy() drop table t",
    "create event nightly on schedule every 1 day do drop table t",
  )
  expect load.from_sql("{tables}; {mention}") == load.from_sql(tables)
}

const additions: List<Str> = [
  "b int",
  "comment nvarchar(max) null",
  "owner int references t (a) on delete set null",
  "[set] [int] unique",
  "total as (a + 1)",
  "primary key (a)",
  "constraint k unique (a)",
  "foreign key (a) references t (a) on update cascade",
]

test "what ALTER TABLE adds is what CREATE TABLE would have, however it's listed" {
  first = each(0..additions.size)
  added = (additions[first..] + additions[..first]).first_items(each(1..=4)).join("|")
  (open, comma, close) = each(("", ", add ", ""), ("(", ", ", ")"), ("", ", ", ""))
  altered = "create table t (a int); alter table t add {open}{added.replace("|", comma)}{close}"
  created = "create table t (a int, {added.replace("|", ", ")})"
  expect load.from_sql(altered) == load.from_sql(created)
}

test "nothing else that comes after an ADD is taken for a column" {
  sql = "create table t (a int); alter table t add b int"
  rest = each(
    ", alter column a set not null",
    ", modify a bigint",
    ", owner to ann",
    ", validate constraint k, enable trigger all",
    ", algorithm = inplace",
    ", comment 'notes'",
    ", force",
    ", order by a, b desc",
    "\ninsert into t select 1 a, two b",
    "\nupdate t set a = 1, b = 2",
    "\ngrant select, insert on t to ann",
  )
  expect load.from_sql(sql + rest) == load.from_sql(sql)
}

// Returns how a query has to spell each table and column, and how many keys there are.
fn spellings(sql: Str) -> (List<Text>, Int) {
  schema = load.from_sql(sql).schema
  names = schema.tables.flat_map(table => [table.sql] + table.columns.map(column => column.sql))
  (names, schema.keys.size)
}

test "a name is read whole wherever it stands, whatever is in it or before it" {
  (name, gap) = each(
    (each("n#", "n#2", "n@x", "n$", "né"), each(" ", "\r\n", " \u{feff}", "/**/")),
    (each("[n]", "[n's]", "[n--]", "[n (]", `"n's"`, "`n's`"), each(" ", "")),
  )
  expect spellings("""
    create table{gap}{name} ({gap}{name} int primary key, a as (2*{gap}{name}), b int);
    alter table{gap}{name} add check (b = 1 or{gap}{name} = 2);
    alter table{gap}{name} add foreign key (b) references{gap}{name} ({gap}{name})
    """)
    == ([name, name, "a", "b"], 1)
}

test "no statement about a temporary table has any effect" {
  piece = each(Piece.all)
  prefix = each("#", "##")
  words =
    piece.sql.words().map(word => if word is "t" | "u" | "v" { "{prefix}t" } else { "{word}" })
  expect schema_of("{tables}; {words.join(" ")}") == schema_of(tables)
}

test "a table's drop is refused even beside a temporary table's" {
  expect schema_of("{tables}; drop table #t, u") is none
}

// The ways to have the database run some code.
type Runner =
  | block
  | quoted_block
  | nested
  | exec
  | after_create
  | executesql
  | variable
  | selected
  | prepared

fn Runner.of(self, code: Str) -> Text {
  string = "'{code.replace("'", "''")}'"
  match self {
    :block => "do $$ begin if true then {code}; end if; end $$"
    :quoted_block => "do language plpgsql 'begin {code.replace("'", "''")}; end'"
    :nested => "do $body$ declare n int; begin\n execute {string}; end $body$"
    :exec => "if 1 = 1 exec({string})"
    :after_create => "create index plain on t (a) exec({string})"
    :executesql => "exec sp_executesql N{string}"
    :variable => "if 1 = 1 set @sql = {string}"
    :selected => "select @sql = N{string}"
    :prepared => "prepare step from {string}"
  }
}

test "a drop or a rename is refused however it's run, but only after its table is defined" {
  change = each(Runner.all).of(
    each(
      "drop table u",
      "alter table u drop constraint k",
      "alter table u rename to w",
      "drop index k",
      "exec sp_rename 'u', 'w'",
    )
  )
  definitions = "{tables}; create unique index k on u (a)"
  expect load.from_sql("{definitions};\n{change}") fails Problem { line: 2, .. }
  expect load.from_sql("{change};\n{definitions}") == load.from_sql(definitions)
}

test "a key has a warning however it's run" {
  code = each(Runner.all).of("alter table t add foreign key (a) references p")
  loaded = load.from_sql("{tables};\n{code}")
  expect loaded.schema == schema_of(tables) and loaded.warnings.map(each => each.line) == [2]
}

test "a string that doesn't run with the file drops nothing" {
  sql = each(
    "insert into log values ('drop table t')",
    "update log set note = 'drop table t'",
    "comment on table t is 'drop table t'",
    "exec sp_addextendedproperty N'MS_Description', N'Never drop table t'",
    "do $$ begin raise notice 'drop table t'; end $$",
    "create function f() returns void as $$ begin execute 'drop table t'; end $$",
    "exec sp_executesql N'create procedure p as begin select 1;\ndrop table t; end'",
    "create definer = ann procedure p() prepare step from 'drop table t'",
    "exec('alter table ' + @name + ' drop constraint [k')",
  )
  expect load.from_sql("{tables}; {sql}") == load.from_sql(tables)
}

test "a schema's drop is noticed in the middle of a line" {
  change = "drop " + each("schema", "database") + " old"
  run = each("if 1 = 1 {change}", Runner.block.of(change))
  expect schema_of("create table old.t (a); {run}") is none
}

// The * in a change stands for the name of the table, or of a place that holds it.
test "whatever takes a table away is refused, and the same about another place is harmless" {
  (definition, place, change) = each(
    (
      "create table " + each("old.t", "shop.[OLD].t") + " (a)",
      "old",
      each("drop schema if exists other, * cascade", "alter schema * rename to new"),
    ),
    ("create table t (a)", each("public", "dbo"), "drop schema *"),
    (
      each("create table old.dbo.t (a)", "use old; create table t (a); use new"),
      "old",
      each("drop database *", "alter database * modify name = new"),
    ),
    (
      "create table old (a)",
      "old",
      each(
        "alter schema new transfer dbo.*",
        "alter schema new transfer object::*",
        "drop tables *",
        "drop foreign table *",
        "rename tables * to new",
        "alter ignore table * drop a",
        "alter foreign table * drop a",
      ),
    ),
  )
  script = "{definition};\n" + each("{change}", Runner.exec.of(change))
  expect load.from_sql(script.replace("*", place)) fails Problem { line: 2, .. }
  expect load.from_sql(script.replace("*", "elsewhere")) == load.from_sql(definition)
}

// What MySQL allows in a string. The ' stands for the string's own quote.
table Fragment  | sql: Str {
  letter        | "s"
  escaped_quote | `\'`
  doubled_quote | "''"
  backslash     | `\\`
  dashes        | "-- "
  line_break    | "\n"
}

type Fragments = List<Fragment> where it.size <= 3

fn mysql_string(fragments: [Fragment], quote: Str) -> Text {
  "'{fragments.map(fragment => fragment.sql).join("")}'".replace("'", quote)
}

test "whatever strings are around a MySQL key, it's kept, or the user is told" (
  before: Fragments,
  after: Fragments,
) {
  quote = each("'", "\"")
  rest = each(", y text default {mysql_string(after, quote)}", " -- it{quote}s\n")
  sql =
    "{tables}; create table c (x text default {mysql_string(before, quote)}, b references p{rest})"
  marked = load.from_sql(each("", "\u{feff}") + "/*!40101 */\n{sql}")
  expect marked.schema.keys.size == 1 and marked.warnings.is_empty()

  unmarked = load.from_sql(sql) catch _ { return }
  expect unmarked.schema.keys.size == 1 or not unmarked.warnings.is_empty()
}

test "only the first string that ends in an odd number of backslashes has a warning" {
  first = each(0..=4)
  second = each(0..=3)
  sql = "select 1,\n'a\n{`\`.repeat(first)}';\ninsert into t values (N'{`\`.repeat(second)}')"
  expect outcome.warned_lines(sql)
    == if first % 2 == 1 { [2] } else if second % 2 == 1 { [4] } else { [] }
}

test "a backslash that can't hide a key has no warning" {
  harmless = each(`select 'a\b', E'\'', E'\\', $$\$$`, `select 'a\''b'`, `-- '\'`, `/* '\' */`)
  expect outcome.warned_lines(
    "{tables}; {harmless}\n; alter table t add foreign key (a) references p"
  ) == []
}

test "a string may end in a backslash just while standard_conforming_strings is on" {
  start = each("SET", "set session") + " standard_conforming_strings " + each("=", "to")
  on = "{start} {each("on", "'ON'", "true")};"
  string = `select 'C:\';`
  expect outcome.warned_lines("{on} {string}") == []
  expect outcome.warned_lines(
    each(
      "{string} {on}",
      "/* {on} */ {string}",
      "{on} {start} off; {string}",
      "set x = on; {string}",
    )
  ) == [1]
}

test "whichever part of a key MySQL would run from a comment, the comment has a warning" {
  words = "alter table t add foreign key (a) references p (id)".words().list()
  first = each(0..=7)
  end = each(8..=words.size)
  open = each("/*!", "/*!40000", "/*M!100100") + each("", " ", "\n")
  hidden = words[first..end].join(each(" ", "\n")).upper_ascii()
  comment = "{open}{hidden}*/"

  // The key is only complete with the comment, so without it the statement may be refused.
  loaded = load.from_sql(
    "{tables};\n{words[..first].join(" ")} {comment} {words[end..].join(" ")}"
  ) catch _ {
    return
  }

  expect loaded.schema.keys.is_empty() and loaded.warnings.map(each => each.line) == [2]
}

test "each such comment has one warning, wherever it stands" {
  comment = "/*!50000 references p,\nb int references p */"
  start = each("", "/*!40101 */ ")
  expect outcome.warned_lines("{start}{tables}; create table c (a int {comment});\n {comment}")
    == [1, 3]
}

test "no other comment has a warning" {
  comment = each(
    "/* references p */",
    "-- /*!40000 references p */",
    "/* /*!40000 references p */ */",
    "select '/*!40000 references p */'",
    "/*!40000 "
      + each("preferences", "job_references", "references2", "references$", "éreferences")
      + " */",
  )
  expect outcome.warned_lines("{tables};\n{comment}") == []
}

test "a routine has no effect, whatever is in its body and whichever batch it is" (body: Pieces) {
  head = each("create procedure", "CREATE OR ALTER FUNCTION", "alter trigger")
  code = body.map(((joint, piece)) => "{if joint == :batch { ";" } else { joint.sql }}{piece.sql}")
  var batches: List<Text> = [tables, Piece.new_key.sql]
  batches.insert(each(0..=2), "{head} r as begin select 1{code.join("")} end")
  expect schema_of(batches.join("\nGO\n")) == schema_of("{tables}; {Piece.new_key.sql}")
}

test "a routine ends at its semicolon in a file where go is never the command" {
  go = each(
    "/*\ngo\n*/",
    "select '\ngo\n'",
    "select a,\ngo\nfrom t",
    "copy languages from stdin;\ngo\n\\.",
    "DELIMITER go\nselect 1\ngo",
  )
  expect schema_of("create function f() returns int as 'select 1';\n{tables};\n{go}")
    == schema_of(tables)
}

// The * stands for the table's name.
const temporary_tables: List<Str> = [
  "create temp table * (a int)",
  "CREATE GLOBAL TEMPORARY TABLE other.* (a int)",
  "create local temp table if not exists * as select 1 a",
  "create or replace temporary table * (a int)",
  "create table pg_temp.* (a int)",
  "select 1 a into temp *",
  "with one as (select 1 a) select a into temporary table * from one",
  "create temp table w (a int); alter table w rename to *",
]

test "a temporary table is refused if a real one has its name, and else has no effect" {
  code = each(temporary_tables)
  temporary = each(code, Runner.block.of(code))
  real = "create table " + each("t (a int)", "shop.[T] (a int)", "t as select 1 a")
  sql = each("{real};\n{temporary}", "{temporary};\n{real}")
  expect load.from_sql(sql.replace("*", each("t", `"T"`))) fails Problem { line: 2, .. }
  expect schema_of(sql.replace("*", "v")) == schema_of(real)
}

test "SQL Server's #t isn't t, and a schema named temp holds real tables" {
  expect schema_of("{tables}; create table #t (a int); select a into temp from t")
    == schema_of(tables)
  expect schema_of("{tables}; select 1 merge into temp t using u on 1 = 1") == schema_of(tables)
  expect load.from_sql("{tables}; create table temp.t (a int)").schema.tables.size == 4
}

// A model of how PostgreSQL names, skips, renames and drops indexes. Each table has x and y.
table Holder | sql: Str   | schema: Str | bare: Str {
  t          | "t"        | "public"    | "t"
  public_t   | "public.t" | "public"    | "t"
  u          | "u"        | "public"    | "u"
  s_t        | "s.t"      | "s"         | "t"
}

type IndexName = k | j | t_x_idx  // The database gives the last to an unnamed index on t (x).
type Field = x | y

data Creation { name: IndexName?, on: Holder, field: Field, is_unique: Bool, only_if_new: Bool }

// In a drop or a renaming, the index is qualified as the target is.
type Migration =
  | create(Creation)
  | drop(Holder, IndexName)
  | rename(Holder, IndexName, IndexName, Bool)

type Migrations = List<Migration> where it.size <= 6

data LiveIndex { line: Int, name: Text, is_named_by_file: Bool, made: Creation }

type Database {
  indexes: List<LiveIndex> = [],
  // A file that drops or renames one of these is refused.
  named_uniques: List<IndexName> = [],
  may_be_refused: Bool = false,
}

fn Database.find(self, schema: Str, name: Str) -> Size? {
  @indexes.find_where(index => index.made.on.schema == schema and index.name == name)
}

// Returns the statement, or none if it's an error or is outside the limits that README.md gives.
fn Database.run(edit self, line: Int, migration: Migration) -> Text? {
  match migration {
    :create(made) => @create(line, made)
    :drop(place, name) => {
      if @find(place.schema, name.name) is some(at) { _ = @indexes.remove(at) }
      "drop index if exists {@reference(place, name)}"
    }
    :rename(place, name, new_name, as_table) => {
      at = try @find(place.schema, name.name)
      if @find(place.schema, new_name.name) is not none { return none }
      @indexes[at] = LiveIndex { ..@indexes[at], name: new_name.name, is_named_by_file: true }
      kind = if as_table { "table" } else { "index" }
      "alter {kind} {@reference(place, name)} rename to {new_name.name}"
    }
  }
}

fn Database.reference(edit self, place: Holder, name: IndexName) -> Text {
  if @named_uniques.has(name) { @may_be_refused = true }
  place.sql.trim_suffix(place.bare) + name.name
}

fn Database.create(edit self, line: Int, made: Creation) -> Text? {
  start = if made.is_unique { "create unique index" } else { "create index" }
  end = "on {made.on.sql} ({made.field.name})"
  name = made.name else {
    var given = "{made.on.bare}_{made.field.name}_idx"
    while @find(made.on.schema, given) is not none { given.add("1") }
    @indexes.push(LiveIndex { line, name: given, is_named_by_file: false, made })
    return "{start} {end}"
  }

  if @find(made.on.schema, name.name) is some(at) {
    if not (made.only_if_new and @indexes[at].is_named_by_file) { return none }
  } else {
    @indexes.push(LiveIndex { line, name: name.name, is_named_by_file: true, made })
    if made.is_unique { @named_uniques.push(name) }
  }

  "{start} {if made.only_if_new { "if not exists" } else { "" }} {name.name} {end}"
}

// A unique index counts only if the database has it. One that it has counts, unless it has no name
// and has a warning.
fn check_migrations(migrations: [Migration]) {
  var database = Database {}
  var lines: List<Text> = ["create table t (x, y); create table u (x, y); create table s.t (x, y)"]
  for migration in migrations {
    if database.run(lines.size + 1, migration) is some(sql) { lines.push(sql) }
  }

  loaded = load.from_sql(lines.join(";\n")) catch _ {
    expect database.may_be_refused
    return
  }

  for at, target in [Holder.t, Holder.u, Holder.s_t] {
    table = loaded.schema.tables[at]
    counted = table.uniques.map(unique => table.column_names(unique.columns))
    live = database.indexes.filter(index => {
      index.made.is_unique
        and index.made.on.schema == target.schema
        and index.made.on.bare == target.bare
    })

    expect counted.all(column => live.any(index => index.made.field.name == column))
    for index in live {
      is_warned = loaded.warnings.any(warning => warning.line == index.line)
      expect counted.has(index.made.field.name) or (index.made.name is none and is_warned)
    }
  }
}

test "only the unique indexes that a database ends up with count" (migrations: Migrations) {
  check_migrations(migrations)
}

// Drawn steps seldom line up on one name, so this tries every short history of a few that do.
test "the same holds for every history of four steps about one table" {
  plain = Creation { name: :k, on: :t, field: :x, is_unique: false, only_if_new: true }
  unique = Creation { ..plain, is_unique: true }
  steps: List<Migration> = [
    :create(plain),
    :create(unique),
    :create(Creation { ..unique, name: none }),
    :create(Creation { ..plain, name: :t_x_idx }),
    :drop(:t, :k),
    :drop(:public_t, :t_x_idx),
    :rename(:t, :k, :t_x_idx, true),
    :rename(:t, :t_x_idx, :k, false),
  ]
  for a in steps {
    for b in steps {
      for c in steps {
        for d in steps { check_migrations([a, b, c, d]) }
      }
    }
  }
}

// Returns whether x is unique in t, and the line of each warning. `above` is on line 2.
fn after_names(
  above: Str,
  last: Str = "create unique index if not exists k on t (x)",
) -> (Bool, List<Int>) {
  loaded = load.from_sql(
    "create table t (x, y); create table u (x); create table s.v (x);\n{above};\n{last}"
  )
  (
    loaded.schema.tables[0].uniques.any(unique => unique.columns == [0]),
    loaded.warnings.map(each => each.line),
  )
}

test "an index takes its name however it's made" {
  above = each(
    "create "
      + each("", "nonclustered ", "fulltext ")
      + "index "
      + each("k", "[K]")
      + " on public.u (x)",
    "create unique index k on "
      + each("u (x)", "t (y)", "t (x, y)", "t (lower(x))", "t (x) where y"),
    "create index j on u (x); alter index j rename to k",
    "create index k on u (x); create index k on v (x); drop index s.k",
    "create index k on u (x); create temp table w (x); create index k on w (x); drop index k",
    Runner.block.of("create index k on u (x)"),
  )
  expect after_names(above) == (false, [3])
}

test "a name is free after a drop or a renaming, and in another schema" {
  above = each(
    "create index k on u (x); "
      + each("drop index k", "drop index if exists public.K", "alter table k rename to j"),
    "create index k on u (x); " + Runner.block.of("drop index k"),
    "create index k on v (x)",
    "create temp table w (x); create index k on w (x)",
    "create index on",
  )
  expect after_names(above) == (true, [])
}

test "the same unique index again has no warning" {
  above = "create unique index K on public.T (\"X\")"
  expect after_names(each(above, Runner.block.of(above))) == (true, [])
  expect after_names(
    "create unique index k on t (x, y)",
    "create unique index if not exists k on t (y, x)",
  ) == (false, [])
}

test "dropping the index that had the name doesn't get the file refused" {
  index = "create unique index if not exists k on v (x)"
  loaded = load.from_sql(
    "create table s.v (x); create index k on s.v (x);\n{index};\ndrop index k; {index}"
  )
  expect loaded.schema.tables[0].uniques.size == 1 and loaded.warnings.map(each => each.line) == [2]
}

test "a unique index's drop is refused, though a view has an index of that name" {
  expect schema_of(
    "{tables}; create unique index k on t (a); create unique index k on s.view (a); drop index k"
  ) is none
}

const unnamed_index = "create unique index on t (x)"

test "each unnamed index has one warning, however an unknown name is dropped or renamed" {
  code = each(
    "drop index concurrently if exists other, s.t_x_idx",
    "drop index t_x_idx on w",
    "alter " + each("index", "table") + " t_x_idx rename to k",
    "create index k on v (x); drop index public.k",
  )
  last = each(code, Runner.exec.of(code))
  expect after_names("{unnamed_index};\ncreate unique index on v (x)", "{last}; drop index j")
    == (false, [2, 3])
  expect after_names("{unnamed_index};\ncreate unique index on v (x)", last) == (false, [2, 3])
  expect after_names(last, unnamed_index) == (true, [])
}

test "a name that the file defines leaves the unnamed indexes alone" {
  last = each(
    "create "
      + each("index k on u (x)", "index k on t (lower(x))")
      + "; drop index "
      + each("k", "public.K"),
    "create unique index k on t (y) where x; drop index k",
    "create index k on u (x); drop index k; drop index if exists k",
    "create index k on u (x); alter index k rename to j; drop index j",
    "create index k on v (x); drop index s.k",
    "create temp table w (x); alter table w rename to z",
    "create temp table w (x); create index k on w (x); drop index k",
  )
  expect after_names(unnamed_index, last) == (true, [])
}

test "a name that's defined in another schema may still be the default schema's unnamed index" {
  above = "{unnamed_index};\ncreate unique index on v (x); create index t_x_idx on v (x)"
  expect after_names(above, "drop index t_x_idx") == (false, [2])
}

test "an index that's a part of a table takes its name too" {
  member = each(
    each("key", "index", "fulltext key", "unique", "unique key", "unique index") + " k (x)",
    "constraint k "
      + each("unique (x)", "primary key (x)", "unique (lower(x))", "exclude using gist (x with =)"),
    "constraint j unique key k (x)",
    "index k unique (x)",
    "z int constraint k unique",
  )
  above = each("create table w (x, {member})", "alter table u add {member}")
  expect after_names(above) == (false, [3])
}

test "a constraint that makes no index takes no name" {
  member = each("constraint k check (x > 0)", "z int constraint k not null unique", "key j (x)")
  expect after_names("create table w (x, {member})") == (true, [])
  expect after_names("create table if not exists u (x, key k (x))") == (true, [])
}

test "a constraint's index can be renamed, and only its table can drop it" {
  above = "alter table u add constraint k primary key (x)"
  expect after_names("{above}; drop index if exists k") == (false, [3])
  expect after_names("{above}; {unnamed_index}", "alter index k rename to j") == (true, [])
  expect after_names("{above}; alter index k rename to j") == (true, [])
}

test "MariaDB's ADD UNIQUE INDEX IF NOT EXISTS is skipped as CREATE's is" {
  last = "alter table t add unique index if not exists k (x)"
  expect after_names("alter table t add index {each("", "if not exists")} k (y)", last)
    == (false, [3])
  expect after_names(each(last, "alter table t add index j (y)"), last) == (true, [])
}

test "a table that takes more columns from a query is read as one with LIKE is, however it's written" {
  options = each("", "engine = InnoDB character set utf8", "with (fillfactor = 70)", "ignore")
  query = each(
    "select id from p",
    "((select id from p) union (select 1))",
    "with q as (select id from p) select * from q",
    "(with q as (select id from p) select * from q)",
    "table p",
    "values row(1)",
  )
  start = "{tables};\ncreate table c (a int references p"
  sql = "{start}) {options}{each(" ", "\n", " AS ")}{query};"
  expect load.from_sql(sql) == load.from_sql("{start}, like p)")
}

test "a query needs no semicolon after an AS, or in a MySQL file" {
  sql = "create table c (a int) " + each("as", "engine = InnoDB") + "\nselect 1 b"
  expect outcome.warned_lines(sql) == [1]
}

test "nothing else after a table's list gives it columns" {
  rest = each(
    each("as node", "stored as parquet", "with system versioning", "with (a = 1)", ")") + ";",
    "nested table a store as b;",
    "partition by list (a) (partition one values in (1));",
    "\ninsert into c select 1;",
    "\ntruncate table d;",
    "\nif exists (select 1) select 2;",
    "\ndeclare @v as table (b int);",
    "\nset @v = (select 1);",
    "\nselect 1",
    "\nselect 1;\nGO",
  )
  expect load.from_sql("create table c (a int) {rest}") == load.from_sql("create table c (a int)")
}
