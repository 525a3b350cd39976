import ./load
import ./outcome { schema_of }
import ./samples { Piece, Pieces, Runner, tables }
import ./schema { Schema }

test "a script means the same whatever is between its statements" (pieces: Pieces) {
  var plain = "{tables}", varied = "{tables}", may_take_columns = false
  for at, (joint, piece) in pieces {
    follows_table = at == 0 or pieces[at - 1].1 == :new_table
    if follows_table and joint is :space | :line and piece == :query { may_take_columns = true }
    plain.add(";\n{piece.sql}")
    varied.add("{joint.sql}{piece.sql}")
  }

  // In MySQL, a query straight after a table's list gives it columns, if a semicolon ends them
  // both.
  if may_take_columns and not pieces.any(each => each.0 == :batch) {
    expect listed_part(schema_of(varied)) == schema_of(plain)
  } else {
    expect schema_of(varied) == schema_of(plain)
  }
}

fn listed_part(schema: Schema?) -> Schema? {
  var listed = try schema
  for edit table in listed.tables { table.has_unlisted_columns = false }
  listed
}

test "a statement that only mentions a definition defines and drops nothing" {
  mention = each(
    "grant create table to ann",
    "revoke grant option for create table, drop table from ann",
    "show create table t",
    "alter publication news drop table t",
    "alter extension audit drop table t",
    "create procedure tidy() drop table t",
    "create event nightly on schedule every 1 day do drop table t",
  )
  expect load.from_sql("{tables}; {mention}") == load.from_sql(tables)
}

const additions: List<Str> = [
  "b int",
  "comment nvarchar(max) null",
  "owner int references t (a) on delete set null",
  "[set] [int] unique",
  "total as (a + 1)",
  "primary key (a)",
  "constraint k unique (a)",
  "foreign key (a) references t (a) on update cascade",
]

test "what ALTER TABLE adds is what CREATE TABLE would have, however it's listed" {
  first = each(0..additions.size)
  added = (additions[first..] + additions[..first]).first_items(each(1..=4)).join("|")
  (open, comma, close) = each(("", ", add ", ""), ("(", ", ", ")"), ("", ", ", ""))
  altered = "create table t (a int); alter table t add {open}{added.replace("|", comma)}{close}"
  created = "create table t (a int, {added.replace("|", ", ")})"
  expect load.from_sql(altered) == load.from_sql(created)
}

test "nothing else that comes after an ADD is taken for a column" {
  sql = "create table t (a int); alter table t add b int"
  rest = each(
    ", alter column a set not null",
    ", modify a bigint",
    ", owner to ann",
    ", validate constraint k, enable trigger all",
    ", algorithm = inplace",
    ", comment 'notes'",
    ", force",
    ", order by a, b desc",
    "\ninsert into t select 1 a, two b",
    "\nupdate t set a = 1, b = 2",
    "\ngrant select, insert on t to ann",
  )
  expect load.from_sql(sql + rest) == load.from_sql(sql)
}

// Returns how a query has to spell each table and column, and how many keys there are.
fn spellings(sql: Str) -> (List<Text>, Int) {
  schema = load.from_sql(sql).schema
  names = schema.tables.flat_map(table => [table.sql] + table.columns.map(column => column.sql))
  (names, schema.keys.size)
}

test "a name is read whole wherever it stands, whatever is in it or before it" {
  (name, gap) = each(
    (each("n#", "n#2", "n@x", "n$", "né"), each(" ", "\r\n", " \u{feff}", "/**/")),
    (each("[n]", "[n's]", "[n--]", "[n (]", `"n's"`, "`n's`"), each(" ", "")),
  )
  expect spellings("""
    create table{gap}{name} ({gap}{name} int primary key, a as (2*{gap}{name}), b int);
    alter table{gap}{name} add check (b = 1 or{gap}{name} = 2);
    alter table{gap}{name} add foreign key (b) references{gap}{name} ({gap}{name})
    """)
    == ([name, name, "a", "b"], 1)
}

test "no statement about a temporary table has any effect" {
  piece = each(Piece.all)
  prefix = each("#", "##")
  words =
    piece.sql.words().map(word => if word is "t" | "u" | "v" { "{prefix}t" } else { "{word}" })
  expect schema_of("{tables}; {words.join(" ")}") == schema_of(tables)
}

test "a table's drop is refused even beside a temporary table's" {
  expect schema_of("{tables}; drop table #t, u") is none
}

test "a drop or a rename is refused however it's run, but only after its table is defined" {
  change = each(Runner.all).of(
    each(
      "drop table u",
      "alter table u drop constraint k",
      "alter table u rename to w",
      "drop index k",
      "exec sp_rename 'u', 'w'",
    )
  )
  definitions = "{tables}; create unique index k on u (a)"
  expect load.from_sql("{definitions};\n{change}") fails Problem { line: 2, .. }
  expect load.from_sql("{change};\n{definitions}") == load.from_sql(definitions)
}

test "a key has a warning however it's run" {
  code = each(Runner.all).of("alter table t add foreign key (a) references p")
  loaded = load.from_sql("{tables};\n{code}")
  expect loaded.schema == schema_of(tables) and loaded.warnings.map(each => each.line) == [2]
}

test "a string that doesn't run with the file drops nothing" {
  sql = each(
    "insert into log values ('drop table t')",
    "update log set note = 'drop table t'",
    "comment on table t is 'drop table t'",
    "exec sp_addextendedproperty N'MS_Description', N'Never drop table t'",
    "do $$ begin raise notice 'drop table t'; end $$",
    "create function f() returns void as $$ begin execute 'drop table t'; end $$",
    "exec sp_executesql N'create procedure p as begin select 1;\ndrop table t; end'",
    "create definer = ann procedure p() prepare step from 'drop table t'",
    "exec('alter table ' + @name + ' drop constraint [k')",
  )
  expect load.from_sql("{tables}; {sql}") == load.from_sql(tables)
}

test "a schema's drop is noticed in the middle of a line" {
  change = "drop " + each("schema", "database") + " old"
  run = each("if 1 = 1 {change}", Runner.block.of(change))
  expect schema_of("create table old.t (a); {run}") is none
}

// The * in a change stands for the name of the table, or of a place that holds it.
test "whatever takes a table away is refused, and the same about another place is harmless" {
  (definition, place, change) = each(
    (
      "create table " + each("old.t", "shop.[OLD].t") + " (a)",
      "old",
      each("drop schema if exists other, * cascade", "alter schema * rename to new"),
    ),
    ("create table t (a)", each("public", "dbo"), "drop schema *"),
    (
      each("create table old.dbo.t (a)", "use old; create table t (a); use new"),
      "old",
      each("drop database *", "alter database * modify name = new"),
    ),
    (
      "create table old (a)",
      "old",
      each(
        "alter schema new transfer dbo.*",
        "alter schema new transfer object::*",
        "drop tables *",
        "drop foreign table *",
        "rename tables * to new",
        "alter ignore table * drop a",
        "alter foreign table * drop a",
      ),
    ),
  )
  script = "{definition};\n" + each("{change}", Runner.exec.of(change))
  expect load.from_sql(script.replace("*", place)) fails Problem { line: 2, .. }
  expect load.from_sql(script.replace("*", "elsewhere")) == load.from_sql(definition)
}

test "a routine has no effect, whatever is in its body and whichever batch it is" (body: Pieces) {
  head = each("create procedure", "CREATE OR ALTER FUNCTION", "alter trigger")
  code = body.map(((joint, piece)) => "{if joint == :batch { ";" } else { joint.sql }}{piece.sql}")
  var batches: List<Text> = [tables, Piece.new_key.sql]
  batches.insert(each(0..=2), "{head} r as begin select 1{code.join("")} end")
  expect schema_of(batches.join("\nGO\n")) == schema_of("{tables}; {Piece.new_key.sql}")
}

test "a routine ends at its semicolon in a file where go is never the command" {
  go = each(
    "/*\ngo\n*/",
    "select '\ngo\n'",
    "select a,\ngo\nfrom t",
    "copy languages from stdin;\ngo\n\\.",
    "DELIMITER go\nselect 1\ngo",
  )
  expect schema_of("create function f() returns int as 'select 1';\n{tables};\n{go}")
    == schema_of(tables)
}

// The * stands for the table's name.
const temporary_tables: List<Str> = [
  "create temp table * (a int)",
  "CREATE GLOBAL TEMPORARY TABLE other.* (a int)",
  "create local temp table if not exists * as select 1 a",
  "create or replace temporary table * (a int)",
  "create table pg_temp.* (a int)",
  "select 1 a into temp *",
  "with one as (select 1 a) select a into temporary table * from one",
  "create temp table w (a int); alter table w rename to *",
]

test "a temporary table is refused if a real one has its name, and else has no effect" {
  code = each(temporary_tables)
  temporary = each(code, Runner.block.of(code))
  real = "create table " + each("t (a int)", "shop.[T] (a int)", "t as select 1 a")
  sql = each("{real};\n{temporary}", "{temporary};\n{real}")
  expect load.from_sql(sql.replace("*", each("t", `"T"`))) fails Problem { line: 2, .. }
  expect schema_of(sql.replace("*", "v")) == schema_of(real)
}

test "SQL Server's #t isn't t, and a schema named temp holds real tables" {
  expect schema_of("{tables}; create table #t (a int); select a into temp from t")
    == schema_of(tables)
  expect schema_of("{tables}; select 1 merge into temp t using u on 1 = 1") == schema_of(tables)
  expect load.from_sql("{tables}; create table temp.t (a int)").schema.tables.size == 4
}

test "a table that takes more columns from a query is read as one with LIKE is, however it's written" {
  options = each("", "engine = InnoDB character set utf8", "with (fillfactor = 70)", "ignore")
  query = each(
    "select id from p",
    "((select id from p) union (select 1))",
    "with q as (select id from p) select * from q",
    "(with q as (select id from p) select * from q)",
    "table p",
    "values row(1)",
  )
  start = "{tables};\ncreate table c (a int references p"
  sql = "{start}) {options}{each(" ", "\n", " AS ")}{query};"
  expect load.from_sql(sql) == load.from_sql("{start}, like p)")
}

test "a query needs no semicolon after an AS, or in a MySQL file" {
  sql = "create table c (a int) " + each("as", "engine = InnoDB") + "\nselect 1 b"
  expect outcome.warned_lines(sql) == [1]
}

test "nothing else after a table's list gives it columns" {
  rest = each(
    each("as node", "stored as parquet", "with system versioning", "with (a = 1)", ")") + ";",
    "nested table a store as b;",
    "partition by list (a) (partition one values in (1));",
    "\ninsert into c select 1;",
    "\ntruncate table d;",
    "\nif exists (select 1) select 2;",
    "\ndeclare @v as table (b int);",
    "\nset @v = (select 1);",
    "\nselect 1",
    "\nselect 1;\nGO",
  )
  expect load.from_sql("create table c (a int) {rest}") == load.from_sql("create table c (a int)")
}
