import ./load
import ./outcome { schema_of }
import ./samples { Piece, Runner, tables }

const additions: List<Str> = [
  "b int",
  "comment nvarchar(max) null",
  "owner int references t (a) on delete set null",
  "[set] [int] unique",
  "total as (a + 1)",
  "primary key (a)",
  "constraint k unique (a)",
  "foreign key (a) references t (a) on update cascade",
]

test "what ALTER TABLE adds is what CREATE TABLE would have, however it's listed" {
  first = each(0..additions.size)
  added = (additions[first..] + additions[..first]).first_items(each(1..=4)).join("|")
  (open, comma, close) = each(("", ", add ", ""), ("(", ", ", ")"), ("", ", ", ""))
  altered = "create table t (a int); alter table t add {open}{added.replace("|", comma)}{close}"
  created = "create table t (a int, {added.replace("|", ", ")})"
  expect load.from_sql(altered) == load.from_sql(created)
}

test "nothing else that comes after an ADD is taken for a column" {
  sql = "create table t (a int); alter table t add b int"
  rest = each(
    ", alter column a set not null",
    ", modify a bigint",
    ", owner to ann",
    ", validate constraint k, enable trigger all",
    ", algorithm = inplace",
    ", comment 'notes'",
    ", force",
    ", order by a, b desc",
    "\ninsert into t select 1 a, two b",
    "\nupdate t set a = 1, b = 2",
    "\ngrant select, insert on t to ann",
  )
  expect load.from_sql(sql + rest) == load.from_sql(sql)
}

test "no statement about a temporary table has any effect" {
  piece = each(Piece.all)
  prefix = each("#", "##")
  words =
    piece.sql.words().map(word => if word is "t" | "u" | "v" { "{prefix}t" } else { "{word}" })
  expect schema_of("{tables}; {words.join(" ")}") == schema_of(tables)
}

test "a table's drop is refused even beside a temporary table's" {
  expect schema_of("{tables}; drop table #t, u") is none
}

test "a drop or a rename is refused however it's run, but only after its table is defined" {
  change = each(Runner.all).of(
    each(
      "drop table u",
      "alter table u drop constraint k",
      "alter table u rename to w",
      "drop index k",
      "exec sp_rename 'u', 'w'",
    )
  )
  definitions = "{tables}; create unique index k on u (a)"
  expect load.from_sql("{definitions};\n{change}") fails Problem { line: 2, .. }
  expect load.from_sql("{change};\n{definitions}") == load.from_sql(definitions)
}

test "a key has a warning however it's run" {
  code = each(Runner.all).of("alter table t add foreign key (a) references p")
  loaded = load.from_sql("{tables};\n{code}")
  expect loaded.schema == schema_of(tables) and loaded.warnings.map(each => each.line) == [2]
}

test "a string that doesn't run with the file drops nothing" {
  sql = each(
    "insert into log values ('drop table t')",
    "update log set note = 'drop table t'",
    "comment on table t is 'drop table t'",
    "exec sp_addextendedproperty N'MS_Description', N'Never drop table t'",
    "do $$ begin raise notice 'drop table t'; end $$",
    "create function f() returns void as $$ begin execute 'drop table t'; end $$",
    "exec sp_executesql N'create procedure p as begin select 1;\ndrop table t; end'",
    "create definer = ann procedure p() prepare step from 'drop table t'",
    "exec('alter table ' + @name + ' drop constraint [k')",
  )
  expect load.from_sql("{tables}; {sql}") == load.from_sql(tables)
}

// The * in a change stands for the name of the table, or of a place that holds it.
test "whatever takes a table away is refused, and the same about another place is harmless" {
  (definition, place, change) = each(
    (
      "create table " + each("old.t", "shop.[OLD].t") + " (a)",
      "old",
      each("drop schema if exists other, * cascade", "alter schema * rename to new"),
    ),
    ("create table t (a)", each("public", "dbo"), "drop schema *"),
    (
      each("create table old.dbo.t (a)", "use old; create table t (a); use new"),
      "old",
      each("drop database *", "alter database * modify name = new"),
    ),
    (
      "create table old (a)",
      "old",
      each(
        "alter schema new transfer dbo.*",
        "alter schema new transfer object::*",
        "drop tables *",
        "drop foreign table *",
        "rename tables * to new",
        "alter ignore table * drop a",
        "alter foreign table * drop a",
      ),
    ),
  )
  script = "{definition};\n" + each("{change}", Runner.exec.of(change))
  expect load.from_sql(script.replace("*", place)) fails Problem { line: 2, .. }
  expect load.from_sql(script.replace("*", "elsewhere")) == load.from_sql(definition)
}

// The * stands for the table's name.
const temporary_tables: List<Str> = [
  "create temp table * (a int)",
  "CREATE GLOBAL TEMPORARY TABLE other.* (a int)",
  "create local temp table if not exists * as select 1 a",
  "create or replace temporary table * (a int)",
  "create table pg_temp.* (a int)",
  "select 1 a into temp *",
  "with one as (select 1 a) select a into temporary table * from one",
  "create temp table w (a int); alter table w rename to *",
]

test "a temporary table is refused if a real one has its name, and else has no effect" {
  code = each(temporary_tables)
  temporary = each(code, Runner.block.of(code))
  real = "create table " + each("t (a int)", "shop.[T] (a int)", "t as select 1 a")
  sql = each("{real};\n{temporary}", "{temporary};\n{real}")
  expect load.from_sql(sql.replace("*", each("t", `"T"`))) fails Problem { line: 2, .. }
  expect schema_of(sql.replace("*", "v")) == schema_of(real)
}

test "SQL Server's #t isn't t, and a schema named temp holds real tables" {
  expect schema_of("{tables}; create table #t (a int); select a into temp from t")
    == schema_of(tables)
  expect schema_of("{tables}; select 1 merge into temp t using u on 1 = 1") == schema_of(tables)
  expect load.from_sql("{tables}; create table temp.t (a int)").schema.tables.size == 4
}

test "a table that takes more columns from a query is read as one with LIKE is, however it's written" {
  options = each("", "engine = InnoDB character set utf8", "with (fillfactor = 70)", "ignore")
  query = each(
    "select id from p",
    "((select id from p) union (select 1))",
    "with q as (select id from p) select * from q",
    "(with q as (select id from p) select * from q)",
    "table p",
    "values row(1)",
  )
  start = "{tables};\ncreate table c (a int references p"
  sql = "{start}) {options}{each(" ", "\n", " AS ")}{query};"
  expect load.from_sql(sql) == load.from_sql("{start}, like p)")
}

test "a query needs no semicolon after an AS, or in a MySQL file" {
  sql = "create table c (a int) " + each("as", "engine = InnoDB") + "\nselect 1 b"
  expect outcome.warned_lines(sql) == [1]
}

test "nothing else after a table's list gives it columns" {
  rest = each(
    each("as node", "stored as parquet", "with system versioning", "with (a = 1)", ")") + ";",
    "nested table a store as b;",
    "partition by list (a) (partition one values in (1));",
    "\ninsert into c select 1;",
    "\ntruncate table d;",
    "\nif exists (select 1) select 2;",
    "\ndeclare @v as table (b int);",
    "\nset @v = (select 1);",
    "\nselect 1",
    "\nselect 1;\nGO",
  )
  expect load.from_sql("create table c (a int) {rest}") == load.from_sql("create table c (a int)")
}
