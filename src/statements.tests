import ./load
import ./outcome
import ./samples { Runner, tables }

const additions: List<Str> = [
  "b int",
  "comment nvarchar(max) null",
  "owner int references t (a) on delete set null",
  "[set] [int] unique",
  "total as (a + 1)",
  "primary key (a)",
  "constraint k unique (a)",
  "foreign key (a) references t (a) on update cascade",
]

test "what ALTER TABLE adds is what CREATE TABLE would have, however it's listed" {
  first = each(0..additions.size)
  added = (additions[first..] + additions[..first]).first_items(each(1..=4)).join("|")
  (open, comma, close) = each(("", ", add ", ""), ("(", ", ", ")"), ("", ", ", ""))
  altered = "create table t (a int); alter table t add {open}{added.replace("|", comma)}{close}"
  created = "create table t (a int, {added.replace("|", ", ")})"
  expect load.from_sql(altered) == load.from_sql(created)
}

test "nothing else that comes after an ADD is taken for a column" {
  sql = "create table t (a int); alter table t add b int"
  rest = each(
    ", alter column a set not null",
    ", modify a bigint",
    ", owner to ann",
    ", validate constraint k, enable trigger all",
    ", algorithm = inplace",
    ", comment 'notes'",
    ", force",
    ", order by a, b desc",
    "\ninsert into t select 1 a, two b",
    "\nupdate t set a = 1, b = 2",
    "\ngrant select, insert on t to ann",
  )
  expect load.from_sql(sql + rest) == load.from_sql(sql)
}

// The * in a change stands for the name of the table, or of a place that holds it.
test "whatever takes a table away is refused, and the same about another place is harmless" {
  (definition, place, change) = each(
    (
      "create table " + each("old.t", "shop.[OLD].t") + " (a)",
      "old",
      each("drop schema if exists other, * cascade", "alter schema * rename to new"),
    ),
    ("create table t (a)", each("public", "dbo"), "drop schema *"),
    (
      each("create table old.dbo.t (a)", "use old; create table t (a); use new"),
      "old",
      each("drop database *", "alter database * modify name = new"),
    ),
    (
      "create table old (a)",
      "old",
      each(
        "alter schema new transfer dbo.*",
        "alter schema new transfer object::*",
        "drop tables *",
        "drop foreign table *",
        "rename tables * to new",
        "alter ignore table * drop a",
        "alter foreign table * drop a",
      ),
    ),
  )
  script = "{definition};\n" + each("{change}", Runner.exec.of(change))
  expect load.from_sql(script.replace("*", place)) fails Problem { line: 2, .. }
  expect load.from_sql(script.replace("*", "elsewhere")) == load.from_sql(definition)
}

test "a table that takes more columns from a query is read as one with LIKE is, however it's written" {
  options = each("", "engine = InnoDB character set utf8", "with (fillfactor = 70)", "ignore")
  query = each(
    "select id from p",
    "((select id from p) union (select 1))",
    "with q as (select id from p) select * from q",
    "(with q as (select id from p) select * from q)",
    "table p",
    "values row(1)",
  )
  start = "{tables};\ncreate table c (a int references p"
  sql = "{start}) {options}{each(" ", "\n", " AS ")}{query};"
  expect load.from_sql(sql) == load.from_sql("{start}, like p)")
}

test "a query needs no semicolon after an AS, or in a MySQL file" {
  sql = "create table c (a int) " + each("as", "engine = InnoDB") + "\nselect 1 b"
  expect outcome.warned_lines(sql) == [1]
}

test "nothing else after a table's list gives it columns" {
  rest = each(
    each("as node", "stored as parquet", "with system versioning", "with (a = 1)", ")") + ";",
    "nested table a store as b;",
    "partition by list (a) (partition one values in (1));",
    "\ninsert into c select 1;",
    "\ntruncate table d;",
    "\nif exists (select 1) select 2;",
    "\ndeclare @v as table (b int);",
    "\nset @v = (select 1);",
    "\nselect 1",
    "\nselect 1;\nGO",
  )
  expect load.from_sql("create table c (a int) {rest}") == load.from_sql("create table c (a int)")
}
