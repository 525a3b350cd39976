import ./load
import ./outcome { a_to_b, schema_of }
import ./samples { Piece, Runner, table_a, table_b, tables }

test "a unique index on a temporary table doesn't count for the real one of that name" {
  lines: List<Str> = [
    table_a,
    table_b,
    "create temp table b(a_id int);",
    "create unique index on b(a_id);",
  ]
  expect a_to_b(lines) fails Problem { line: 3, .. }
}

test "no statement about a temporary table has any effect" {
  piece = each(Piece.all)
  prefix = each("#", "##")
  words =
    piece.sql.words().map(word => if word is "t" | "u" | "v" { "{prefix}t" } else { "{word}" })
  expect schema_of("{tables}; {words.join(" ")}") == schema_of(tables)
}

test "a table's drop is refused even beside a temporary table's" {
  expect schema_of("{tables}; drop table #t, u") is none
}

// The * stands for the table's name.
const temporary_tables: List<Str> = [
  "create temp table * (a int)",
  "CREATE GLOBAL TEMPORARY TABLE other.* (a int)",
  "create local temp table if not exists * as select 1 a",
  "create or replace temporary table * (a int)",
  "create table pg_temp.* (a int)",
  "select 1 a into temp *",
  "with one as (select 1 a) select a into temporary table * from one",
  "create temp table w (a int); alter table w rename to *",
]

test "a temporary table is refused if a real one has its name, and else has no effect" {
  code = each(temporary_tables)
  temporary = each(code, Runner.block.of(code))
  real = "create table " + each("t (a int)", "shop.[T] (a int)", "t as select 1 a")
  sql = each("{real};\n{temporary}", "{temporary};\n{real}")
  expect load.from_sql(sql.replace("*", each("t", `"T"`))) fails Problem { line: 2, .. }
  expect schema_of(sql.replace("*", "v")) == schema_of(real)
}

test "SQL Server's #t isn't t, and a schema named temp holds real tables" {
  expect schema_of("{tables}; create table #t (a int); select a into temp from t")
    == schema_of(tables)
  expect schema_of("{tables}; select 1 merge into temp t using u on 1 = 1") == schema_of(tables)
  expect load.from_sql("{tables}; create table temp.t (a int)").schema.tables.size == 4
}

test "dropping a temporary table doesn't get the file refused" {
  expect load.from_sql("create table t (a); create table #b (x); drop table #b").schema.tables.size
    == 1
}
