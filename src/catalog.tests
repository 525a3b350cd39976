import ./load
import ./outcome { a_to_b, table_of }
import ./samples { Runner, table_a, table_b }
import ./schema { Unique }

test "a table is defined once" {
  expect load.from_sql("create table t (a);\ncreate table T (b)") fails Problem {
    line: 2,
    message: "T is defined twice",
  }

  loaded = load.from_sql("create table t (a); create table if not exists t (b)")
  expect loaded.schema.tables == [table_of("a")]
}

test "a USE doesn't tell two tables of one name apart" {
  expect load.from_sql("""
    USE a;
    CREATE TABLE p(id int primary key);
    USE b;
    CREATE TABLE p(id int primary key);
    """) fails Problem { line: 4, message: "p is defined twice" }
}

test "ALTER TABLE adds columns, constraints and keys, even before the table is defined" {
  sql = """
    alter table only public.c add constraint k foreign key (a) references public.p(x) not valid;
    create table public.p (x int); create unlogged table public.c (a int);
    alter table public.p owner to ann;
    alter table p add primary key (x), add key by_x (x), alter column x drop default;
    alter table if exists c add column b int references p, add column if not exists a int unique;
    alter table c with check add default ((0)) for a;
    alter table c add (d int, unique (d));
    alter table c add constraint u unique using index by_d;
    """
  expect outcome.keys(sql) == ["public.c(a) public.p(x)", "public.c(b) public.p(x)"]
  table = load.from_sql(sql).schema.tables[1]
  expect table.columns.map(column => column.name) == ["a", "b", "d"]
  expect table.uniques == [Unique { columns: [2], is_primary: false }]
  expect outcome.warnings(sql) == []
}

test "IF NOT EXISTS skips a column that's there, but not the others that are added with it" {
  expect outcome.keys(`
    create table t (a primary key, b);
    alter table t add if not exists (b int references t, c int references t)
    `)
    == ["t(c) t(a)"]
}

test "a drop or a rename is refused after its table is defined, and harmless before" {
  change = each(
    "drop table if exists other, t",
    "rename table t to u",
    "alter table t drop constraint k",
    "alter table t add b int, rename column a to c",
    "alter table t change a b int",
    "drop index if exists public.by_a",
    "drop index k on t",
    "alter index by_a rename to by_b",
    "exec sp_rename 't.a', 'b', 'COLUMN'",
    "execute sys.sp_rename @objname = N'[dbo].[t]', @newname = N'u'",
  )
  definition = "create table t (a); create unique index by_a on t (a)"
  expect load.from_sql("{definition};\n{change}") fails Problem { line: 2, .. }
  expect load.from_sql("{change};\n{definition}; drop index plain").schema.tables.size == 1
}

test "a table whose schema is dropped isn't listed as if it were there" {
  expect load.from_sql("create table old.t (a);\ndrop schema old cascade") fails Problem {
    line: 2,
    ..,
  }
}

// The * in a change stands for the name of the table, or of a place that holds it.
test "whatever takes a table away is refused, and the same about another place is harmless" {
  (definition, place, change) = each(
    (
      "create table " + each("old.t", "shop.[OLD].t") + " (a)",
      "old",
      each("drop schema if exists other, * cascade", "alter schema * rename to new"),
    ),
    ("create table t (a)", each("public", "dbo"), "drop schema *"),
    (
      each("create table old.dbo.t (a)", "use old; create table t (a); use new"),
      "old",
      each("drop database *", "alter database * modify name = new"),
    ),
    (
      "create table old (a)",
      "old",
      each(
        "alter schema new transfer dbo.*",
        "alter schema new transfer object::*",
        "drop tables *",
        "drop foreign table *",
        "rename tables * to new",
        "alter ignore table * drop a",
        "alter foreign table * drop a",
      ),
    ),
  )
  script = "{definition};\n" + each("{change}", Runner.exec.of(change))
  expect load.from_sql(script.replace("*", place)) fails Problem { line: 2, .. }
  expect load.from_sql(script.replace("*", "elsewhere")) == load.from_sql(definition)
}

test "a dump may drop everything before it defines it" {
  drops = "DROP INDEX IF EXISTS k;\nDROP TABLE IF EXISTS b;\nDROP TABLE IF EXISTS a;"
  expect a_to_b([drops, table_a, table_b, "CREATE UNIQUE INDEX k ON b(a_id);"]) == (:safe, [])
}
