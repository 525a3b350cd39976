import ./load
import ./outcome { uniques_of }
import ./samples { tables }
import ./schema { Unique }

const additions: List<Str> = [
  "b int",
  "comment nvarchar(max) null",
  "owner int references t (a) on delete set null",
  "[set] [int] unique",
  "total as (a + 1)",
  "primary key (a)",
  "constraint k unique (a)",
  "foreign key (a) references t (a) on update cascade",
]

test "what ALTER TABLE adds is what CREATE TABLE would have, however it's listed" {
  first = each(0..additions.size)
  added = (additions[first..] + additions[..first]).first_items(each(1..=4)).join("|")
  (open, comma, close) = each(("", ", add ", ""), ("(", ", ", ")"), ("", ", ", ""))
  altered = "create table t (a int); alter table t add {open}{added.replace("|", comma)}{close}"
  created = "create table t (a int, {added.replace("|", ", ")})"
  expect load.from_sql(altered) == load.from_sql(created)
}

test "another clause or statement after an ADD isn't taken for a column" {
  sql = "create table t (a int); alter table t add b int"
  rest = each(
    ", alter column a set not null",
    ", modify a bigint",
    ", owner to ann",
    ", validate constraint k, enable trigger all",
    ", algorithm = inplace",
    ", comment 'notes'",
    ", force",
    ", order by a, b desc",
    "\ninsert into t select 1 a, two b",
    "\nupdate t set a = 1, b = 2",
    "\ngrant select, insert on t to ann",
  )
  expect load.from_sql(sql + rest) == load.from_sql(sql)
}

test "a table that takes more columns from a query is read as one with LIKE is, however it's written" {
  options = each("", "engine = InnoDB character set utf8", "with (fillfactor = 70)", "ignore")
  query = each(
    "select id from p",
    "((select id from p) union (select 1))",
    "with q as (select id from p) select * from q",
    "(with q as (select id from p) select * from q)",
    "table p",
    "values row(1)",
  )
  start = "{tables};\ncreate table c (a int references p"
  sql = "{start}) {options}{each(" ", "\n", " AS ")}{query};"
  expect load.from_sql(sql) == load.from_sql("{start}, like p)")
}

test "a query needs no semicolon after an AS, or in a MySQL file" {
  sql = "create table c (a int) " + each("as", "engine = InnoDB") + "\nselect 1 b"
  expect outcome.warned_lines(sql) == [1]
}

test "an option or another statement after a table's list gives it no columns" {
  rest = each(
    each("as node", "stored as parquet", "with system versioning", "with (a = 1)", ")") + ";",
    "nested table a store as b;",
    "partition by list (a) (partition one values in (1));",
    "\ninsert into c select 1;",
    "\ntruncate table d;",
    "\nif exists (select 1) select 2;",
    "\ndeclare @v as table (b int);",
    "\nset @v = (select 1);",
    "\nselect 1",
    "\nselect 1;\nGO",
  )
  expect load.from_sql("create table c (a int) {rest}") == load.from_sql("create table c (a int)")
}

test "a table needs a name" {
  expect load.from_sql("create table\n(x int)") fails Problem {
    line: 2,
    message: "expected a name, but found (",
  }
}

test "a foreign table is listed, and a virtual one with no list of columns is left out" {
  sql = """
    CREATE TABLE p(id int primary key);
    CREATE TABLE c(x int references p);
    CREATE VIRTUAL TABLE notes USING fts5(body);
    CREATE FOREIGN TABLE far(x int references p) SERVER s;
    """
  expect outcome.tables(sql) == ["p", "c", "far"] and outcome.warned_lines(sql) == [3]
  expect outcome.printed(sql, "far", "p") == "FROM far f1\nJOIN p p1\n  ON p1.id = f1.x"
}

test "SQL Server's one ADD covers a list of columns and constraints" {
  sql = "create table t (a int); alter table t add b int, c int, primary key (c)"
  table = load.from_sql(sql).schema.tables[0]
  expect table.columns.map(column => column.name) == ["a", "b", "c"]
  expect table.uniques == [Unique { columns: [2], is_primary: true }]
}

test "a unique index counts unless it's partial or on an expression" {
  table = load.from_sql(`
    create table t (a, b, c, d);
    create unique index one on t using btree (a desc nulls last, b) include (c);
    create unique index on only t (d);
    create unique index live on t (b) where deleted_at is null;
    create unique index folded on t (c, lower(b));
    create index plain on t (c);
    `).schema.tables[0]
  expect table.uniques.map(unique => table.column_names(unique.columns)) == ["a, b", "d"]
}

test "the words of a # comment are never taken for a constraint" {
  expect uniques_of("a int # not unique\n") fails Problem {
    line: 1,
    message: "expected a column or a constraint, but found #",
  }
}

test "a key that isn't understood has a warning, whatever else its statement says" {
  sql = each(
    "alter table t modify a int references t\ngrant select on t to ann",
    "alter table t modify revoke int references t",
    "exec('alter table t add foreign key (a) references t')",
    "if 1 = 1 execute sp_executesql N'ALTER TABLE t ADD b int REFERENCES t'",
    `do E'begin alter table t add b int\nreferences t; end'`,
    "create temporary table u (b references t)",
    "set @sql = 'alter table t add foreign key (a) references t (a)'",
  )
  expect outcome.warnings("create table t (a primary key);\n{sql}")
    == ["2: A foreign key is left out: this way of declaring it isn't understood."]
}

test "a privilege or a remark isn't taken for a key" {
  sql = each(
    "grant select, references, insert on t to ann",
    "revoke references (a) on t from ann",
    "deny references to ann",
    "alter default privileges revoke references on tables from ann",
    "exec sp_addextendedproperty N'MS_Description', N'This table references t'",
    "insert into log values ('alter table t add b int references t')",
    "create function f() returns void as $$ alter table t add b int references t $$",
  )
  expect outcome.warnings("create table t (a primary key);\n{sql}") == []
}

test "a name that has REFERENCES in it isn't taken for a key" {
  code = "create table " + each("preferences", "job_references", "references_log") + " (a)"
  expect outcome.warnings(each("do $$ begin {code}; end $$", "exec('{code}')")) == []
}

test "statements that define no table are passed over" {
  loaded = load.from_sql(`
    create temporary table a (x); create table #b (x); create view v as select 1;
    grant references on t to ann; insert into t values ('references'); alter table v owner to ann;
    `)
  expect loaded.schema.tables.is_empty() and loaded.warnings.is_empty()
}
