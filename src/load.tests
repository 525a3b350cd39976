fn table_of(members: Str) -> Table { from_sql("create table t ({members})").schema.tables[0] }

fn columns_of(members: Str) -> List<Text> {
  table_of(members).columns.map(column => "{column.name}: {column.declared_type}")
}

fn uniques_of(members: Str) -> List<Text> {
  table = table_of(members)
  table.uniques.map(unique => table.column_names(unique.columns))
}

fn warnings_of(sql: Str) -> List<Text> {
  from_sql(sql).warnings.map(warning => "{warning.line}: {warning.message}")
}

test "a table keeps the spelling that a query needs" {
  schema = from_sql(`
    CREATE TABLE a (x int); create view v as select 1;
    create table if not exists shop."Say ""Hi""" (x int); create table 'it''s' (x int)
    `).schema
  expect schema.tables.map(table => table.name) == ["a", `shop.Say "Hi"`, "it's"]
  expect schema.tables.map(table => table.sql) == ["a", `shop."Say ""Hi"""`, `"it's"`]
}

test "a table needs a name" {
  expect from_sql("create table\n(x int)") fails Problem {
    line: 2,
    message: "expected a name, but found (",
  }
}

test "a column has a name and the type as it's written" {
  expect columns_of("a numeric(10, 2) NOT NULL, b, c text[] default array['x', 'y'], check (a > 0)")
    == ["a: numeric(10, 2)", "b: ", "c: text[]"]
}

test "an index isn't a column, but a column may be named key" {
  expect columns_of("a int, KEY i (a), index (a), fulltext key f (a), key k using btree (a)")
    == ["a: int"]
  expect columns_of("a int, exclude using gist (a with =), exclude bool")
    == ["a: int", "exclude: bool"]
  declared_type = each("text", "varchar(20)", "numeric(5)", "nvarchar(max)", "enum('a')", "")
  expect columns_of("key {declared_type}") == ["key: {declared_type}"]
}

test "unique constraints are read from columns and from the table" {
  expect uniques_of("a int primary key, b int unique check (a > b), c text default 'unique'")
    == ["a", "b"]
  expect uniques_of("a, b, c, constraint k primary key (A, b desc) unique (c)") == ["a, b", "c"]
  expect uniques_of("a, b, unique key k using btree (b(10), a)") == ["b, a"]
  expect table_of("a unique, b primary key").uniques.map(unique => unique.is_primary)
    == [false, true]
}

test "a constraint on an expression makes no column unique" {
  part = each("(lower(b))", "lower(b)", "b collate nocase", "b + 1")
  expect uniques_of("a, b, unique (a, {part})") == []
}

test "quoted names that differ in case are different columns" {
  expect uniques_of(`"Id" int, id int, unique (ID), unique ("Id")`) == ["id", "Id"]
  expect warnings_of(`create table t ("Id", "ID", unique (id))`)
    == ["1: A unique constraint of t is left out: id could be several columns of t."]
}

test "a constraint on a missing column is left out whole, with a warning" {
  expect uniques_of("a, unique (a, b)") == []
  expect warnings_of("create table t (a,\nunique (a, b))")
    == ["2: A unique constraint of t is left out: t has no column b."]
}

test "a broken definition is refused" {
  expect table_of("a,\nA") fails Problem { line: 2, message: "t already has a column A" }
  expect table_of("a int(") fails Problem { line: 1, message: "this ( is never closed" }
  expect table_of("a,, b") fails Problem { line: 1, message: "expected a name" }
  expect table_of("a, unique ()") fails Problem {
    message: "expected a column in the parentheses",
    ..,
  }
}
