import ./load
import ./outcome { table_of, uniques_of }
import ./problem { Problem }
import ./samples { numbered }
import ./schema { Unique }

fn columns_of(members: Str) -> List<Text> {
  table_of(members).columns.map(column => "{column.name}: {column.declared_type}")
}

test "a column has a name and the type as it's written" {
  expect columns_of("a numeric(10, 2) NOT NULL, b, c text[] default array['x', 'y'], check (a > 0)")
    == ["a: numeric(10, 2)", "b: ", "c: text[]"]
}

test "an index isn't a column, but a column may be named key" {
  expect columns_of("a int, KEY i (a), index (a), fulltext key f (a), key k using btree (a)")
    == ["a: int"]
  expect columns_of("a int, exclude using gist (a with =), exclude bool")
    == ["a: int", "exclude: bool"]
  declared_type = each("text", "varchar(20)", "numeric(5)", "nvarchar(max)", "enum('a')", "")
  expect columns_of("key {declared_type}") == ["key: {declared_type}"]
}

test "a column named key isn't lost, and a vector index isn't a column" {
  expect columns_of("key number(*,0), v vector(3), VECTOR KEY `v` (`v`)")
    == ["key: number(*,0)", "v: vector(3)"]
}

test "a column is kept whichever clause its name could begin" {
  name = each("key", "index", "fulltext", "spatial", "vector", "exclude", "period", "partition")
  rest = each(
    "int",
    "number(*,0)",
    "vector(3)",
    "geometry(Point)",
    "not null",
    "check (b > 0)",
    "default (b)",
    "as (b + 1)",
    "references t (b)",
  )
  expect table_of("{name} {rest}, b").columns.map(column => column.name) == [name, "b"]
}

test "no other clause of a table is taken for a column" {
  index =
    each("", "fulltext ", "spatial ", "vector ") + each("key", "index") + each("", " i", " `i`")
  clause = each("{index} (a)", "{index} ((a + 1))", "not null a", "period for p (a, a)")
  expect columns_of("a int, {clause}") == ["a: int"]
}

test "a partial index inside a table is neither a column nor a constraint" {
  table = table_of("key text unique, b int, index by_b unique (b) where b > 0")
  expect table.columns.size == 2 and table.uniques == [Unique { columns: [0], is_primary: false }]
}

test "unique constraints are read from columns and from the table" {
  expect uniques_of("a int primary key, b int unique check (a > b), c text default 'unique'")
    == ["a", "b"]
  expect uniques_of("a, b, c, constraint k primary key (A, b desc) unique (c)") == ["a, b", "c"]
  expect uniques_of("a, b, unique key k using btree (b(10), a)") == ["b, a"]
  expect table_of("a unique, b primary key").uniques.map(unique => unique.is_primary)
    == [false, true]
}

test "a partial constraint makes no column unique" {
  expect uniques_of("a, b, unique index live (a asc) storing (b) where b is null") == []
}

test "a constraint that follows a column with no comma has the columns that it lists" {
  kind = each("", "clustered", "nonclustered hash")
  expect uniques_of("a int, b int primary key {kind} (a, b)") == ["a, b"]
}

test "a constraint on an expression makes no column unique" {
  part = each("(lower(b))", "lower(b)", "b collate nocase", "b + 1")
  expect uniques_of("a, b, unique (a, {part})") == []
}

test "a key can be on a column or on the table, and can point to a later table" {
  expect outcome.keys(`
    create table c (
      a int not null references p (x) on delete set null,
      b int constraint k foreign key references P (Y),
      constraint both_of_them foreign key by_both (b, a) references p (x, y) match full
    );
    create table p (x, y)
    `)
    == ["c(a) p(x)", "c(b) p(y)", "c(b, a) p(x, y)"]
}

// PostgreSQL and SQL Server allow 32 columns in a key.
test "a key keeps all of its columns, however many it has" {
  width = each(1..=33)
  rising = List.filled_by(width, at => Int(at))
  sources = numbered("c", rising.reversed())
  targets = numbered("p", rising)
  columns = numbered("c", rising)
  key = "foreign key ({sources}) references p" + each(" ({targets})", "")
  child =
    each("create table c ({columns}, {key})", "create table c ({columns}); alter table c add {key}")
  parent = "create table p ({numbered("p", rising.reversed())}, primary key ({targets}))"
  expect outcome.keys("{child}; {parent}") == ["c({sources}) p({targets})"]
}

// A constraint that lost a column would take the flag off a join that multiplies.
test "a unique constraint keeps all of its columns, however many it has" {
  width = each(1..=33)
  rising = List.filled_by(width, at => Int(at))
  columns = numbered("c", rising)
  wanted = numbered("c", rising.reversed())
  table = load.from_sql(
    each(
      "create table t ({columns}, primary key ({wanted}))",
      "create table t ({columns}); alter table t add constraint k unique ({wanted})",
      "create table t ({columns}); create unique index k on t ({wanted})",
    )
  ).schema.tables[0]
  expect table.uniques.map(unique => table.column_names(unique.columns)) == [wanted]
}

test "a key that compares more than columns is refused" {
  expect table_of("a, b, foreign key (a, period b) references t (a, period b)") fails Problem {
    message: "expected only a column's name in a foreign key, but found b",
    ..,
  }

  expect table_of("a, foreign key (a)") fails Problem { message: "expected REFERENCES", .. }
}
