// These tests are about which table a name finds, when the file has several that are alike.
import ./load
import ./outcome

test "a key finds its table whatever the case, and with or without a schema" {
  (defined, reference, found) = each(
    ("public.p", "p", "public.p"),
    ("p", "public.p", "p"),
    (`"P"`, "p", `"P"`),
    ("dbo.p", "shop.dbo.p", "dbo.p"),
    (`"P" (x); create table p`, "P", "p"),
    (`p (x); create table "P"`, `"P"`, `"P"`),
    ("a.p (x); create table b.p", "b.p", "b.p"),
  )
  expect outcome.keys("create table {defined} (x); create table c (a references {reference} (x))")
    == ["c(a) {found}(x)"]
}

// A part of a name. PostgreSQL reads the first two alike, and other databases the first three.
table Part | sql: Str | exact: Str | folded: Str {
  small    | "a"      | "a"        | "a"
  capital  | "A"      | "a"        | "a"
  quoted   | `"A"`    | "A"        | "a"
  public   | "public" | "public"   | "public"
}

type Parts = List<Part> where 1 <= it.size <= 3
type Definitions = List<Parts> where it.size <= 8

// The rule in NOTES.md, tried on every table. Returns those that fit best.
fn best_fits(defined: [Parts], wanted: Parts) -> List<Parts> {
  exact = defined.filter(name => name.map(part => part.exact) == wanted.map(part => part.exact))
  folded = defined.filter(name => name.map(part => part.folded) == wanted.map(part => part.folded))
  loose = defined.filter(name => {
    count = min(name.size, wanted.size)
    name.last_items(count).map(part => part.folded)
        == wanted.last_items(count).map(part => part.folded)
      and (name.size > 1 or wanted.size == 1 or wanted[wanted.size - 2] == :public)
  })

  if not exact.is_empty() { exact } else if not folded.is_empty() { folded } else { loose }
}

fn dotted(name: Parts) -> Text { name.map(part => part.sql).join(".") }

test "a key finds the one table that fits best, or else none" (drawn: Definitions, wanted: Parts) {
  var defined = List<Parts>(), seen = Set<Text>(), sql = ""
  for name in drawn {
    if not seen.add(name.map(part => part.exact).join(".")) { continue }
    defined.push(name)
    sql.add("create table {dotted(name)} (x);")
  }

  schema = load.from_sql("{sql} create table c (y references {dotted(wanted)} (x))").schema
  best = best_fits(defined, wanted).map(name => dotted(name))
  expect schema.keys.map(key => schema.tables[key.parent].sql)
    == if best.size == 1 { best } else { [] }
}

const archived = """
  CREATE TABLE customers(id int primary key);
  CREATE TABLE archive.customers(id int primary key);
  CREATE TABLE archive.orders(customer_id int references customers);
  """

test "a key is left out if SQLite and PostgreSQL would give it different parents" {
  expect outcome.tables(archived) == ["customers", "archive.customers", "archive.orders"]
  expect outcome.keys(archived) == [] and outcome.warned_lines(archived) == [3]
}

test "a key is kept if it gives its parent's schema, or its own schema has no such table" {
  (sql, parent) = each(
    (archived.replace("references ", "references archive."), "archive.customers"),
    (archived.replace(archived.lines()[1], ""), "customers"),
  )
  expect outcome.keys(sql) == ["archive.orders(customer_id) {parent}(id)"]
    and outcome.warned_lines(sql) == []
}

test "an index is in the schema that its own name gives" {
  (index, comment) = each(
    ("latest.one_each", "  -- can multiply rows: many o1 per c1"),
    (each("main.one_each", "one_each"), ""),
  )
  sql = """
    CREATE TABLE customers(id int primary key);
    CREATE TABLE orders(customer_id int references customers);
    CREATE TABLE latest.orders(customer_id int);
    CREATE UNIQUE INDEX {index} on orders(customer_id);
    """
  expect outcome.warned_lines(sql) == []
  expect outcome.printed(sql, "customers", "orders") == """
    FROM customers c1
    JOIN orders o1{comment}
      ON o1.customer_id = c1.id
    """
}

// What comes before a table's name in each database, as SQLite's .schema writes it.
const databases: List<Str> = ["", "a.", "b."]

// A test that calls this runs once for each subset.
fn some_databases() -> List<Str> { databases.filter(_ => each(true, false)) }

// SQLite looks for the parent beside the key's table, and PostgreSQL in the default schema. If
// that has none, a search_path could lead to any other.
test "a key joins the table that the databases which could run the file agree on, or has a warning" {
  holders = some_databases()
  home = each(databases)
  name = each("p", "P", `"P"`)
  key = each(
    "create table {home}c (x references p)",
    "create table {home.upper_ascii()}c (x); alter table c add foreign key (x) references p",
  )
  parents = holders.map(prefix => "create table {prefix}{name} (id primary key);").join(" ")
  sql = each("{parents}\n{key}", "\n{key}; {parents}")
  meant = holders.filter(prefix => prefix == home or prefix == "" or not holders.has(""))
  joined = outcome.keys(sql).map(pair => "{pair.words().list()[1]}")
  expect joined == if meant is [only] { ["{only}{name}(id)"] } else { [] }
  expect outcome.warned_lines(sql) == if joined.is_empty() { [2] } else { [] }
}

test "an index counts for the table in its own database and no other, or has a warning" {
  holders = some_databases()
  home = each(databases)
  written = if home == "" { "main." } else { each("{home}", home.upper_ascii()) }
  tables = holders.map(prefix => "create table {prefix}t (x);").join(" ")

  // An index of the same name in another database doesn't get in its way.
  others = holders.filter(prefix => prefix != home).map(prefix => {
    "create index {if prefix == "" { "main." } else { prefix }}k on t (x);"
  })

  index = "create unique index {each("", "if not exists ")}{written}k on t (x)"
  sql = "{tables} {others.join(" ")}\n{index}"
  expect outcome.unique_in(sql, "x") == if holders.has(home) { ["{home}t"] } else { [] }
  expect outcome.warned_lines(sql) == if holders.has(home) { [] } else { [2] }
}

const orders_key = "raw.orders(customer_id) raw.customers(id)"

fn shadowed(third_line: Str) -> Text {
  """
    CREATE TABLE raw.customers(id int primary key);
    CREATE TABLE raw.orders(customer_id int references raw.customers);
    {third_line}
    CREATE UNIQUE INDEX one_each ON orders(customer_id);
    CREATE TABLE notes(customer_id int references orders(customer_id));
    """
}

test "an index or a key that's meant for a view or a left-out table doesn't go to another schema's" {
  (kind, warned) = each(("MATERIALIZED VIEW", [4, 5][..]), ("TABLE", [3, 4, 5]))
  sql = shadowed("CREATE {kind} orders AS SELECT DISTINCT customer_id FROM raw.orders;")
  expect outcome.tables(sql) == ["raw.customers", "raw.orders", "notes"]
  expect outcome.warned_lines(sql) == warned and outcome.keys(sql) == [orders_key]
  expect outcome.printed(sql, "raw.customers", "raw.orders") == """
    FROM raw.customers c1
    JOIN raw.orders o1  -- can multiply rows: many o1 per c1
      ON o1.customer_id = c1.id
    """
}

test "with no view of that name, an index and a key go to the only table that has it" {
  sql = shadowed("")
  expect outcome.keys(sql) == [orders_key, "notes(customer_id) raw.orders(customer_id)"]
  expect outcome.unique_in(sql, "customer_id") == ["raw.orders"] and outcome.warned_lines(sql) == []
}

// Ways to define something that isn't listed. The * stands for its name.
table Hidden      | is_plain_view: Bool | sql: Str {
  view            | true                | "create view * as select 1 x"
  replaced_view   | true                | "create or replace recursive view * (x) as select 1"
  mysql_view      | true                | "create algorithm = merge definer = `a`@`%` sql security invoker view * as select 1 x"
  server_view     | true                | "create or alter view * with schemabinding as select 1 x"
  view_in_string  | true                | "exec('create view * as select 1 x')"
  materialized    | false               | "create materialized view if not exists * as select 1 x"
  query           | false               | "create table * as select 1 x"
  partition       | false               | "create table * partition of other default"
  selected        | false               | "select 1 x into * from other"
  table_in_string | false               | "do $$ begin create table * (x int); end $$"
  query_in_string | false               | "exec('create table * as select 1 x')"
}

const places: List<Str> = ["", "public.", "a.", "b."]

// It's right if the file is read as it would be with a table in the hidden one's place, except that
// what would go to that table has a warning.
test "a view or a left-out table counts as a table does, except that a key passes over a plain view" {
  hidden = each(Hidden.all)
  listed = each(places)
  place = each(places.filter(other => other != listed))
  wanted = each(places) + "t"
  (usage, is_key) = each(
    ("create table {each("", "a.")}c (y references {wanted} (x))", true),
    ("create table p (x); alter table {wanted} add foreign key (x) references p (x)", true),
    ("create unique index k on {wanted} (x)", false),
    ("alter table {wanted} add unique (x)", false),
  )
  start = "create table {listed}t (x);\n{usage};\n"
  sql = start + hidden.sql.replace("*", "{place}t")
  model = start + if is_key and hidden.is_plain_view { "" } else { "create table {place}t (x)" }
  keys = outcome.keys(model).filter(key => not key.words().has("{place}t(x)"))
  uniques = outcome.unique_in(model, "x").filter(table => table != "{place}t")
  expect outcome.keys(sql) == keys and outcome.unique_in(sql, "x") == uniques
  expect outcome.warned_lines(sql).has(2) == (keys.is_empty() and uniques.is_empty())
}

const uses_of_t = "create unique index k on t (x); create table c (y references t (x))"

test "a name could mean either if a search_path puts a view and a table under it" {
  hidden =
    each(Hidden.materialized, Hidden.query).sql.replace(" if not exists", "").replace("*", "t")
  both =
    each("{hidden}; set search_path = a; create table t (x)", "create table t (x); use a; {hidden}")
  sql = "{both};\n{uses_of_t}"
  expect outcome.keys(sql) == [] and outcome.unique_in(sql, "x") == []
  expect outcome.warned_lines(sql).count(line => line == 2) == 2
}

test "a table that takes a dropped one's name has the later indexes and not the earlier" {
  hidden = each(Hidden.all).sql.replace("*", "t")
  drop =
    each("drop table t", "drop view if exists other, t cascade", "drop materialized view public.t")
  earlier = "create unique index j on t (z)"
  sql = "{hidden}; {drop}; {hidden};\n{earlier};\n{drop}; create table t (x, z); {uses_of_t}"
  expect outcome.keys(sql) == ["c(y) t(x)"] and outcome.unique_in(sql, "x") == ["t"]
  expect outcome.unique_in(sql, "z") == [] and outcome.warned_lines(sql).has(2)
}

test "a view or a left-out table goes by its new name after a renaming" {
  (create, alter) =
    each(("materialized view", each("materialized view", "table")), ("table", "table"))
  hidden = "create {create} old as select 1 x; alter {alter} old rename to t"
  expect outcome.warned_lines("{hidden}; create table a.t (x);\n{uses_of_t}")
      .count(line => line == 2)
    == 2
  expect outcome.keys("{hidden}; create table old (x); create table c (y references old (x))")
    == ["c(y) old(x)"]
}

test "an index may be meant for a view that's renamed or temporary, if that has its table's name" {
  view = "CREATE VIEW v AS SELECT 1 x;"
  flag = "  -- can multiply rows: many c1 per p1"
  (views, warned, comment) = each<(Text, List<Int>, Str)>(
    ("{view}\nALTER VIEW v RENAME TO c;", [5], flag),
    (view, [], ""),
    ("CREATE TEMP VIEW c AS SELECT 1 x;", [4], flag),
  )
  sql = """
    CREATE TABLE p(id int primary key);
    CREATE TABLE raw.c(x int references p);
    {views}
    CREATE UNIQUE INDEX u ON c(x);
    """
  expect outcome.warned_lines(sql) == warned
  expect outcome.printed(sql, "p", "raw.c")
    == "FROM p p1\nJOIN raw.c c1{comment}\n  ON c1.x = p1.id"
}

test "nothing hides a table if it's skipped for having that table's name, or defines no name" {
  other = each(
    "create table if not exists t as select 1 x",
    Hidden.materialized.sql.replace("*", "t"),
    Hidden.table_in_string.sql.replace("*", "t"),
    "create definer = view procedure t() select 1",
    "create function f() returns void as $$ create view t as select 1 $$",
    "do $$ declare t int; begin select 1 into t; end $$",
    "with one as (select 1) insert into t select 1",
    "create view",
  )
  sql = "create table t (x); {other}; {uses_of_t}"
  expect outcome.keys(sql) == ["c(y) t(x)"] and outcome.unique_in(sql, "x") == ["t"]
}

test "a view's index takes its name in the view's schema, and has no warning unless it's unique" {
  sql = """
    create table raw.t (x); create materialized view t as select 1 x; create index k on t (x);
    create unique index if not exists k on raw.t (x)
    """
  expect outcome.unique_in(sql, "x") == ["raw.t"] and outcome.warned_lines(sql) == []
}
