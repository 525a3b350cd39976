import ./load
import ./outcome { a_to_b, schema_of }
import ./samples { Runner, table_a, table_b, tables }

// A model of how PostgreSQL names, skips, renames and drops indexes. Each table has x and y.
table IndexedTable | sql: Str   | schema: Str | bare: Str {
  t                | "t"        | "public"    | "t"
  public_t         | "public.t" | "public"    | "t"
  u                | "u"        | "public"    | "u"
  s_t              | "s.t"      | "s"         | "t"
}

type IndexName = k | j | t_x_idx  // The database gives the last to an unnamed index on t (x).
type Field = x | y

data Creation {
  name: IndexName?,
  on: IndexedTable,
  field: Field,
  is_unique: Bool,
  only_if_new: Bool,
}

// In a drop or a renaming, the index is qualified as the target is.
type Migration =
  | create(Creation)
  | drop(IndexedTable, IndexName)
  | rename(IndexedTable, IndexName, IndexName, Bool)

type Migrations = List<Migration> where it.size <= 6

data LiveIndex { line: Int, name: Text, is_named_by_file: Bool, made: Creation }

type Database {
  indexes: List<LiveIndex> = [],
  // A file that drops or renames one of these is refused.
  named_uniques: List<IndexName> = [],
  may_be_refused: Bool = false,
}

fn Database.find(self, schema: Str, name: Str) -> Size? {
  @indexes.find_where(index => index.made.on.schema == schema and index.name == name)
}

// Returns the statement, or none if it's an error or is outside the limits that README.md gives.
fn Database.run(edit self, line: Int, migration: Migration) -> Text? {
  match migration {
    :create(made) => @create(line, made)
    :drop(place, name) => {
      if @find(place.schema, name.name) is some(at) { _ = @indexes.remove(at) }
      "drop index if exists {@reference(place, name)}"
    }
    :rename(place, name, new_name, as_table) => {
      at = try @find(place.schema, name.name)
      if @find(place.schema, new_name.name) is not none { return none }
      @indexes[at] = LiveIndex { ..@indexes[at], name: new_name.name, is_named_by_file: true }
      kind = if as_table { "table" } else { "index" }
      "alter {kind} {@reference(place, name)} rename to {new_name.name}"
    }
  }
}

fn Database.reference(edit self, place: IndexedTable, name: IndexName) -> Text {
  if @named_uniques.has(name) { @may_be_refused = true }
  place.sql.trim_suffix(place.bare) + name.name
}

fn Database.create(edit self, line: Int, made: Creation) -> Text? {
  start = if made.is_unique { "create unique index" } else { "create index" }
  end = "on {made.on.sql} ({made.field.name})"
  name = made.name else {
    var given = "{made.on.bare}_{made.field.name}_idx"
    while @find(made.on.schema, given) is not none { given.add("1") }
    @indexes.push(LiveIndex { line, name: given, is_named_by_file: false, made })
    return "{start} {end}"
  }

  if @find(made.on.schema, name.name) is some(at) {
    if not (made.only_if_new and @indexes[at].is_named_by_file) { return none }
  } else {
    @indexes.push(LiveIndex { line, name: name.name, is_named_by_file: true, made })
    if made.is_unique { @named_uniques.push(name) }
  }

  "{start} {if made.only_if_new { "if not exists" } else { "" }} {name.name} {end}"
}

// A unique index counts only if the database has it. One that it has counts, unless it has no name
// and has a warning.
fn check_migrations(migrations: [Migration]) {
  var database = Database {}
  var lines: List<Text> = ["create table t (x, y); create table u (x, y); create table s.t (x, y)"]
  for migration in migrations {
    if database.run(lines.size + 1, migration) is some(sql) { lines.push(sql) }
  }

  loaded = load.from_sql(lines.join(";\n")) catch _ {
    expect database.may_be_refused
    return
  }

  for at, target in [IndexedTable.t, IndexedTable.u, IndexedTable.s_t] {
    table = loaded.schema.tables[at]
    counted = table.uniques.map(unique => table.column_names(unique.columns))
    live = database.indexes.filter(index => {
      index.made.is_unique
        and index.made.on.schema == target.schema
        and index.made.on.bare == target.bare
    })

    expect counted.all(column => live.any(index => index.made.field.name == column))
    for index in live {
      is_warned = loaded.warnings.any(warning => warning.line == index.line)
      expect counted.has(index.made.field.name) or (index.made.name is none and is_warned)
    }
  }
}

test "only the unique indexes that a database ends up with count" (migrations: Migrations) {
  check_migrations(migrations)
}

// Drawn steps seldom line up on one name, so this tries every short history of a few that do.
test "only the indexes that a database ends up with count, in every history of four steps" {
  plain = Creation { name: :k, on: :t, field: :x, is_unique: false, only_if_new: true }
  unique = Creation { ..plain, is_unique: true }
  steps: List<Migration> = [
    :create(plain),
    :create(unique),
    :create(Creation { ..unique, name: none }),
    :create(Creation { ..plain, name: :t_x_idx }),
    :drop(:t, :k),
    :drop(:public_t, :t_x_idx),
    :rename(:t, :k, :t_x_idx, true),
    :rename(:t, :t_x_idx, :k, false),
  ]
  for a in steps {
    for b in steps {
      for c in steps {
        for d in steps { check_migrations([a, b, c, d]) }
      }
    }
  }
}

// Returns whether x is unique in t, and the line of each warning. `above` is on line 2.
fn after_names(
  above: Str,
  last: Str = "create unique index if not exists k on t (x)",
) -> (Bool, List<Int>) {
  loaded = load.from_sql(
    "create table t (x, y); create table u (x); create table s.v (x);\n{above};\n{last}"
  )
  (
    loaded.schema.tables[0].uniques.any(unique => unique.columns == [0]),
    loaded.warnings.map(each => each.line),
  )
}

test "an index takes its name however it's made" {
  above = each(
    "create "
      + each("", "nonclustered ", "fulltext ")
      + "index "
      + each("k", "[K]")
      + " on public.u (x)",
    "create unique index k on "
      + each("u (x)", "t (y)", "t (x, y)", "t (lower(x))", "t (x) where y"),
    "create index j on u (x); alter index j rename to k",
    "create index k on u (x); create index k on v (x); drop index s.k",
    "create index k on u (x); create temp table w (x); create index k on w (x); drop index k",
    Runner.block.of("create index k on u (x)"),
  )
  expect after_names(above) == (false, [3])
}

test "a name is free after a drop or a renaming, and in another schema" {
  above = each(
    "create index k on u (x); "
      + each("drop index k", "drop index if exists public.K", "alter table k rename to j"),
    "create index k on u (x); " + Runner.block.of("drop index k"),
    "create index k on v (x)",
    "create temp table w (x); create index k on w (x)",
    "create index on",
  )
  expect after_names(above) == (true, [])
}

test "the same unique index again has no warning" {
  above = "create unique index K on public.T (\"X\")"
  expect after_names(each(above, Runner.block.of(above))) == (true, [])
  expect after_names(
    "create unique index k on t (x, y)",
    "create unique index if not exists k on t (y, x)",
  ) == (false, [])
}

test "dropping the index that had the name doesn't get the file refused" {
  index = "create unique index if not exists k on v (x)"
  loaded = load.from_sql(
    "create table s.v (x); create index k on s.v (x);\n{index};\ndrop index k; {index}"
  )
  expect loaded.schema.tables[0].uniques.size == 1 and loaded.warnings.map(each => each.line) == [2]
}

test "a unique index's drop is refused, though a view has an index of that name" {
  expect schema_of(
    "{tables}; create unique index k on t (a); create unique index k on s.view (a); drop index k"
  ) is none
}

const unnamed_index = "create unique index on t (x)"

test "each unnamed index has one warning, however an unknown name is dropped or renamed" {
  code = each(
    "drop index concurrently if exists other, s.t_x_idx",
    "drop index t_x_idx on w",
    "alter " + each("index", "table") + " t_x_idx rename to k",
    "create index k on v (x); drop index public.k",
  )
  last = each(code, Runner.exec.of(code))
  expect after_names("{unnamed_index};\ncreate unique index on v (x)", "{last}; drop index j")
    == (false, [2, 3])
  expect after_names("{unnamed_index};\ncreate unique index on v (x)", last) == (false, [2, 3])
  expect after_names(last, unnamed_index) == (true, [])
}

test "a name that the file defines leaves the unnamed indexes alone" {
  last = each(
    "create "
      + each("index k on u (x)", "index k on t (lower(x))")
      + "; drop index "
      + each("k", "public.K"),
    "create unique index k on t (y) where x; drop index k",
    "create index k on u (x); drop index k; drop index if exists k",
    "create index k on u (x); alter index k rename to j; drop index j",
    "create index k on v (x); drop index s.k",
    "create temp table w (x); alter table w rename to z",
    "create temp table w (x); create index k on w (x); drop index k",
  )
  expect after_names(unnamed_index, last) == (true, [])
}

test "a name that's defined in another schema may still be the default schema's unnamed index" {
  above = "{unnamed_index};\ncreate unique index on v (x); create index t_x_idx on v (x)"
  expect after_names(above, "drop index t_x_idx") == (false, [2])
}

test "an index that's a part of a table takes its name" {
  member = each(
    each("key", "index", "fulltext key", "unique", "unique key", "unique index") + " k (x)",
    "constraint k "
      + each("unique (x)", "primary key (x)", "unique (lower(x))", "exclude using gist (x with =)"),
    "constraint j unique key k (x)",
    "index k unique (x)",
    "z int constraint k unique",
  )
  above = each("create table w (x, {member})", "alter table u add {member}")
  expect after_names(above) == (false, [3])
}

test "a constraint that makes no index takes no name" {
  member = each("constraint k check (x > 0)", "z int constraint k not null unique", "key j (x)")
  expect after_names("create table w (x, {member})") == (true, [])
  expect after_names("create table if not exists u (x, key k (x))") == (true, [])
}

test "a constraint's index can be renamed, and only its table can drop it" {
  above = "alter table u add constraint k primary key (x)"
  expect after_names("{above}; drop index if exists k") == (false, [3])
  expect after_names("{above}; {unnamed_index}", "alter index k rename to j") == (true, [])
  expect after_names("{above}; alter index k rename to j") == (true, [])
}

test "MariaDB's ADD UNIQUE INDEX IF NOT EXISTS is skipped as CREATE's is" {
  last = "alter table t add unique index if not exists k (x)"
  expect after_names("alter table t add index {each("", "if not exists")} k (y)", last)
    == (false, [3])
  expect after_names(each(last, "alter table t add index j (y)"), last) == (true, [])
}

test "a unique index that ALTER TABLE renames is refused" {
  index = "create unique index k on b(a_id);"
  expect a_to_b([
    table_a,
    table_b,
    index,
    "alter table k rename to j;",
    "drop index j;",
  ]) fails Problem { line: 4, .. }
}

test "a unique index that the database skips doesn't count" {
  index = "create unique index if not exists k on b(a_id);"
  expect a_to_b([table_a, table_b, "create index k on b(id);", index]) == (:flagged, [4])
  expect a_to_b([table_a, table_b, index, index]) == (:safe, [])
}

test "an index in another schema doesn't take a name" {
  lines: List<Str> = [
    table_a,
    "create table s.c(id int);",
    "create index k on s.c(id);",
    "create table t.b(a_id int references a);",
    "create unique index if not exists k on t.b(a_id);",
  ]
  expect a_to_b(lines, "t.b") == (:safe, [])
}

test "a unique index with no name doesn't count once it may have been dropped" {
  index = "create unique index on b(a_id);"
  drop = "drop index b_a_id_idx;"
  expect a_to_b([table_a, table_b, index, drop]) == (:flagged, [3])
  expect a_to_b([table_a, table_b, drop, index]) == (:safe, [])
  expect a_to_b([table_a, table_b, index, "create index k on b(id);", "drop index k;"])
    == (:safe, [])
}
