import ./outcome { uniques_of }
import ./samples { numbered }

test "quoted names that differ in case are different columns" {
  expect uniques_of(`"Id" int, id int, unique (ID), unique ("Id")`) == ["id", "Id"]
  expect outcome.warnings(`create table t ("Id", "ID", unique (id))`)
    == ["1: A unique constraint of t is left out: id could be several columns of t."]
}

test "a constraint on a missing column is left out whole, with a warning" {
  expect uniques_of("a, unique (a, b)") == []
  expect outcome.warnings("create table t (a,\nunique (a, b))")
    == ["2: A unique constraint of t is left out: t has no column b."]
}

test "a key that names no columns points to the primary key, in its order" {
  expect outcome.keys(
    "create table t (a, b, c unique, d, primary key (b, a), foreign key (c, d) references t)"
  ) == ["t(c, d) t(b, a)"]
}

test "a key that's declared twice counts once" {
  expect outcome.keys(
    "create table t (a primary key, b references t, foreign key (b) references t (a))"
  ) == ["t(b) t(a)"]
}

test "a key is the same whatever the order of its pairs, but not if they're paired another way" {
  expect outcome.keys(`
    create table t (a, b, x, y, foreign key (a, b) references t (x, y));
    alter table t add foreign key (b, a) references t (y, x);
    alter table t add foreign key (b, a) references t (x, y);
    alter table t add foreign key (a) references t (x);
    `)
    == ["t(a, b) t(x, y)", "t(b, a) t(x, y)", "t(a) t(x)"]
}

test "a key that can't be understood is left out whole, with a warning" {
  (key, reason) = each(
    ("(a) references gone (x)", "the file doesn't define gone"),
    ("(a) references auth.p (x)", "the file doesn't define auth.p"),
    ("(a) references three.q (x)", "the file doesn't define three.q"),
    ("(a) references q (x)", "q could be several tables"),
    ("(a, z) references p (x, y)", "c has no column z"),
    ("(a, b) references p (x, z)", "p has no column z"),
    ("(a, b) references p (x)", "it has 2 columns, and points to 1"),
    ("(a) references p", "it has 1 column, and points to 2"),
    ("(a) references one.q", "one.q has no single primary key to point to"),
  )
  sql = """
    create table p (x, y, primary key (x, y)); create table one.q (x); create table two.q (x);
    create table c (a, b, foreign key {key})
    """
  expect outcome.keys(sql) == []
  expect outcome.warnings(sql) == ["2: A foreign key of c is left out: {reason}."]
}

// The file defines the tables t0 to t2, each with the columns c0 to c6. So t3 and c7 are missing.
type TableSuffix = Int where 0 <= it <= 3
type ColumnSuffix = Int where 0 <= it <= 7
type Pairs = List<(ColumnSuffix, ColumnSuffix)> where 1 <= it.size <= 7
type Spelling = bare | capitals | quoted | bracketed | backticked
data Declared { child: TableSuffix, parent: TableSuffix, pairs: Pairs, spelling: Spelling }

fn Spelling.of(self, name: Str) -> Text {
  match self {
    :bare => name
    :capitals => name.upper_ascii()
    :quoted => "\"{name}\""
    :bracketed => "[{name}]"
    :backticked => "`{name}`"
  }
}

fn Declared.sql(self) -> Text {
  sources = @pairs.map(pair => @spelling.of("c{pair.0}")).join(", ")
  targets = @pairs.map(pair => @spelling.of("c{pair.1}")).join(", ")
  "alter table {@spelling.of("t{@child}")} add foreign key ({sources}) "
    + "references {@spelling.of("t{@parent}")} ({targets});\n"
}

test "each key is loaded just as it's declared, or else has a warning at its line" (
  keys: List<Declared>,
) {
  var sql = "", expected = List<Text>(), warned_lines = List<Int>()
  var seen = Set<(Int, Int, List<(ColumnSuffix, ColumnSuffix)>)>()
  for at, key in keys {
    sql.add(key.sql())
    if key.child == 3 or key.parent == 3 or key.pairs.any(pair => pair.0 == 7 or pair.1 == 7) {
      warned_lines.push(at + 1)
    } else if seen.add((key.child, key.parent, Set.of(key.pairs).keys().sorted())) {
      sources = numbered("c", key.pairs.map(pair => Int(pair.0)))
      targets = numbered("c", key.pairs.map(pair => Int(pair.1)))
      expected.push("t{key.child}({sources}) t{key.parent}({targets})")
    }
  }

  for table in 0..3 {
    sql.add("create table t{table} (c0, c1, c2, c3, c4, c5, c6);")
  }

  expect outcome.keys(sql).sorted() == expected.sorted()
  expect outcome.warned_lines(sql) == warned_lines
}
