// These tests are about files that mean one thing with backslash escapes, and another without.
import ./load
import ./outcome { a_to_b }
import ./samples { table_a }

test "a value of 'comment' doesn't make a file MySQL's, after a string that ends in a backslash" {
  (start, warned) = each(("", [2][..]), ("SET standard_conforming_strings = on;\n", []))
  sql = """
    {start}CREATE TABLE users(id int primary key);
    CREATE TABLE exports(escape_char text default '\\');
    CREATE TABLE posts(kind text default '{each("comment", "no comment")}', author int references users);
    CREATE TABLE tags(color text default '{each("#fff", ";")}',
      owner int references users);
    """
  expect outcome.tables(sql) == ["users", "exports", "posts", "tags"]
  expect outcome.warned_lines(sql) == warned
  expect outcome.printed(sql, "exports", "users") is none
  expect outcome.printed(sql, "posts", "tags") == """
    FROM posts p1
    JOIN users u1
      ON u1.id = p1.author
    JOIN tags t1  -- can multiply rows: many t1 per u1
      ON t1.owner = u1.id
    """
}

table Fragment | text: Str {
  backslash    | `\`
  comment      | "comment"
  apostrophe   | "'"
  double_quote | `"`
  space        | " "
  hash         | "#"
  semicolon    | ";"
  parenthesis  | ")"
}

type Value = List<Fragment> where it.size <= 3
type Quoting = single | double | dollars

// Writes the value as SQLite and PostgreSQL read it.
fn Quoting.of(self, value: [Fragment]) -> Text {
  text = value.map(fragment => fragment.text).join("")
  match self {
    :single => "'" + text.replace("'", "''") + "'"
    :double => `"` + text.replace(`"`, `""`) + `"`
    :dollars => "$$" + text + "$$"
  }
}

fn with_defaults(values: [Text]) -> Text {
  var sql = "create table p (id int primary key);"
  for at, value in values {
    sql.add("\ncreate table t{at} (a text default {value}, b int references p);")
  }

  sql
}

fn check_values(values: [Text]) {
  plain = with_defaults(values.map(_ => "'x'"))
  expect load.from_sql(with_defaults(values)).schema == load.from_sql(plain).schema
}

test "what's in its strings never changes a file's schema" (values: List<(Quoting, Value)>) {
  check_values(values.map(((quoting, value)) => quoting.of(value)))
}

// Drawn values seldom line up, so this tries every short one before the word that matters.
test "the same holds for every short string before a 'comment'" {
  first = each(Quoting.all).of([each(Fragment.all), each(Fragment.all)])
  quoting = each(Quoting.all)
  check_values([first, quoting.of([:comment]), quoting.of([:hash])])
}

test "a COMMENT is a sign of MySQL only if the strings above end in one place, but ENGINE always is" {
  (string, is_sure) = each(
    (each(`'a'`, `'it''s'`, `'a\b'`, `'\\'`, `'\"'`, `"\'"`, `E'\''`), true),
    (each(`'it\'s'`, `'5\''`, `'\\\''`, `"\""`), false),
  )
  start = each("create table m (a text default {string}", "select {string}; create table m (a text")
  (end, is_sign) = each(("comment 'x')", is_sure), ("comment 'x') engine=InnoDB", true))

  // Only MySQL allows the # comment.
  tables = outcome.tables("{start} {end}; create table last (a int # b\n)") catch _ { [] }
  expect (tables == ["m", "last"]) == is_sign
}

test "a COMMENT's own string may have an escape" {
  sql = `create table m (a int comment 'it\'s')`
  expect outcome.tables(sql) == ["m"] and outcome.warned_lines(sql) == []
}

test "a key between two escaped quotes has a warning, until the file is marked as MySQL's" {
  b = `create table b(x text default 'it\'s', a_id int references a, y text default 'he\'s');`
  expect a_to_b([table_a, b]) == (:no_route, [2])
  expect a_to_b(["/*!40101 */", table_a, b]) == (:flagged, [])
}

test "a string that ends in a backslash has a warning, unless the file says that it may" {
  b = `create table b(x text default 'C:\', a_id int references a);`
  expect a_to_b([table_a, b]) == (:flagged, [2])
  expect a_to_b(["SET standard_conforming_strings = on;", table_a, b]) == (:flagged, [])
}
