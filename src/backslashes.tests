// These tests are about files that mean one thing with backslash escapes, and another without.
import ./load
import ./outcome { a_to_b }
import ./samples { table_a, tables }

test "a key between two escaped quotes has a warning, until the file is marked as MySQL's" {
  b = `create table b(x text default 'it\'s', a_id int references a, y text default 'he\'s');`
  expect a_to_b([table_a, b]) == (:no_route, [2])
  expect a_to_b(["/*!40101 */", table_a, b]) == (:flagged, [])
}

test "a string that ends in a backslash has a warning, unless the file says that it may" {
  b = `create table b(x text default 'C:\', a_id int references a);`
  expect a_to_b([table_a, b]) == (:flagged, [2])
  expect a_to_b(["SET standard_conforming_strings = on;", table_a, b]) == (:flagged, [])
}

// What MySQL allows in a string. The ' stands for the string's own quote.
table Fragment  | sql: Str {
  letter        | "s"
  escaped_quote | `\'`
  doubled_quote | "''"
  backslash     | `\\`
  dashes        | "-- "
  line_break    | "\n"
}

type Fragments = List<Fragment> where it.size <= 3

fn mysql_string(fragments: [Fragment], quote: Str) -> Text {
  "'{fragments.map(fragment => fragment.sql).join("")}'".replace("'", quote)
}

test "whatever strings are around a MySQL key, it's kept, or the user is told" (
  before: Fragments,
  after: Fragments,
) {
  quote = each("'", "\"")
  rest = each(", y text default {mysql_string(after, quote)}", " -- it{quote}s\n")
  sql =
    "{tables}; create table c (x text default {mysql_string(before, quote)}, b references p{rest})"
  marked = load.from_sql(each("", "\u{feff}") + "/*!40101 */\n{sql}")
  expect marked.schema.keys.size == 1 and marked.warnings.is_empty()

  unmarked = load.from_sql(sql) catch _ { return }
  expect unmarked.schema.keys.size == 1 or not unmarked.warnings.is_empty()
}

test "only the first string that ends in an odd number of backslashes has a warning" {
  first = each(0..=4)
  second = each(0..=3)
  sql = "select 1,\n'a\n{`\`.repeat(first)}';\ninsert into t values (N'{`\`.repeat(second)}')"
  expect outcome.warned_lines(sql)
    == if first % 2 == 1 { [2] } else if second % 2 == 1 { [4] } else { [] }
}

test "a backslash that can't hide a key has no warning" {
  harmless = each(`select 'a\b', E'\'', E'\\', $$\$$`, `select 'a\''b'`, `-- '\'`, `/* '\' */`)
  expect outcome.warned_lines(
    "{tables}; {harmless}\n; alter table t add foreign key (a) references p"
  ) == []
}

test "a string may end in a backslash just while standard_conforming_strings is on" {
  start = each("SET", "set session") + " standard_conforming_strings " + each("=", "to")
  on = "{start} {each("on", "'ON'", "true")};"
  string = `select 'C:\';`
  expect outcome.warned_lines("{on} {string}") == []
  expect outcome.warned_lines(
    each(
      "{string} {on}",
      "/* {on} */ {string}",
      "{on} {start} off; {string}",
      "set x = on; {string}",
    )
  ) == [1]
}
