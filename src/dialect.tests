import ./load
import ./outcome { split }

test "a file is MySQL's if a table names its engine" {
  expect split(`create table a ('\';') ENGINE=InnoDB; b`)
    == [`create table a ( '\';' ) ENGINE = InnoDB`, "b"]
}

const mysql_tables: List<Str> = [
  "create table m (a int) ENGINE=InnoDB",
  "create table m (a int)\nENGINE = MyISAM",
  "create table m (\n  a int\n)\n  Engine InnoDB",
  "CREATE TABLE m (a int) DEFAULT CHARACTER SET utf8mb4 engine = InnoDB",
  `create table m (a int comment 'it\'s')`,
]

// Only in MySQL does the backslash keep the string open.
fn is_read_as_mysql(text: Str) -> Bool { not split(text + `; a '\'; b -- '`).has("b") }

test "the sign of MySQL counts however it's laid out, but not in a comment, a string or data" {
  sign = each(mysql_tables)
  expect is_read_as_mysql(sign)

  plain = sign.replace(`\'`, "")
  expect not is_read_as_mysql(
    each(
      "/* {plain} */",
      "copy posts from stdin;\n1\ttry this; {plain};\n\\.\n",
      "-- {plain.replace("\n", "\n-- ")}\n",
      "comment on table t is '{plain.replace("'", "''")}'",
    )
  )
}

test "a file isn't MySQL's for a name, or for a comment that's meant for Doxygen" {
  expect not is_read_as_mysql(
    each(
      "create table cars (\nENGINE text, comment text default 'new')",
      "create table totals as select count(*) engine from cars",
      "create view totals as select count(*) engine_count from cars",
      "/*! The cars */",
    )
  )
}

test "a remark about an engine doesn't make a file MySQL's" {
  expect outcome.keys(`
    -- for the (search) engine
    create table p (id int primary key);
    create table c (a text default 'C:\', b int references p, c text default 'D:\');
    `)
    == ["c(b) p(id)"]
}

test "a key between two of MySQL's escaped quotes is kept" {
  (kind, options) = each(("comment", ""), ("default", "DEFAULT CHARSET=utf8 ENGINE=InnoDB"))
  expect outcome.keys("""
    create table p (id int primary key);
    create table c (a text {kind} 'Ann\\'s', b int references p, c text {kind} 'Bo\\'s') {options}
    """)
    == ["c(b) p(id)"]
}

test "a value of 'comment' doesn't make a file MySQL's, after a string that ends in a backslash" {
  (start, warned) = each(("", [2][..]), ("SET standard_conforming_strings = on;\n", []))
  sql = """
    {start}CREATE TABLE users(id int primary key);
    CREATE TABLE exports(escape_char text default '\\');
    CREATE TABLE posts(kind text default '{each("comment", "no comment")}', author int references users);
    CREATE TABLE tags(color text default '{each("#fff", ";")}',
      owner int references users);
    """
  expect outcome.tables(sql) == ["users", "exports", "posts", "tags"]
  expect outcome.warned_lines(sql) == warned
  expect outcome.printed(sql, "exports", "users") is none
  expect outcome.printed(sql, "posts", "tags") == """
    FROM posts p1
    JOIN users u1
      ON u1.id = p1.author
    JOIN tags t1  -- can multiply rows: many t1 per u1
      ON t1.owner = u1.id
    """
}

table Fragment | text: Str {
  backslash    | `\`
  comment      | "comment"
  apostrophe   | "'"
  double_quote | `"`
  space        | " "
  hash         | "#"
  semicolon    | ";"
  parenthesis  | ")"
}

type Value = List<Fragment> where it.size <= 3
type Quoting = single | double | dollars

// Writes the value as SQLite and PostgreSQL read it.
fn Quoting.of(self, value: [Fragment]) -> Text {
  text = value.map(fragment => fragment.text).join("")
  match self {
    :single => "'" + text.replace("'", "''") + "'"
    :double => `"` + text.replace(`"`, `""`) + `"`
    :dollars => "$$" + text + "$$"
  }
}

fn with_defaults(values: [Text]) -> Text {
  var sql = "create table p (id int primary key);"
  for at, value in values {
    sql.add("\ncreate table t{at} (a text default {value}, b int references p);")
  }

  sql
}

fn check_values(values: [Text]) {
  plain = with_defaults(values.map(_ => "'x'"))
  expect load.from_sql(with_defaults(values)).schema == load.from_sql(plain).schema
}

test "what's in its strings never changes a file's schema" (values: List<(Quoting, Value)>) {
  check_values(values.map(((quoting, value)) => quoting.of(value)))
}

// Drawn values seldom line up, so this tries every short one before the word that matters.
test "no short string before a 'comment' changes a file's schema" {
  first = each(Quoting.all).of([each(Fragment.all), each(Fragment.all)])
  quoting = each(Quoting.all)
  check_values([first, quoting.of([:comment]), quoting.of([:hash])])
}

test "a COMMENT is a sign of MySQL only if the strings above end in one place, but ENGINE always is" {
  (string, is_sure) = each(
    (each(`'a'`, `'it''s'`, `'a\b'`, `'\\'`, `'\"'`, `"\'"`, `E'\''`), true),
    (each(`'it\'s'`, `'5\''`, `'\\\''`, `"\""`), false),
  )
  start = each("create table m (a text default {string}", "select {string}; create table m (a text")
  (end, is_sign) = each(("comment 'x')", is_sure), ("comment 'x') engine=InnoDB", true))

  // Only MySQL allows the # comment.
  tables = outcome.tables("{start} {end}; create table last (a int # b\n)") catch _ { [] }
  expect (tables == ["m", "last"]) == is_sign
}

test "a COMMENT's own string may have an escape" {
  sql = `create table m (a int comment 'it\'s')`
  expect outcome.tables(sql) == ["m"] and outcome.warned_lines(sql) == []
}
