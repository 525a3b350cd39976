import ./outcome
import ./splitter { each_statement }

// Returns each statement with a space between its tokens.
fn split(text: Str) -> List<Text> {
  var statements = List<Text>()
  each_statement(
    text,
    (tokens, _) => statements.push(tokens.map(token => "{token.text}").join(" ")),
  )
  statements
}

test "statements end at semicolons, and the last needs none" {
  expect split("\u{feff}a(b,é);;\r\n c.d") == ["a ( b , é )", "c . d"]
}

test "a semicolon in a comment, a string or a name ends nothing" {
  expect split("a -- ;\n /* ; */ 'it''s;' \"x;\"\"y\"") == ["a 'it''s;' \"x;\"\"y\""]
}

test "what's never closed is reported at the line where it opens" {
  expect split("a\n'b\nc' 'd\n") fails Problem { line: 3, message: "this string is never closed" }
  expect split("\n\"a") fails Problem { line: 2, message: "this name is never closed" }
  expect split("/*\n*/ /* a\n") fails Problem { line: 2, message: "this comment is never closed" }
}

test "a backslash escapes a quote only in MySQL and in an E string" {
  expect split(`a '\'; b E'\';'; c`) == [`a '\'`, `b E'\';'`, "c"]
  expect split(`/*!40101 x */; a '\';' "\";"; b '\\'; c # ;`) == [`a '\';' "\";"`, `b '\\'`, "c"]
}

test "a file is MySQL's if a table names its engine" {
  expect split(`create table a ('\';') ENGINE=InnoDB; b`)
    == [`create table a ( '\';' ) ENGINE = InnoDB`, "b"]
}

const mysql_tables: List<Str> = [
  "create table m (a int) ENGINE=InnoDB",
  "create table m (a int)\nENGINE = MyISAM",
  "create table m (\n  a int\n)\n  Engine InnoDB",
  "CREATE TABLE m (a int) DEFAULT CHARACTER SET utf8mb4 engine = InnoDB",
  `create table m (a int comment 'it\'s')`,
]

// Only in MySQL does the backslash keep the string open.
fn is_read_as_mysql(text: Str) -> Bool { not split(text + `; a '\'; b -- '`).has("b") }

test "the sign of MySQL counts however it's laid out, but not in a comment, a string or data" {
  sign = each(mysql_tables)
  expect is_read_as_mysql(sign)

  plain = sign.replace(`\'`, "")
  expect not is_read_as_mysql(
    each(
      "/* {plain} */",
      "copy posts from stdin;\n1\ttry this; {plain};\n\\.\n",
      "-- {plain.replace("\n", "\n-- ")}\n",
      "comment on table t is '{plain.replace("'", "''")}'",
    )
  )
}

test "a file isn't MySQL's for a name, or for a comment that's meant for Doxygen" {
  expect not is_read_as_mysql(
    each(
      "create table cars (\nENGINE text, comment text default 'new')",
      "create table totals as select count(*) engine from cars",
      "create view totals as select count(*) engine_count from cars",
      "/*! The cars */",
    )
  )
}

test "brackets make a name or an array" {
  expect split("[a;b].[c]]d] ([e],[f]) `g;`") == ["[a;b] . [c]]d] ( [e] , [f] ) `g;`"]
  expect split("int[3][] text [] array ['a]', [1]]")
    == ["int [ 3 ] [ ] text [ ] array [ 'a]' , [ 1 ] ]"]
}

test "the body of a function is one string" {
  expect split("a $f$ b; $$ ' $f$; c $1 $$;$$") == ["a $f$ b; $$ ' $f$", "c $1 $$;$$"]
}

test "comments nest, unless that leaves one open" {
  expect split("/* a /* b */ c */ d") == ["d"]
  expect split("/* see sql/*.sql */ d /* e */ f") == ["d f"]
}

test "psql's commands and copied rows aren't SQL" {
  expect split("\\connect it's\nCOPY t FROM stdin;\n1\tit's;\n\\.\nb") == ["COPY t FROM stdin", "b"]
  expect split("copy t from stdin;\n1\n") fails Problem {
    line: 1,
    message: "this COPY is never closed",
  }
}

test "DELIMITER keeps a procedure in one piece" {
  expect split("/*!1 */\nDELIMITER $$\nbegin a;\ndrop table t; end$$\nDELIMITER ;\nb; c")
    == ["begin a ; drop table t ; end", "b", "c"]
}

test "a delimiter that could be a word doesn't stop the reading of a procedure" {
  expect split("DELIMITER $\nGO\ncreate proc p$") == ["create proc p $"]
}

test "GO or the next definition ends a statement that has no semicolon" {
  expect split("a\r\nGO\r\nb\n go int\ncreate table c\nalter table d\n drop column e")
    == ["a", "b go int", "create table c", "alter table d drop column e"]
}

test "a GO ends a batch in each of its forms" {
  go = each("GO", "  go") + each("", " ", " 2", " -- done", "-- done", " 2 -- twice")
  end = each("\n", "\r\n")
  expect split("a{end}{go}{end}create proc p as b; c{end}{go}{end}d")
    == ["a", "create proc p as b ; c", "d"]
}

test "go is a name where a list isn't finished" {
  start = each("select", "select a,", "unique (")
  expect split("{start}\n  go{each("", " -- c")}\nb; create function f; c")
    == [split("{start} go b")[0], "create function f", "c"]
}

const trigger = "/*!50003 CREATE*/ /*!50003 TRIGGER t BEFORE INSERT ON jobs FOR EACH ROW"

test "a cron schedule in a trigger or a view loses no tables" {
  middle = each(
    "DELIMITER ;;\n{trigger} SET NEW.cron = '*/5 * * * *' */;;\nDELIMITER ;",
    "/*!50001 CREATE VIEW v AS SELECT id FROM jobs WHERE cron = '*/5 * * * *' */;",
    "DELIMITER ;;\n{trigger} -- it's hourly\nSET NEW.cron = '0 * * * *' */;;\nDELIMITER ;",
  )
  (last, tables) =
    each(("CREATE TABLE tags(color char(4) DEFAULT '#fff');", "jobs runs tags"), ("", "jobs runs"))
  sql = """
    CREATE TABLE jobs(id int primary key, cron text) ENGINE=InnoDB;
    {middle}
    CREATE TABLE runs(job_id int, FOREIGN KEY (job_id) REFERENCES jobs (id)) ENGINE=InnoDB;
    {last}
    """
  expect outcome.tables(sql).join(" ") == tables and outcome.warned_lines(sql) == []
  expect outcome.printed(sql, "runs", "jobs")
    == "FROM runs r1\nJOIN jobs j1\n  ON j1.id = r1.job_id"
}

// What MySQL allows in the code that it runs from a comment.
table Code       | sql: Str {
  word           | "x"
  product        | "2 * 3 / 4"
  string         | "'*/5 /*'"
  introduced     | "_utf8'*/'"
  escaped        | `'it\'s */'`
  doubled        | "'it''s */;'"
  backslash      | `'\\'`
  comment_marks  | "'-- #'"
  double_quoted  | `"it's \" */"`
  name           | "`it's */ \\`"
  dashes         | "-- it's \"a`\n"
  hash           | "# it's\n"
  remark_on_cron | "-- */5 isn't often\n"
  block          | "/* it's */"
  semicolon      | ";\n"
}

// Each gives the statements that come before the comment, and how that opens.
const runnable_starts: List<Str> = [
  "/*!50003 ", "a; /*!50003 ", "a; /*M!100100 ", "a; /*M! ", "/*!1 */ a; /*!", "/*!1 */ a; /*M!",
]

fn check_hidden(code: [Code]) {
  start = each(runnable_starts)
  end = each(" ", " -- it's all ")
  rest = "*/;\nb '#' '*/'; /*!1 c */; d"
  hidden = code.map(part => part.sql).join(" ")
  expect split("{start}{hidden}{end}{rest}") == split(start + rest)
}

test "a comment that MySQL runs ends where its code does" (code: List<Code>) { check_hidden(code) }

test "the same holds for every two pieces of code" {
  check_hidden([each(Code.all), each(Code.all)])
}

test "a comment that isn't code ends at its first */, whatever quotes it has" {
  (start, open) = each(("", each("/*", "/*!")), ("/*!1 */", "/*"))
  comment = "{open} Ann{each("'", "\"", "`")}s */"
  expect split("{start}{comment} a; {comment} b") == ["a", "b"]
}

test "so does one that would never end if it were code" {
  expect split("/*!1 {each("it's", "see /* x", "-- x")} */ a; b 'c'") == ["a", "b 'c'"]
  expect split("\n/*!1 'a'") fails Problem { line: 2, message: "this comment is never closed" }
}
