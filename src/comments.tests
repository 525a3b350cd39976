import ./load
import ./outcome { a_to_b, split }
import ./problem { Problem }
import ./samples { table_a, tables }

test "comments nest, unless that leaves one open" {
  expect split("/* a /* b */ c */ d") == ["d"]
  expect split("/* see sql/*.sql */ d /* e */ f") == ["d f"]
}

const trigger = "/*!50003 CREATE*/ /*!50003 TRIGGER t BEFORE INSERT ON jobs FOR EACH ROW"

test "a cron schedule in a trigger or a view loses no tables" {
  middle = each(
    "DELIMITER ;;\n{trigger} SET NEW.cron = '*/5 * * * *' */;;\nDELIMITER ;",
    "/*!50001 CREATE VIEW v AS SELECT id FROM jobs WHERE cron = '*/5 * * * *' */;",
    "DELIMITER ;;\n{trigger} -- it's hourly\nSET NEW.cron = '0 * * * *' */;;\nDELIMITER ;",
  )
  (last, listed) =
    each(("CREATE TABLE tags(color char(4) DEFAULT '#fff');", "jobs runs tags"), ("", "jobs runs"))
  sql = """
    CREATE TABLE jobs(id int primary key, cron text) ENGINE=InnoDB;
    {middle}
    CREATE TABLE runs(job_id int, FOREIGN KEY (job_id) REFERENCES jobs (id)) ENGINE=InnoDB;
    {last}
    """
  expect outcome.tables(sql).join(" ") == listed and outcome.warned_lines(sql) == []
  expect outcome.printed(sql, "runs", "jobs")
    == "FROM runs r1\nJOIN jobs j1\n  ON j1.id = r1.job_id"
}

// What MySQL allows in the code that it runs from a comment.
table Code       | sql: Str {
  word           | "x"
  product        | "2 * 3 / 4"
  string         | "'*/5 /*'"
  introduced     | "_utf8'*/'"
  escaped        | `'it\'s */'`
  doubled        | "'it''s */;'"
  backslash      | `'\\'`
  comment_marks  | "'-- #'"
  double_quoted  | `"it's \" */"`
  name           | "`it's */ \\`"
  dashes         | "-- it's \"a`\n"
  hash           | "# it's\n"
  remark_on_cron | "-- */5 isn't often\n"
  block          | "/* it's */"
  semicolon      | ";\n"
}

// Each gives the statements that come before the comment, and how that opens.
const runnable_starts: List<Str> = [
  "/*!50003 ", "a; /*!50003 ", "a; /*M!100100 ", "a; /*M! ", "/*!1 */ a; /*!", "/*!1 */ a; /*M!",
]

fn check_hidden(code: [Code]) {
  start = each(runnable_starts)
  end = each(" ", " -- it's all ")
  rest = "*/;\nb '#' '*/'; /*!1 c */; d"
  hidden = code.map(part => part.sql).join(" ")
  expect split("{start}{hidden}{end}{rest}") == split(start + rest)
}

test "a comment that MySQL runs ends where its code does" (code: List<Code>) { check_hidden(code) }

test "a comment that MySQL runs ends where its code does, for every two pieces of code" {
  check_hidden([each(Code.all), each(Code.all)])
}

test "a comment that isn't code ends at its first */, whatever quotes it has" {
  (start, open) = each(("", each("/*", "/*!")), ("/*!1 */", "/*"))
  comment = "{open} Ann{each("'", "\"", "`")}s */"
  expect split("{start}{comment} a; {comment} b") == ["a", "b"]
}

test "a comment that would never end if it were code ends at its first */" {
  expect split("/*!1 {each("it's", "see /* x", "-- x")} */ a; b 'c'") == ["a", "b 'c'"]
  expect split("\n/*!1 'a'") fails Problem { line: 2, message: "this comment is never closed" }
}

test "a key in a comment that MySQL runs is left out, with a warning" {
  b = "create table b(a_id int);"
  key = "/*!40000 ALTER TABLE b ADD FOREIGN KEY (a_id) REFERENCES a(id) */;"
  expect a_to_b([table_a, b, key]) == (:no_route, [3])
  expect a_to_b([table_a, b, "/*!40000 ALTER TABLE b DISABLE KEYS */;"]) == (:no_route, [])
}

test "whichever part of a key MySQL would run from a comment, the comment has a warning" {
  words = "alter table t add foreign key (a) references p (id)".words().list()
  first = each(0..=7)
  end = each(8..=words.size)
  open = each("/*!", "/*!40000", "/*M!100100") + each("", " ", "\n")
  hidden = words[first..end].join(each(" ", "\n")).upper_ascii()
  comment = "{open}{hidden}*/"

  // The key is only complete with the comment, so without it the statement may be refused.
  loaded = load.from_sql(
    "{tables};\n{words[..first].join(" ")} {comment} {words[end..].join(" ")}"
  ) catch _ {
    return
  }

  expect loaded.schema.keys.is_empty() and loaded.warnings.map(each => each.line) == [2]
}

test "each comment that hides a key has one warning, wherever it stands" {
  comment = "/*!50000 references p,\nb int references p */"
  start = each("", "/*!40101 */ ")
  expect outcome.warned_lines("{start}{tables}; create table c (a int {comment});\n {comment}")
    == [1, 3]
}

test "a comment has no warning unless MySQL runs it and it has the word REFERENCES" {
  comment = each(
    "/* references p */",
    "-- /*!40000 references p */",
    "/* /*!40000 references p */ */",
    "select '/*!40000 references p */'",
    "/*!40000 "
      + each("preferences", "job_references", "references2", "references$", "éreferences")
      + " */",
  )
  expect outcome.warned_lines("{tables};\n{comment}") == []
}
