import ./load
import ./outcome { a_to_b, schema_of, split }
import ./samples { Piece, Pieces, Runner, table_a, table_b, tables }
import ./schema { Schema, Unique }

test "statements end at semicolons, and the last needs none" {
  expect split("\u{feff}a(b,é);;\r\n c.d") == ["a ( b , é )", "c . d"]
}

test "psql's commands and copied rows aren't SQL" {
  expect split("\\connect it's\nCOPY t FROM stdin;\n1\tit's;\n\\.\nb") == ["COPY t FROM stdin", "b"]
  expect split("copy t from stdin;\n1\n") fails Problem {
    line: 1,
    message: "this COPY is never closed",
  }
}

test "DELIMITER keeps a procedure in one piece" {
  expect split("/*!1 */\nDELIMITER $$\nbegin a;\ndrop table t; end$$\nDELIMITER ;\nb; c")
    == ["begin a ; drop table t ; end", "b", "c"]
}

test "a delimiter that could be a word doesn't stop the reading of a procedure" {
  expect split("DELIMITER $\nGO\ncreate proc p$") == ["create proc p $"]
}

test "GO or the next definition ends a statement that has no semicolon" {
  expect split("a\r\nGO\r\nb\n go int\ncreate table c\nalter table d\n drop column e")
    == ["a", "b go int", "create table c", "alter table d drop column e"]
}

test "a GO ends a batch in each of its forms" {
  go = each("GO", "  go") + each("", " ", " 2", " -- done", "-- done", " 2 -- twice")
  end = each("\n", "\r\n")
  expect split("a{end}{go}{end}create proc p as b; c{end}{go}{end}d")
    == ["a", "create proc p as b ; c", "d"]
}

test "go is a name where a list isn't finished" {
  start = each("select", "select a,", "unique (")
  expect split("{start}\n  go{each("", " -- c")}\nb; create function f; c")
    == [split("{start} go b")[0], "create function f", "c"]
}

test "a script means the same whatever is between its statements" (pieces: Pieces) {
  var plain = "{tables}", varied = "{tables}", may_take_columns = false
  for at, (joint, piece) in pieces {
    follows_table = at == 0 or pieces[at - 1].1 == :new_table
    if follows_table and joint is :space | :line and piece == :query { may_take_columns = true }
    plain.add(";\n{piece.sql}")
    varied.add("{joint.sql}{piece.sql}")
  }

  // In MySQL, a query straight after a table's list gives it columns, if a semicolon ends them
  // both.
  if may_take_columns and not pieces.any(each => each.0 == :batch) {
    expect listed_part(schema_of(varied)) == schema_of(plain)
  } else {
    expect schema_of(varied) == schema_of(plain)
  }
}

fn listed_part(schema: Schema?) -> Schema? {
  var listed = try schema
  for edit table in listed.tables { table.has_unlisted_columns = false }
  listed
}

test "a statement that only mentions a definition defines and drops nothing" {
  mention = each(
    "grant create table to ann",
    "revoke grant option for create table, drop table from ann",
    "show create table t",
    "alter publication news drop table t",
    "alter extension audit drop table t",
    "create procedure tidy() drop table t",
    "create event nightly on schedule every 1 day do drop table t",
  )
  expect load.from_sql("{tables}; {mention}") == load.from_sql(tables)
}

test "a schema's drop is noticed in the middle of a line" {
  change = "drop " + each("schema", "database") + " old"
  run = each("if 1 = 1 {change}", Runner.block.of(change))
  expect schema_of("create table old.t (a); {run}") is none
}

test "a DROP INDEX that begins a line is noticed with no semicolon before it" {
  change = each("select 1\ndrop index k on t", "alter table t\ndrop index k")
  expect load.from_sql("create table t (a);\n{change}") fails Problem { line: 3, .. }
}

test "a key after an IF belongs to its own table, and not to the statement before" {
  expect outcome.keys(`
    create table p (id int primary key); create table t (a int); create table u (a int);
    ALTER TABLE t ADD b int
    IF OBJECT_ID('k') IS NULL ALTER TABLE u ADD CONSTRAINT k FOREIGN KEY (a) REFERENCES p (id)
    `)
    == ["u(a) p(id)"]
}

test "an index after an IF doesn't make the column before it unique" {
  table = load.from_sql(`
    create table t (a int);
    ALTER TABLE t ADD b int
    IF 1 = 1 CREATE UNIQUE INDEX k ON t (a, b)
    `).schema.tables[0]
  expect table.uniques == [Unique { columns: [0, 1], is_primary: false }]
  expect table.columns[1].declared_type == "int"
}

test "the body of a SQL Server procedure neither defines nor drops anything" {
  sql = """
    create table t (a primary key)
    GO
    {each("create procedure", "CREATE OR ALTER PROC", "alter trigger")} refresh as begin
      create table copied (a unique);
      drop index k on t
      exec sp_rename 't', 'u';
      drop table t;
    end
    GO
    create table c (b references t);
    """
  expect load.from_sql(sql).schema.tables.map(table => table.name) == ["t", "c"]
  expect outcome.keys(sql) == ["c(b) t(a)"] and outcome.warnings(sql) == []
}

test "a table after a procedure is kept, though the GO between them has a comment" {
  sql = "GO\ncreate procedure p as select 1\nGO -- done\ncreate table t (a int)\nGO"
  expect load.from_sql(sql).schema.tables.map(table => table.name) == ["t"]
}

test "a view's column named go doesn't hide the tables after a function" {
  sql = """
    create view v as select a,
        go
      from lights;
    create function f() returns int as 'select 1';
    create table t (a int);
    """
  expect load.from_sql(sql).schema.tables.map(table => table.name) == ["t"]
}

test "a routine has no effect, whatever is in its body and whichever batch it is" (body: Pieces) {
  head = each("create procedure", "CREATE OR ALTER FUNCTION", "alter trigger")
  code = body.map(((joint, piece)) => "{if joint == :batch { ";" } else { joint.sql }}{piece.sql}")
  var batches: List<Text> = [tables, Piece.new_key.sql]
  batches.insert(each(0..=2), "{head} r as begin select 1{code.join("")} end")
  expect schema_of(batches.join("\nGO\n")) == schema_of("{tables}; {Piece.new_key.sql}")
}

test "a routine ends at its semicolon in a file where go is never the command" {
  go = each(
    "/*\ngo\n*/",
    "select '\ngo\n'",
    "select a,\ngo\nfrom t",
    "copy languages from stdin;\ngo\n\\.",
    "DELIMITER go\nselect 1\ngo",
  )
  expect schema_of("create function f() returns int as 'select 1';\n{tables};\n{go}")
    == schema_of(tables)
}

test "a procedure before the first GO defines nothing" {
  lines: List<Str> = [
    "create procedure p as begin",
    "create table c(id int);",
    "alter table b add unique (a_id);",
    "end",
    "GO",
    table_a,
    table_b,
  ]
  expect a_to_b(lines) == (:flagged, [])
  expect outcome.tables(lines.join("\n")) == ["a", "b"]
}
