import ./load
import ./outcome { split }

test "a semicolon in a comment, a string or a name ends nothing" {
  expect split("a -- ;\n /* ; */ 'it''s;' \"x;\"\"y\"") == ["a 'it''s;' \"x;\"\"y\""]
}

test "what's never closed is reported at the line where it opens" {
  expect split("a\n'b\nc' 'd\n") fails Problem { line: 3, message: "this string is never closed" }
  expect split("\n\"a") fails Problem { line: 2, message: "this name is never closed" }
  expect split("/*\n*/ /* a\n") fails Problem { line: 2, message: "this comment is never closed" }
}

test "a backslash escapes a quote only in MySQL and in an E string" {
  expect split(`a '\'; b E'\';'; c`) == [`a '\'`, `b E'\';'`, "c"]
  expect split(`/*!40101 x */; a '\';' "\";"; b '\\'; c # ;`) == [`a '\';' "\";"`, `b '\\'`, "c"]
}

test "brackets make a name or an array" {
  expect split("[a;b].[c]]d] ([e],[f]) `g;`") == ["[a;b] . [c]]d] ( [e] , [f] ) `g;`"]
  expect split("int[3][] text [] array ['a]', [1]]")
    == ["int [ 3 ] [ ] text [ ] array [ 'a]' , [ 1 ] ]"]
}

test "the body of a function is one string" {
  expect split("a $f$ b; $$ ' $f$; c $1 $$;$$") == ["a $f$ b; $$ ' $f$", "c $1 $$;$$"]
}

test "a # can be part of a name" {
  expect outcome.keys(
    "create table p (cust# int primary key); create table c (cust# int references p)"
  ) == ["c(cust#) p(cust#)"]
}

test "a name in brackets can follow an operator" {
  expect outcome.keys(`
    create table p (id int primary key);
    create table c ([Mfr's] int, a as (2*[Mfr's]), b int references p, c as (3*[Mfr's]))
    `)
    == ["c(b) p(id)"]
}

test "files that were joined together may each have a byte-order mark" {
  loaded = load.from_sql("\u{feff}create table a (x);\n\u{feff}create table b (x);")
  expect loaded.schema.tables.map(table => table.name) == ["a", "b"]
}

// Returns how a query has to spell each table and column, and how many keys there are.
fn spellings(sql: Str) -> (List<Text>, Int) {
  schema = load.from_sql(sql).schema
  names = schema.tables.flat_map(table => [table.sql] + table.columns.map(column => column.sql))
  (names, schema.keys.size)
}

test "a name is read whole wherever it stands, whatever is in it or before it" {
  (name, gap) = each(
    (each("n#", "n#2", "n@x", "n$", "né"), each(" ", "\r\n", " \u{feff}", "/**/")),
    (each("[n]", "[n's]", "[n--]", "[n (]", `"n's"`, "`n's`"), each(" ", "")),
  )
  expect spellings("""
    create table{gap}{name} ({gap}{name} int primary key, a as (2*{gap}{name}), b int);
    alter table{gap}{name} add check (b = 1 or{gap}{name} = 2);
    alter table{gap}{name} add foreign key (b) references{gap}{name} ({gap}{name})
    """)
    == ([name, name, "a", "b"], 1)
}
