import ./outcome { split }

test "statements end at semicolons, and the last needs none" {
  expect split("\u{feff}a(b,é);;\r\n c.d") == ["a ( b , é )", "c . d"]
}

test "a semicolon in a comment, a string or a name ends nothing" {
  expect split("a -- ;\n /* ; */ 'it''s;' \"x;\"\"y\"") == ["a 'it''s;' \"x;\"\"y\""]
}

test "what's never closed is reported at the line where it opens" {
  expect split("a\n'b\nc' 'd\n") fails Problem { line: 3, message: "this string is never closed" }
  expect split("\n\"a") fails Problem { line: 2, message: "this name is never closed" }
  expect split("/*\n*/ /* a\n") fails Problem { line: 2, message: "this comment is never closed" }
}

test "a backslash escapes a quote only in MySQL and in an E string" {
  expect split(`a '\'; b E'\';'; c`) == [`a '\'`, `b E'\';'`, "c"]
  expect split(`/*!40101 x */; a '\';' "\";"; b '\\'; c # ;`) == [`a '\';' "\";"`, `b '\\'`, "c"]
}

test "brackets make a name or an array" {
  expect split("[a;b].[c]]d] ([e],[f]) `g;`") == ["[a;b] . [c]]d] ( [e] , [f] ) `g;`"]
  expect split("int[3][] text [] array ['a]', [1]]")
    == ["int [ 3 ] [ ] text [ ] array [ 'a]' , [ 1 ] ]"]
}

test "the body of a function is one string" {
  expect split("a $f$ b; $$ ' $f$; c $1 $$;$$") == ["a $f$ b; $$ ' $f$", "c $1 $$;$$"]
}

test "psql's commands and copied rows aren't SQL" {
  expect split("\\connect it's\nCOPY t FROM stdin;\n1\tit's;\n\\.\nb") == ["COPY t FROM stdin", "b"]
  expect split("copy t from stdin;\n1\n") fails Problem {
    line: 1,
    message: "this COPY is never closed",
  }
}

test "DELIMITER keeps a procedure in one piece" {
  expect split("/*!1 */\nDELIMITER $$\nbegin a;\ndrop table t; end$$\nDELIMITER ;\nb; c")
    == ["begin a ; drop table t ; end", "b", "c"]
}

test "a delimiter that could be a word doesn't stop the reading of a procedure" {
  expect split("DELIMITER $\nGO\ncreate proc p$") == ["create proc p $"]
}

test "GO or the next definition ends a statement that has no semicolon" {
  expect split("a\r\nGO\r\nb\n go int\ncreate table c\nalter table d\n drop column e")
    == ["a", "b go int", "create table c", "alter table d drop column e"]
}

test "a GO ends a batch in each of its forms" {
  go = each("GO", "  go") + each("", " ", " 2", " -- done", "-- done", " 2 -- twice")
  end = each("\n", "\r\n")
  expect split("a{end}{go}{end}create proc p as b; c{end}{go}{end}d")
    == ["a", "create proc p as b ; c", "d"]
}

test "go is a name where a list isn't finished" {
  start = each("select", "select a,", "unique (")
  expect split("{start}\n  go{each("", " -- c")}\nb; create function f; c")
    == [split("{start} go b")[0], "create function f", "c"]
}
