// Returns each statement with a space between its tokens.
fn split(text: Str) -> List<Text> {
  var statements = List<Text>()
  each_statement(text, tokens => statements.push(tokens.map(token => "{token.text}").join(" ")))
  statements
}

test "statements end at semicolons, and the last needs none" {
  expect split("\u{feff}a(b,é);;\r\n c.d") == ["a ( b , é )", "c . d"]
}

test "a semicolon in a comment, a string or a name ends nothing" {
  expect split("a -- ;\n /* ; */ 'it''s;' \"x;\"\"y\"") == ["a 'it''s;' \"x;\"\"y\""]
}

test "what's never closed is reported at the line where it opens" {
  expect split("a\n'b\nc' 'd\n") fails Problem { line: 3, message: "this string is never closed" }
  expect split("\n\"a") fails Problem { line: 2, message: "this name is never closed" }
  expect split("/*\n*/ /* a\n") fails Problem { line: 2, message: "this comment is never closed" }
}
