// A position in a statement's tokens, with methods that consume what comes next.
import ./names { Name, TableName }
import ./problem { Problem }
import ./tokens { Token }

// `line` is that of the last token that was consumed.
pub type Reader { pub readonly rest: [Token], line: Int }

pub fn Reader.new(tokens: [Token], line: Int) -> Reader { Reader { rest: tokens, line } }

pub fn Reader.next_line(self) -> Int { @rest.first()?.line else @line }

pub fn Reader.expected(self, what: Str) -> Problem {
  found = if @rest.first() is some(token) { ", but found {token.text}" } else { "" }
  Problem { line: @next_line(), message: "expected {what}{found}" }
}

fn Reader.advance(edit self, count: Size) {
  @line = @rest[count - 1].line
  @rest = @rest[count..]
}

// Returns whether these keywords or symbols come next, as in `sees("primary key")`.
pub fn Reader.sees(self, phrase: Str) -> Bool {
  var at = 0
  for word in phrase.words() {
    if not (@rest.get(at) is some(token) and token.matches(word)) { return false }
    at += 1
  }

  true
}

pub fn Reader.eat(edit self, phrase: Str) -> ignorable Bool {
  if not @sees(phrase) { return false }
  @advance(phrase.words().count())
  true
}

pub fn Reader.eat_any(edit self, phrases: [Str]) -> ignorable Bool {
  for phrase in phrases {
    if @eat(phrase) { return true }
  }

  false
}

pub fn Reader.sees_name(self) -> Bool {
  token = @rest.first() else return false
  token.kind is :word | :quoted_name or token.text.starts_with("'")
}

pub fn Reader.name(edit self) -> Name {
  if not @sees_name() { fail @expected("a name") }
  name = Name.of(@rest[0])
  @advance(1)
  name
}

pub fn Reader.table_name(edit self) -> TableName {
  var qualifiers = List<Name>(), name = @name()
  while @eat(".") { qualifiers.push(replace(edit name, @name())) }
  TableName { qualifiers, name }
}

// Returns none for one of SQL Server's temporary tables, whose names begin with #.
pub fn Reader.lasting_table_name(edit self) -> TableName? {
  if @sees("#") { none } else { @table_name() }
}

// Consumes and returns one token, or an opening bracket and everything up to its closing one.
pub fn Reader.item(edit self) -> [Token] {
  tokens = @rest
  var depth = 0
  for at, token in tokens {
    if token.matches_any(["(", "["]) { depth += 1 }
    if token.matches_any([")", "]"]) { depth -= 1 }
    if depth < 0 {
      fail Problem { line: token.line, message: "this {token.text} closes nothing" }
    }

    if depth == 0 {
      @advance(at + 1)
      return tokens[..at + 1]
    }
  }

  opener = tokens.first() else fail @expected("more")
  fail Problem { line: opener.line, message: "this {opener.text} is never closed" }
}

// Consumes and returns the tokens before the first of these phrases that's outside any brackets.
pub fn Reader.until(edit self, phrases: [Str]) -> [Token] {
  tokens = @rest
  while not @rest.is_empty() and not phrases.any(phrase => @sees(phrase)) { _ = @item() }
  tokens[..tokens.size - @rest.size]
}

// Consumes all that's left, and returns a Reader for each part between commas.
pub fn Reader.split_at_commas(edit self) -> List<Reader> {
  var parts = List<Reader>()
  while not @rest.is_empty() {
    line = @next_line()
    parts.push(Reader.new(@until([","]), line))
    @eat(",")
  }

  parts
}

// Consumes a list in parentheses, and returns a Reader for each of its parts.
pub fn Reader.list(edit self) -> List<Reader> {
  if not @sees("(") { fail @expected("a list in parentheses") }
  group = @item()
  var inside = Reader.new(group[1..group.size - 1], group[0].line)
  inside.split_at_commas()
}
