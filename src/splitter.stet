// Finds where each statement ends. It knows the client commands that dumps of PostgreSQL, MySQL,
// SQLite and SQL Server use.
import ./backslashes { Backslashes }
import ./dialect
import ./problem { Problem }
import ./tokens { Lexer, Token, first_word }

pub type Splitter {
  lexer: Lexer,
  // The file has a GO, so it's in SQL Server's batches.
  has_batches: Bool = false,
}

pub fn Splitter.new(text: Str, is_mysql: Bool) -> Splitter {
  Splitter { lexer: Lexer.new(text, is_mysql) }
}

pub fn Splitter.is_at_end(self) -> Bool { @lexer.scanner.is_at_end() }

pub fn Splitter.remaining(self) -> Size { @lexer.scanner.remaining() }

// Calls `handle` with each statement's tokens, which leave out the comments and the semicolon. It's
// also told whether they may run on into another statement, as SQL Server allows.
// Returns warnings about keys that may not be among those tokens.
pub fn each_statement(
  text: Str,
  handle: fn([Token], Bool) fails Problem,
) -> ignorable List<Problem> {
  is_mysql = dialect.looks_like_mysql(text)
  var splitter = Splitter.new(text, is_mysql), backslashes = Backslashes.new()
  splitter.has_batches = reaches_go(splitter)
  while not splitter.is_at_end() {
    tokens = splitter.statement()
    if tokens.is_empty() { continue }
    if not is_mysql { backslashes.read(tokens) }
    handle(tokens, splitter.may_have_run_on())
  }

  var warnings = copy splitter.lexer.warnings
  if backslashes.warning(text) is some(warning) { warnings.push(warning) }
  warnings
}

// Returns whether the last statement's tokens may include another's, as SQL Server allows.
fn Splitter.may_have_run_on(self) -> Bool {
  is_ended = @lexer.scanner.text_since(0).ends_with(@lexer.terminator)
  not @lexer.is_mysql and (@has_batches or not is_ended)
}

// A routine that comes before the first GO runs on to it. Only reading the file can tell a GO from
// a line of a comment, a string or data, but most files have no such line at all.
fn reaches_go(take splitter: Splitter) -> Bool {
  claim terminates

  if not splitter.lexer.scanner.rest.split('\n').any(line => is_go(line.trim_start())) {
    return false
  }

  while not (splitter.has_batches or splitter.is_at_end()) {
    decreases splitter.remaining()

    _ = splitter.statement() catch _ { return false }
  }

  splitter.has_batches
}

// Consumes a statement, and any rows of data that belong to it.
pub fn Splitter.statement(edit self) -> List<Token> {
  claim terminates
  claim if succeeds and not (old self).is_at_end() { @remaining() < (old self).remaining() }

  tokens = @statement_tokens()
  is_copy = tokens.first() is some(first) and first.matches("copy")
  if is_copy and tokens.any(token => token.matches("stdin")) { @lexer.skip_copied_rows() }
  tokens
}

fn Splitter.statement_tokens(edit self) -> List<Token> {
  claim if succeeds and not (old self).is_at_end() { @remaining() < (old self).remaining() }

  var tokens = List<Token>()
  loop {
    invariant @remaining() + tokens.size <= (old self).remaining()
    decreases @remaining()

    gap_start = @lexer.scanner.offset()
    line_before = @lexer.line
    @lexer.skip_gap()
    is_in_routine = @has_batches and defines_a_routine(tokens)
    if @is_at_end() or (not is_in_routine and @lexer.eat_terminator()) { return tokens }
    if tokens.is_empty() and @eat_client_command() { return tokens }
    if not tokens.is_empty() {
      begins_line = @lexer.line > line_before
      is_name_due = tokens[tokens.size - 1].matches_any([",", "(", "select", "where", "by"])
      if begins_line and @sees_go() and not is_name_due { return tokens }
      if not is_in_routine and @sees_definition(tokens) {
        if begins_line or not (@lexer.is_mysql or can_mention_definition(tokens)) { return tokens }
      }
    }

    tokens.push(@lexer.token(tokens.last(), follows_space: @lexer.scanner.offset() > gap_start))
  }
}

// Consumes a line that's meant for the database's client, such as psql, and isn't SQL.
fn Splitter.eat_client_command(edit self) -> Bool {
  claim if result { @remaining() < (old self).remaining() } else { self == old self }

  word = first_word(@lexer.scanner.rest)
  is_delimiter = word.equals_no_case_ascii("delimiter")
  if not (is_delimiter or @sees_go() or @lexer.scanner.peek() is some('\\' | '#')) { return false }

  if @sees_go() { @has_batches = true }
  command = @lexer.eat_rest_of_line()
  if is_delimiter and command.words().get(1) is some(terminator) { @lexer.terminator = terminator }
  true
}

fn Splitter.sees_go(self) -> Bool { is_go(@lexer.scanner.rest) }

// GO has a line to itself, apart from a count and a comment.
fn is_go(rest: Str) -> Bool {
  if not first_word(rest).equals_no_case_ascii("go") { return false }
  count = rest[2..].cut('\n').0.cut_text("--").0.trim()
  count.is_empty() or count.to_u64() is not none
}

// SQL Server needs no semicolons, so a definition ends the statement before it, or an IF's
// condition. Under another delimiter, it may be in the body of a procedure.
fn Splitter.sees_definition(self, tokens: [Token]) -> Bool {
  word = first_word(@lexer.scanner.rest)
  if @lexer.terminator != ";" { return false }
  if word.equals_no_case_ascii("create") { return true }
  if not (word.equals_no_case_ascii("alter") or word.equals_no_case_ascii("drop")) { return false }

  // ALTER TABLE has clauses such as DROP INDEX, which have no ON.
  is_altering = tokens.size > 1 and tokens[0].matches("alter") and tokens[1].matches("table")
  rest = @lexer.scanner.rest[word.size..].trim_start()
  match first_word(rest).lower_ascii() {
    "table" => true
    "index" if is_altering => {
      clause = rest[..rest.find_in(ascii_set(",;\n")) else rest.size]
      clause.words().any(each => each.equals_no_case_ascii("on"))
    }
    "index" | "schema" | "database" => not is_altering
    else => false
  }
}

// Returns whether CREATE TABLE or the like would be a part of this statement, as it is of a GRANT.
fn can_mention_definition(tokens: [Token]) -> Bool {
  last = tokens.last() else return false
  last.matches_any(["grant", "revoke", "deny", "for", "show", "explain", "do", ",", "(", "."])
    or (tokens.get(1) is some(kind) and kind.matches_any(["publication", "extension"]))
    or defines_a_routine(tokens)
}

// The body of one of these doesn't run with the file. In SQL Server, it's the rest of the batch.
pub fn defines_a_routine(tokens: [Token]) -> Bool {
  if not (tokens.first() is some(first) and first.matches_any(["create", "alter"])) { return false }
  kind =
    tokens.get(if tokens.size > 1 and tokens[1].matches("or") { 3 } else { 1 }) else return false
  kind.matches_any(["proc", "procedure", "function", "trigger", "definer"])
}
