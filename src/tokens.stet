// Splits a SQL file into statements, and each statement into tokens. It knows the quoting and
// the client commands that dumps of PostgreSQL, MySQL, SQLite and SQL Server use.
import scan { Scanner }
import ./backslashes { Backslashes }
import ./comments { Comments }
import ./problem { Problem }
import ./quotes

// A number counts as a word.
pub type Kind = word | quoted_name | string | symbol

// `text` is as the file has it, with any quotes.
pub data Token { kind: Kind, text: Str, line: Int, follows_space: Bool }

pub fn Token.matches(self, keyword: Str) -> Bool { @text.equals_no_case_ascii(keyword) }

pub fn Token.matches_any(self, keywords: [Str]) -> Bool { keywords.any(each => @matches(each)) }

// Returns whether this is a string whose end depends on whether backslashes are escapes. To MySQL,
// what's in double quotes is a string too.
pub fn Token.has_escaped_quote(self) -> Bool {
  @text[0] is '\'' | '"' and @text.has('\\') and @text.replace(`\\`, "").contains(`\` + @text[..1])
}

const spaces = ascii_set(" \t\r\n\x0c")

fn is_word_char(char: Char) -> Bool {
  char is 'a'..='z' | 'A'..='Z' | '0'..='9' | '_' | '$' or Int(char) > 127
}

const word_chars = ascii_set_where(c => c is 'a'..='z' | 'A'..='Z' | '0'..='9' | '_')

type Terminator = Text where it.size > 0

type Lexer {
  scanner: Scanner,
  line: Int = 1,
  // MySQL's strings have backslash escapes, and its comments can begin with #.
  is_mysql: Bool,
  comments: Comments,
  // MySQL's DELIMITER command changes this.
  terminator: Terminator = ";",
  // The file has a GO, so it's in SQL Server's batches.
  has_batches: Bool = false,
  // How many of an array's brackets are open.
  array_depth: Int = 0,
  warnings: List<Problem> = [],
}

// Calls `handle` with each statement's tokens, which leave out the comments and the semicolon. It's
// also told whether they may run on into another statement, as SQL Server allows.
// Returns warnings about keys that may not be among those tokens.
pub fn each_statement(
  text: Str,
  handle: fn([Token], Bool) fails Problem,
) -> ignorable List<Problem> {
  var lexer = Lexer.new(text, looks_like_mysql(text)), backslashes = Backslashes.new()
  lexer.has_batches = reaches_go(lexer)
  while not lexer.scanner.is_at_end() {
    tokens = lexer.statement()
    if tokens.is_empty() { continue }
    if not lexer.is_mysql { backslashes.read(tokens) }
    is_ended = text[..lexer.scanner.offset()].ends_with(lexer.terminator)
    handle(tokens, not lexer.is_mysql and (lexer.has_batches or not is_ended))
  }

  if backslashes.warning(text) is some(warning) { lexer.warnings.push(warning) }
  lexer.warnings
}

// Counts REFERENCES as a whole word, even in a string or a comment.
pub fn count_references(text: Str) -> Int {
  var scanner = scan.new(text), count = 0
  while not scanner.is_at_end() {
    word = scanner.eat_chars_while(is_word_char)
    if word.equals_no_case_ascii("references") { count += 1 }
    _ = scanner.next()
  }

  count
}

fn Lexer.new(text: Str, is_mysql: Bool) -> Lexer {
  Lexer { scanner: scan.new(text), is_mysql, comments: Comments.new(is_mysql) }
}

// Its dumps have lines such as `/*!40101 SET …`. Any other file has to be read as MySQL would read
// it, to tell a table's options from the same words in a comment or a string.
fn looks_like_mysql(text: Str) -> Bool {
  claim terminates

  for line in text.trim_prefix("\u{feff}").split('\n') {
    if line.starts_with("/*!") and line.get(3) is some('0'..='9') { return true }
  }

  var lexer = Lexer.new(text, true), is_in_doubt = false
  while not lexer.scanner.is_at_end() {
    decreases lexer.scanner.remaining()

    tokens = lexer.statement() catch _ { return false }
    if is_mysql_table(tokens, is_in_doubt) { return true }
    if tokens.any(token => token.has_escaped_quote()) { is_in_doubt = true }
  }

  false
}

// A routine that comes before the first GO runs on to it. Only reading the file can tell a GO from
// a line of a comment, a string or data, but most files have no such line at all.
fn reaches_go(take lexer: Lexer) -> Bool {
  claim terminates

  if not lexer.scanner.rest.split('\n').any(line => is_go(line.trim_start())) { return false }
  while not (lexer.has_batches or lexer.scanner.is_at_end()) {
    decreases lexer.scanner.remaining()

    _ = lexer.statement() catch _ { return false }
  }

  lexer.has_batches
}

// Returns whether this is a CREATE TABLE that names an engine, or gives a column a COMMENT. After a
// string that other databases end somewhere else, a COMMENT is in doubt, since it may be a value.
fn is_mysql_table(tokens: [Token], take is_in_doubt: Bool) -> Bool {
  if not (tokens.size > 2 and tokens[0].matches("create") and tokens[1].matches("table")) {
    return false
  }

  var depth = 0, is_after_list = false
  for at, token in tokens[..tokens.size - 1] {
    if token.matches("(") { depth += 1 }
    if token.matches(")") { (depth, is_after_list) = (depth - 1, true) }
    if token.has_escaped_quote() or dollar_quote(token.text) is not none { is_in_doubt = true }
    is_comment = depth == 1 and token.matches("comment") and tokens[at + 1].kind == :string
    if is_comment and not is_in_doubt { return true }
    if depth == 0 and token.matches_any(["select", "insert", "update", "delete"]) { return false }
    if depth == 0 and is_after_list and token.matches("engine") { return true }
  }

  false
}

// Consumes a statement, and any rows of data that belong to it.
fn Lexer.statement(edit self) -> List<Token> {
  claim terminates
  claim if succeeds and not (old self).scanner.is_at_end() {
    @scanner.remaining() < (old self).scanner.remaining()
  }

  tokens = @statement_tokens()
  is_copy = tokens.first() is some(first) and first.matches("copy")
  if is_copy and tokens.any(token => token.matches("stdin")) { @skip_copied_rows() }
  tokens
}

fn Lexer.statement_tokens(edit self) -> List<Token> {
  claim if succeeds and not (old self).scanner.is_at_end() {
    @scanner.remaining() < (old self).scanner.remaining()
  }

  var tokens = List<Token>()
  @array_depth = 0
  loop {
    invariant @scanner.remaining() + tokens.size <= (old self).scanner.remaining()
    decreases @scanner.remaining()

    gap_start = @scanner.offset()
    line_before = @line
    @skip_gap()
    is_in_routine = @has_batches and defines_a_routine(tokens)
    if @scanner.is_at_end() or (not is_in_routine and @scanner.eat(@terminator)) { return tokens }
    if tokens.is_empty() and @eat_client_command() { return tokens }
    if not tokens.is_empty() {
      begins_line = @line > line_before
      is_name_due = tokens[tokens.size - 1].matches_any([",", "(", "select", "where", "by"])
      if begins_line and @sees_go() and not is_name_due { return tokens }
      if not is_in_routine and @sees_definition(tokens) {
        if begins_line or not (@is_mysql or can_mention_definition(tokens)) { return tokens }
      }
    }

    start = @scanner.offset()
    follows_space = start > gap_start
    kind = @eat_token(tokens.last(), follows_space) catch unclosed { fail unclosed.problem(@line) }
    text = @scanner.text[start..@scanner.offset()]
    tokens.push(Token { kind, text, line: @line, follows_space })
    @count_lines_since(start)
  }
}

// Consumes a line that's meant for the database's client, such as psql, and isn't SQL.
fn Lexer.eat_client_command(edit self) -> Bool {
  claim if result {
    @scanner.remaining() < (old self).scanner.remaining()
  } else {
    self == old self
  }

  word = first_word(@scanner.rest)
  is_delimiter = word.equals_no_case_ascii("delimiter")
  if not (is_delimiter or @sees_go() or @scanner.peek() is some('\\' | '#')) { return false }

  if @sees_go() { @has_batches = true }
  command = @scanner.eat_until('\n')
  if is_delimiter and command.words().get(1) is some(terminator) { @terminator = terminator }
  true
}

fn first_word(text: Str) -> Str { text[..text.skip(0, word_chars)] }

fn Lexer.sees_go(self) -> Bool { is_go(@scanner.rest) }

// GO has a line to itself, apart from a count and a comment.
fn is_go(rest: Str) -> Bool {
  if not first_word(rest).equals_no_case_ascii("go") { return false }
  count = rest[2..].cut('\n').0.cut_text("--").0.trim()
  count.is_empty() or count.to_u64() is not none
}

// SQL Server needs no semicolons, so a definition ends the statement before it, or an IF's
// condition. Under another delimiter, it may be in the body of a procedure.
fn Lexer.sees_definition(self, tokens: [Token]) -> Bool {
  word = first_word(@scanner.rest)
  if @terminator != ";" { return false }
  if word.equals_no_case_ascii("create") { return true }
  if not (word.equals_no_case_ascii("alter") or word.equals_no_case_ascii("drop")) { return false }

  // ALTER TABLE has clauses such as DROP INDEX, which have no ON.
  is_altering = tokens.size > 1 and tokens[0].matches("alter") and tokens[1].matches("table")
  rest = @scanner.rest[word.size..].trim_start()
  match first_word(rest).lower_ascii() {
    "table" => true
    "index" if is_altering => {
      clause = rest[..rest.find_in(ascii_set(",;\n")) else rest.size]
      clause.words().any(each => each.equals_no_case_ascii("on"))
    }
    "index" | "schema" | "database" => not is_altering
    else => false
  }
}

// Returns whether CREATE TABLE or the like would be a part of this statement, as it is of a GRANT.
fn can_mention_definition(tokens: [Token]) -> Bool {
  last = tokens.last() else return false
  last.matches_any(["grant", "revoke", "deny", "for", "show", "explain", "do", ",", "(", "."])
    or (tokens.get(1) is some(kind) and kind.matches_any(["publication", "extension"]))
    or defines_a_routine(tokens)
}

// The body of one of these doesn't run with the file. In SQL Server, it's the rest of the batch.
pub fn defines_a_routine(tokens: [Token]) -> Bool {
  if not (tokens.first() is some(first) and first.matches_any(["create", "alter"])) { return false }
  kind =
    tokens.get(if tokens.size > 1 and tokens[1].matches("or") { 3 } else { 1 }) else return false
  kind.matches_any(["proc", "procedure", "function", "trigger", "definer"])
}

// The rows after PostgreSQL's COPY aren't SQL, and end at a line of their own.
fn Lexer.skip_copied_rows(edit self) {
  claim @scanner.remaining() <= (old self).scanner.remaining()

  start = @scanner.offset()
  quotes.skip_past(edit @scanner, "\n\\.", :copied_rows) catch unclosed {
    fail unclosed.problem(@line)
  }

  @count_lines_since(start)
}

fn Lexer.count_lines_since(edit self, start: Size) {
  @line += @scanner.text_since(start).count("\n")
}

// Skips spaces and comments. Files that were joined together may each have a byte-order mark.
fn Lexer.skip_gap(edit self) {
  claim @scanner.remaining() <= (old self).scanner.remaining()

  loop {
    start = @scanner.offset()
    if @scanner.eat("--") or (@is_mysql and @scanner.eat("#")) {
      _ = @scanner.eat_until('\n')
    } else if @scanner.eat("/*") {
      @comments.skip(edit @scanner, @terminator) catch unclosed { fail unclosed.problem(@line) }
      if hides_key(@scanner.text_since(start)) {
        message = "A foreign key is left out: it's in a comment that only MySQL or MariaDB runs."
        @warnings.push(Problem { line: @line, message })
      }
    } else if @scanner.eat_while(spaces).is_empty() and not @scanner.eat("\u{feff}") {
      return
    }

    @count_lines_since(start)
  }
}

// MySQL runs what's in `/*!40101 … */`, and MariaDB what's in `/*M!100100 … */` too.
fn hides_key(comment: Str) -> Bool {
  code = comment.strip_prefix("/*!") else comment.strip_prefix("/*M!") else return false
  count_references(code.trim_start_chars(ascii_set("0123456789"))) > 0
}

fn Lexer.eat_token(edit self, previous: read Token?, follows_space: Bool) -> Kind {
  claim if succeeds and not (old self).scanner.is_at_end() {
    @scanner.remaining() < (old self).scanner.remaining()
  }

  if @scanner.eat(`'`) {
    if @is_mysql {
      quotes.skip_escaped(edit @scanner, `'`)
    } else {
      quotes.skip_quoted(edit @scanner, `'`, :string)
    }

    :string
  } else if @scanner.eat("E'") or @scanner.eat("e'") {
    quotes.skip_escaped(edit @scanner, `'`)
    :string
  } else if dollar_quote(@scanner.rest) is some(quote) and not @is_mysql {
    _ = @scanner.eat(quote)
    quotes.skip_past(edit @scanner, quote, :string)
    :string
  } else if @scanner.eat(`"`) {
    if @is_mysql {
      quotes.skip_escaped(edit @scanner, `"`)
    } else {
      quotes.skip_quoted(edit @scanner, `"`, :quoted_name)
    }

    :quoted_name
  } else if @scanner.eat("`") {
    quotes.skip_quoted(edit @scanner, "`", :quoted_name)
    :quoted_name
  } else if @scanner.eat("[") {
    if @opens_array(previous, follows_space) {
      @array_depth += 1
      return :symbol
    }

    quotes.skip_quoted(edit @scanner, "]", :quoted_name)
    :quoted_name
  } else if @scanner.peek() is some(char) and is_word_char(char) {
    _ = @scanner.next()

    // A terminator such as $$ can come straight after a word. SQL Server allows `order#`.
    while not @scanner.rest.starts_with(@terminator)
        and @scanner.peek() is some(next)
        and (is_word_char(next) or (next is '#' | '@' and not @is_mysql)) {
      _ = @scanner.next()
    }

    :word
  } else {
    if @scanner.next() == ']' and @array_depth > 0 { @array_depth -= 1 }
    :symbol
  }
}

// Returns the `$$` or `$tag$` that the text begins with, which opens a string in PostgreSQL.
pub fn dollar_quote(text: Str) -> Str? {
  tag = first_word(try text.strip_prefix("$"))
  if text.get(tag.size + 1) == '$' { text[..tag.size + 2] } else { none }
}

// A bracket opens an array in `int[3]`, `ARRAY [1, 2]` and `a[b[1]]`, and a name in
// `[dbo].[orders]` and `2*[price]`. It does no harm to take the subscript in `a[i]` for a name.
fn Lexer.opens_array(self, previous: read Token?, follows_space: Bool) -> Bool {
  if @array_depth > 0 or @scanner.rest.starts_with("]") { return true }
  before = previous else return false
  if before.matches("array") { return true }
  if follows_space or before.matches_any(["(", ",", "."]) { return false }
  inside = @scanner.rest.cut(']').0
  inside.to_int() is not none or inside.starts_with("'") or inside.contains("[")
}
