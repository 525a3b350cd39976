// Splits a SQL file into tokens. It knows the quoting that PostgreSQL, MySQL, SQLite and SQL Server
// use.
import scan { Scanner }
import ./comments { Comments }
import ./problem { Problem }
import ./quotes

// A number counts as a word.
pub type Kind = word | quoted_name | string | symbol

// `text` is as the file has it, with any quotes.
pub data Token { kind: Kind, text: Str, line: Int, follows_space: Bool }

pub fn Token.matches(self, keyword: Str) -> Bool { @text.equals_no_case_ascii(keyword) }

pub fn Token.matches_any(self, keywords: [Str]) -> Bool { keywords.any(each => @matches(each)) }

const spaces = ascii_set(" \t\r\n\x0c")

fn is_word_char(char: Char) -> Bool {
  char is 'a'..='z' | 'A'..='Z' | '0'..='9' | '_' | '$' or Int(char) > 127
}

const word_chars = ascii_set_where(c => c is 'a'..='z' | 'A'..='Z' | '0'..='9' | '_')

pub fn first_word(text: Str) -> Str { text[..text.skip(0, word_chars)] }

// Counts REFERENCES as a whole word, even in a string or a comment.
pub fn count_references(text: Str) -> Int {
  var scanner = scan.new(text), count = 0
  while not scanner.is_at_end() {
    word = scanner.eat_chars_while(is_word_char)
    if word.equals_no_case_ascii("references") { count += 1 }
    _ = scanner.next()
  }

  count
}

pub type Terminator = Text where it.size > 0

pub type Lexer {
  pub readonly scanner: Scanner,
  pub readonly line: Int = 1,
  // MySQL's strings have backslash escapes, and its comments can begin with #.
  pub readonly is_mysql: Bool,
  // What ends a statement, and so a word too. MySQL's DELIMITER command changes it.
  pub terminator: Terminator = ";",
  comments: Comments,
  // How many of an array's brackets are open.
  array_depth: Int = 0,
  pub readonly warnings: List<Problem> = [],
}

pub fn Lexer.new(text: Str, is_mysql: Bool) -> Lexer {
  Lexer { scanner: scan.new(text), is_mysql, comments: Comments.new(is_mysql) }
}

// `previous` is the token before it in its statement.
pub fn Lexer.token(edit self, previous: read Token?, follows_space: Bool) -> Token {
  claim if succeeds and not (old self).scanner.is_at_end() {
    @scanner.remaining() < (old self).scanner.remaining()
  }

  if previous is none { @array_depth = 0 }
  start = @scanner.offset()
  line = @line
  kind = @eat_token(previous, follows_space) catch unclosed { fail unclosed.problem(line) }
  if kind is :string | :quoted_name { @count_lines_since(start) }
  Token { kind, text: @scanner.text[start..@scanner.offset()], line, follows_space }
}

pub fn Lexer.eat_terminator(edit self) -> Bool { @scanner.eat(@terminator) }

pub fn Lexer.eat_rest_of_line(edit self) -> Str { @scanner.eat_until('\n') }

// The rows after PostgreSQL's COPY aren't SQL, and end at a line of their own.
pub fn Lexer.skip_copied_rows(edit self) {
  claim @scanner.remaining() <= (old self).scanner.remaining()

  start = @scanner.offset()
  quotes.skip_past(edit @scanner, "\n\\.", :copied_rows) catch unclosed {
    fail unclosed.problem(@line)
  }

  @count_lines_since(start)
}

fn Lexer.count_lines_since(edit self, start: Size) {
  @line += @scanner.text_since(start).count("\n")
}

// Skips spaces and comments. Files that were joined together may each have a byte-order mark.
pub fn Lexer.skip_gap(edit self) {
  claim @scanner.remaining() <= (old self).scanner.remaining()

  loop {
    start = @scanner.offset()
    if @scanner.eat("--") or (@is_mysql and @scanner.eat("#")) {
      _ = @scanner.eat_until('\n')
    } else if @scanner.eat("/*") {
      @comments.skip(edit @scanner, @terminator) catch unclosed { fail unclosed.problem(@line) }
      if hides_key(@scanner.text_since(start)) {
        message = "A foreign key is left out: it's in a comment that only MySQL or MariaDB runs."
        @warnings.push(Problem { line: @line, message })
      }
    } else if @scanner.eat_while(spaces).is_empty() and not @scanner.eat("\u{feff}") {
      return
    }

    @count_lines_since(start)
  }
}

// MySQL runs what's in `/*!40101 … */`, and MariaDB what's in `/*M!100100 … */` too.
fn hides_key(comment: Str) -> Bool {
  code = comment.strip_prefix("/*!") else comment.strip_prefix("/*M!") else return false
  count_references(code.trim_start_chars(ascii_set("0123456789"))) > 0
}

fn Lexer.eat_token(edit self, previous: read Token?, follows_space: Bool) -> Kind {
  claim if succeeds and not (old self).scanner.is_at_end() {
    @scanner.remaining() < (old self).scanner.remaining()
  }

  if @scanner.eat(`'`) {
    if @is_mysql {
      quotes.skip_escaped(edit @scanner, `'`)
    } else {
      quotes.skip_quoted(edit @scanner, `'`, :string)
    }

    :string
  } else if @scanner.eat("E'") or @scanner.eat("e'") {
    quotes.skip_escaped(edit @scanner, `'`)
    :string
  } else if dollar_quote(@scanner.rest) is some(quote) and not @is_mysql {
    _ = @scanner.eat(quote)
    quotes.skip_past(edit @scanner, quote, :string)
    :string
  } else if @scanner.eat(`"`) {
    if @is_mysql {
      quotes.skip_escaped(edit @scanner, `"`)
    } else {
      quotes.skip_quoted(edit @scanner, `"`, :quoted_name)
    }

    :quoted_name
  } else if @scanner.eat("`") {
    quotes.skip_quoted(edit @scanner, "`", :quoted_name)
    :quoted_name
  } else if @scanner.eat("[") {
    if @opens_array(previous, follows_space) {
      @array_depth += 1
      return :symbol
    }

    quotes.skip_quoted(edit @scanner, "]", :quoted_name)
    :quoted_name
  } else if @scanner.peek() is some(char) and is_word_char(char) {
    _ = @scanner.next()

    // A terminator such as $$ can come straight after a word. SQL Server allows `order#`.
    while not @scanner.rest.starts_with(@terminator)
        and @scanner.peek() is some(next)
        and (is_word_char(next) or (next is '#' | '@' and not @is_mysql)) {
      _ = @scanner.next()
    }

    :word
  } else {
    if @scanner.next() == ']' and @array_depth > 0 { @array_depth -= 1 }
    :symbol
  }
}

// Returns the `$$` or `$tag$` that the text begins with, which opens a string in PostgreSQL.
pub fn dollar_quote(text: Str) -> Str? {
  tag = first_word(try text.strip_prefix("$"))
  if text.get(tag.size + 1) == '$' { text[..tag.size + 2] } else { none }
}

// A bracket opens an array in `int[3]`, `ARRAY [1, 2]` and `a[b[1]]`, and a name in
// `[dbo].[orders]` and `2*[price]`. It does no harm to take the subscript in `a[i]` for a name.
fn Lexer.opens_array(self, previous: read Token?, follows_space: Bool) -> Bool {
  if @array_depth > 0 or @scanner.rest.starts_with("]") { return true }
  before = previous else return false
  if before.matches("array") { return true }
  if follows_space or before.matches_any(["(", ",", "."]) { return false }
  inside = @scanner.rest.cut(']').0
  inside.to_int() is not none or inside.starts_with("'") or inside.contains("[")
}
