// Splits a SQL file into statements, and each statement into tokens.
import scan { Scanner }

// Something in the file that the user should hear about.
pub data Problem { line: Int, message: Text }

// A number counts as a word.
pub type Kind = word | quoted_name | string | symbol

// `text` is as the file has it, with any quotes.
pub data Token { kind: Kind, text: Str, line: Int, follows_space: Bool }

pub fn Token.matches(self, keyword: Str) -> Bool { @text.equals_no_case_ascii(keyword) }

pub fn Token.matches_any(self, keywords: [Str]) -> Bool { keywords.any(each => @matches(each)) }

const spaces = ascii_set(" \t\r\n\x0c")

fn is_word_char(char: Char) -> Bool {
  char is 'a'..='z' | 'A'..='Z' | '0'..='9' | '_' | '$' or Int(char) > 127
}

type Lexer { scanner: Scanner, line: Int = 1 }

// Calls `handle` with each statement's tokens, which leave out the comments and the semicolon.
pub fn each_statement(text: Str, handle: fn([Token]) fails Problem) {
  var lexer = Lexer { scanner: scan.new(text.trim_prefix("\u{feff}")) }
  while not lexer.scanner.is_at_end() {
    tokens = lexer.statement()
    if not tokens.is_empty() { handle(tokens) }
  }
}

fn Lexer.statement(edit self) -> List<Token> {
  var tokens = List<Token>()
  loop {
    gap_start = @scanner.offset()
    @skip_gap()
    if @scanner.is_at_end() or @scanner.eat(";") { return tokens }

    start = @scanner.offset()
    kind = @eat_token()
    text = @scanner.text[start..@scanner.offset()]
    tokens.push(Token { kind, text, line: @line, follows_space: start > gap_start })
    @count_lines_since(start)
  }
}

fn Lexer.count_lines_since(edit self, start: Size) {
  @line += @scanner.text_since(start).count("\n")
}

fn Lexer.unclosed(self, what: Str) -> Problem {
  Problem { line: @line, message: "this {what} is never closed" }
}

// Skips spaces and comments.
fn Lexer.skip_gap(edit self) {
  loop {
    start = @scanner.offset()
    if @scanner.eat("--") {
      _ = @scanner.eat_until('\n')
    } else if @scanner.eat("/*") {
      @skip_past("*/", "comment")
    } else if @scanner.eat_while(spaces).is_empty() {
      return
    }

    @count_lines_since(start)
  }
}

fn Lexer.skip_past(edit self, end: Str, what: Str) {
  _ = @scanner.eat_until_text(end)
  if not @scanner.eat(end) { fail @unclosed(what) }
}

fn Lexer.eat_token(edit self) -> Kind {
  if @scanner.eat("'") {
    @skip_quoted("'", "string")
    :string
  } else if @scanner.eat("\"") {
    @skip_quoted("\"", "name")
    :quoted_name
  } else if not @scanner.eat_chars_while(is_word_char).is_empty() {
    :word
  } else {
    _ = @scanner.next()
    :symbol
  }
}

// Skips past the closing quote. A doubled quote stands for itself.
fn Lexer.skip_quoted(edit self, quote: Str, what: Str) {
  @skip_past(quote, what)
  while @scanner.eat(quote) { @skip_past(quote, what) }
}
