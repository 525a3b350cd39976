// Skips to the end of a string, a quoted name or the like, whose opening has been consumed.
import scan { Scanner }
import ./problem { Problem }

// What the text may end in the middle of.
pub table Unclosed | noun: Str {
  string           | "string"
  quoted_name      | "name"
  comment          | "comment"
  copied_rows      | "COPY"
}

pub fn Unclosed.problem(self, line: Int) -> Problem {
  Problem { line, message: "this {@noun} is never closed" }
}

pub fn skip_past(edit scanner: Scanner, end: Str, what: Unclosed) {
  claim scanner.remaining() <= (old scanner).remaining()

  _ = scanner.eat_until_text(end)
  if not scanner.eat(end) { fail what }
}

// Skips past the closing quote. A doubled quote stands for itself.
pub fn skip_quoted(edit scanner: Scanner, quote: Str, what: Unclosed) {
  claim scanner.remaining() <= (old scanner).remaining()

  skip_past(edit scanner, quote, what)
  while scanner.eat(quote) { skip_past(edit scanner, quote, what) }
}

// Like `skip_quoted`, but a backslash also takes the character after it.
pub fn skip_escaped(edit scanner: Scanner, quote: Str) {
  claim scanner.remaining() <= (old scanner).remaining()

  while not scanner.is_at_end() {
    if scanner.eat(quote) {
      if not scanner.eat(quote) { return }
    } else if scanner.next() == '\\' {
      _ = scanner.next()
    }
  }

  fail Unclosed.string
}
