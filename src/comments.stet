// Finds where a /* comment ends, on which the databases disagree.
import scan { Scanner }
import ./quotes { Unclosed }

// The ways to read a comment, in the order that they're tried.
type Reading =
  | as_code  // MySQL runs what's in `/*! … */`, so a `*/` in one of its strings ends nothing.
  | nested   // PostgreSQL's and SQL Server's comments nest.
  | flat     // SQLite's and MySQL's end at the first `*/`.

// A reading that leaves a comment open shows that the file isn't for a database which reads it so.
// It's then ruled out for the rest of the file, which also saves searching to the end again.
pub type Comments { is_mysql: Bool, ruled_out: List<Reading> }

pub fn Comments.new(is_mysql: Bool) -> Comments {
  Comments { is_mysql, ruled_out: if is_mysql { [:nested] } else { [] } }
}

// The scanner is just after a `/*`, and `terminator` is what ends a statement.
pub fn Comments.skip(edit self, edit scanner: Scanner, terminator: Str) {
  claim scanner.remaining() <= (old scanner).remaining()

  for reading in Reading.all {
    if @ruled_out.has(reading) or (reading == :as_code and not @sees_code(scanner)) { continue }
    var ahead = scanner
    reading.skip(edit ahead, terminator) catch _ {
      @ruled_out.push(reading)
      continue
    }

    scanner = ahead
    return
  }

  fail Unclosed.comment
}

// Outside MySQL, a `/*!` with no number opens a remark for Doxygen.
fn Comments.sees_code(self, scanner: Scanner) -> Bool {
  if scanner.rest.starts_with("M!") { return true }
  code = scanner.rest.strip_prefix("!") else return false
  @is_mysql or code.get(0) is some('0'..='9')
}

fn Reading.skip(self, edit scanner: Scanner, terminator: Str) {
  claim scanner.remaining() <= (old scanner).remaining()

  match self {
    :as_code => skip_code(edit scanner, terminator)
    :nested => skip_nested(edit scanner)
    :flat => quotes.skip_past(edit scanner, "*/", :comment)
  }
}

fn skip_nested(edit scanner: Scanner) {
  claim scanner.remaining() <= (old scanner).remaining()

  var depth = 1
  while depth > 0 {
    if scanner.eat("/*") {
      depth += 1
    } else if scanner.eat("*/") {
      depth -= 1
    } else if scanner.next() is none {
      fail Unclosed.comment
    }
  }
}

// Whatever ends the code, or may hide its end, begins with one of these.
const code_marks = ascii_set("*'\"`/-#")

fn skip_code(edit scanner: Scanner, terminator: Str) {
  claim scanner.remaining() <= (old scanner).remaining()

  loop {
    decreases scanner.remaining()

    _ = scanner.eat_until_one_of(code_marks)
    if scanner.eat("*/") {
      return
    } else if scanner.eat(`'`) {
      quotes.skip_escaped(edit scanner, `'`)
    } else if scanner.eat(`"`) {
      quotes.skip_escaped(edit scanner, `"`)
    } else if scanner.eat("`") {
      quotes.skip_quoted(edit scanner, "`", :quoted_name)
    } else if scanner.eat("/*") {
      quotes.skip_past(edit scanner, "*/", :comment)
    } else if scanner.eat("--") or scanner.eat("#") {
      while not (scanner.peek() is none | some('\n') or sees_last_close(scanner, terminator)) {
        _ = scanner.next()
      }
    } else if scanner.next() is none {
      fail Unclosed.comment
    }
  }
}

// mysqldump puts its `*/` on the code's last line, even if that ends in a comment.
fn sees_last_close(scanner: Scanner, terminator: Str) -> Bool {
  after = scanner.rest.strip_prefix("*/") else return false
  rest = after.trim_start_chars(ascii_set(" \t\r"))
  rest.get(0) is none | some('\n' | ';') or rest.starts_with(terminator)
}
