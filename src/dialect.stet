// Guesses whether a file is MySQL's, which decides how its strings and comments are read.
import ./doubt { Agreement }
import ./splitter { Splitter }
import ./tokens { Token }

// Its dumps have lines such as `/*!40101 SET …`. Any other file has to be read as MySQL would read
// it, to tell a table's options from the same words in a comment or a string.
pub fn looks_like_mysql(text: Str) -> Bool {
  claim terminates

  for line in text.trim_prefix("\u{feff}").split('\n') {
    if line.starts_with("/*!") and line.get(3) is some('0'..='9') { return true }
  }

  var splitter = Splitter.new(text, is_mysql: true), agreement = Agreement.new()
  while not splitter.is_at_end() {
    decreases splitter.remaining()

    tokens = splitter.statement() catch _ { return false }
    if is_mysql_table(tokens, sure_count: agreement.read(tokens)) { return true }
  }

  false
}

// Returns whether this is a CREATE TABLE that names an engine, or gives a column a COMMENT. After
// the first `sure_count` tokens, a COMMENT may really be a value, so it's no sign. An ENGINE still
// is, since real MySQL files have an escaped quote before their first one.
fn is_mysql_table(tokens: [Token], sure_count: Size) -> Bool {
  if not (tokens.size > 2 and tokens[0].matches("create") and tokens[1].matches("table")) {
    return false
  }

  var depth = 0, is_after_list = false
  for at, token in tokens[..tokens.size - 1] {
    if token.matches("(") { depth += 1 }
    if token.matches(")") { (depth, is_after_list) = (depth - 1, true) }
    is_comment = depth == 1 and token.matches("comment") and tokens[at + 1].kind == :string
    if is_comment and at < sure_count { return true }
    if depth == 0 and token.matches_any(["select", "insert", "update", "delete"]) { return false }
    if depth == 0 and is_after_list and token.matches("engine") { return true }
  }

  false
}
