// Finds the strings whose end is in doubt, because MySQL ends them where other databases don't.
import ./tokens { Token }

// To MySQL, what's in double quotes is a string too, and a backslash escapes a quote.
pub type Doubt =
  | ends_in_escaped_quote  // as in 'C:\'
  | holds_escaped_quote    // as in 'it\'s' or '5\''
  | dollar_quote           // MySQL reads the code inside a $$ string as more of the statement.

// This is asked of every token, and most are passed over by their first byte.
pub inline fn about(token: Token) -> Doubt? {
  match token.text[0] {
    '\'' | '"' => about_quoted(token.text)
    '$' if tokens.dollar_quote(token.text) is not none => :dollar_quote
    else => none
  }
}

fn about_quoted(string: Str) -> Doubt? {
  if not string.has('\\') { return none }

  // In a pair of backslashes, the first escapes the second. So only an odd one can escape a quote.
  unpaired = string.replace(`\\`, "")
  escaped_quote = `\` + string[..1]
  if unpaired.ends_with(escaped_quote) { return :ends_in_escaped_quote }
  if unpaired.contains(escaped_quote) { :holds_escaped_quote } else { none }
}

// Follows how much of a file MySQL reads as the other databases do. An escaped quote leaves the
// rest of the file in doubt, and a dollar quote the rest of its statement.
pub type Agreement { has_ended: Bool = false }

pub fn Agreement.new() -> Agreement { Agreement {} }

// Returns how many of the next statement's tokens come before any doubt.
pub fn Agreement.read(edit self, words: [Token]) -> Size {
  if @has_ended { return 0 }
  first = words.find_where(word => about(word) is not none) else return words.size
  @has_ended = words[first..].any(word => about(word) is some(doubt) and doubt != :dollar_quote)
  first
}
