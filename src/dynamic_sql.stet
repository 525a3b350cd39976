// Finds the SQL that a statement runs from a string, as DO and EXEC do.
import ./splitter
import ./tokens { Token }

// Returns the strings that may be run, including those that are stored in a variable first.
pub fn strings_to_run(words: [Token]) -> List<Token> {
  var strings = List<Token>(), is_running = words[0].matches_any(["do", "set"])
  if splitter.defines_a_routine(words) { return strings }
  for at, word in words {
    if word.kind == :string or word.text.starts_with("\"") {
      if is_running { strings.push(word) }
    } else if starts_running(word, words.get(at + 1)) {
      is_running = true
    } else if word.matches_any(takers_of_prose) {
      is_running = false
    }
  }

  strings
}

const takers_of_prose: List<Str> = [
  "insert", "update", "print", "raise", "sp_addextendedproperty", "sp_updateextendedproperty",
]

fn starts_running(word: Token, next: read Token?) -> Bool {
  after = next else return false
  word.matches_any(["exec", "execute", "prepare", "declare"])
    or (word.matches_any(["set", "select"]) and after.matches("@"))
    or (word.matches(":") and after.matches("="))
}

// Returns what's between a string's quotes.
pub fn code_in(string: Token) -> Text {
  if tokens.dollar_quote(string.text) is some(quote) {
    return string.text.trim_prefix(quote).trim_suffix(quote)
  }

  quote = string.text.last_bytes(1)
  inside = string.text.cut_text(quote).1 else panic("a string ends with its quote")
  inside.trim_suffix(quote).replace(quote.repeat(2), quote)
}
