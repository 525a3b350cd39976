// Finds out whether a file that's read with no backslash escapes may have been meant with them.
import ./doubt
import ./problem { Problem }
import ./reader { Reader }
import ./tokens { Token }

pub type Backslashes {
  // The file has set standard_conforming_strings on.
  are_literal: Bool = false,
  // The line of the first string that ends at a \', where MySQL would go on.
  ends_early: Int? = none,
  // The line of the first that has a \' inside, as in '5\'', where MySQL would end it.
  ends_late: Int? = none,
  // How often REFERENCES has been read as SQL, and not as part of a string or a comment.
  references_read: Int = 0,
}

pub fn Backslashes.new() -> Backslashes { Backslashes {} }

pub fn Backslashes.read(edit self, words: [Token]) {
  if sets_literal(words) is some(is_on) { @are_literal = is_on }
  @references_read += words.count(word => word.matches("references"))
  if @are_literal { return }
  for word in words {
    match doubt.about(word) {
      some(:ends_in_escaped_quote) => @ends_early = @ends_early else word.line
      some(:holds_escaped_quote) => @ends_late = @ends_late else word.line
      some(:dollar_quote) | none => {}
    }
  }
}

// Returns what the statement sets standard_conforming_strings to, if anything.
fn sets_literal(words: [Token]) -> Bool? {
  var reader = Reader.new(words, words[0].line)
  if not reader.eat_any(["set session", "set local", "set"]) { return none }
  if not (reader.eat("standard_conforming_strings") and reader.eat_any(["=", "to"])) { return none }
  value = try reader.rest.first()
  value.text.trim_chars("'").lower_ascii() is "on" | "true" | "yes" | "1"
}

// `text` is the whole file, which has been read.
pub fn Backslashes.warning(self, text: Str) -> Problem? {
  may_hide_key = @ends_late is not none and tokens.count_references(text) > @references_read
  line = try (@ends_early else if may_hide_key { @ends_late } else { none })
  message =
    "This string has a backslash before a quote, so keys may be missing if the file is MySQL's. "
      + "To mark it as that, give it a first line of /*!40101 */"
  Problem { line, message }
}
