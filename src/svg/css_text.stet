// Simplifies CSS so that it can be split at its punctuation, or finds that it can't safely be.
import scan { Scanner }
import ./white_space { spaces }

// CSS that isn't followed, and might have meant anything for any shape.
pub data OddCss { what: Text }

const marks = ascii_set("\"'/\\()[]\{}")
const string_marks = ascii_set("\"'\\\r\n")
const url_marks = ascii_set("\"'\\([]\{}")

// Puts a space for each comment and empties each string, since no cut depends on one. What's left
// has no escapes, and each closing bracket matches the last that was opened.
pub fn simplify(css: Str) -> Text {
  var input = scan.new(css), text = "", closers = ""
  loop {
    plain = input.eat_until_one_of(marks)
    text.add(plain)
    mark = input.next() else return text
    match mark {
      '/' if input.eat("*") => {
        _ = input.eat_until_text("*/")
        _ = input.eat("*/")
        text.add(" ")
        continue
      }
      '"' | '\'' => {
        skip_string(edit input, mark)
        text.push_char(mark)
      }
      '\\' => fail OddCss { what: "A backslash outside quotes" }
      '(' => {
        if plain.last_bytes(3).lower_ascii() == "url" { skip_bare_url(edit input) }
        closers.push(')')
      }
      '[' => closers.push(']')
      '{' => closers.push('}')
      ')' | ']' | '}' => if closers.pop() != mark { fail OddCss { what: "An unmatched {mark}" } }
      else => {}
    }

    text.push_char(mark)
  }
}

// Returns what follows a `@charset` rule at the start of some simplified CSS. The charset's name
// was a string, so only its quotes are left.
pub fn strip_charset(simplified: Str) -> Str? {
  simplified.strip_prefix(`@charset "";`) else simplified.strip_prefix("@charset '';")
}

fn skip_string(edit input: Scanner, quote: Char) {
  loop {
    _ = input.eat_until_one_of(string_marks)
    match input.next() {
      some('\\') => if not input.eat("\r\n") { _ = input.next() }
      some('\r' | '\n') | none => fail OddCss { what: "A quote that isn't closed on its line" }
      some(other) => if other == quote { return }
    }
  }
}

// Punctuation means nothing in a URL that has no quotes. But whether this is one depends on what
// comes before "url", so it's taken only if it ends in the same place either way.
fn skip_bare_url(edit input: Scanner) {
  input.skip_while(spaces)
  if input.peek() is some('"' | '\'') { return }
  url = input.eat_until(')')
  if url.find_in(url_marks) is not none or url.contains("/*") {
    fail OddCss { what: "A quote, bracket, backslash or /* in an unquoted url()" }
  }
}
