// Makes every kind of line ending into an LF, so that a label is seen after any of them.
import ./letters

// A page break beside a line's own ending only parts two pages, and mustn't add a blank line.
table ends_line(before: Char?, c: Char, after: Char?) -> Bool {
  _                 | '\r'    | some('\n')        => false
  some('\n' | '\r') | '\u{c}' | _                 => false
  _                 | '\u{c}' | some('\n' | '\r') => false
  _                 | '\r' or '\u{b}' or '\u{c}' or '\u{85}' or '\u{2028}' or '\u{2029}' | _ => true
  _                 | _       | _                 => false
}

// It leaves CR LF as it is, since `lines` knows that one.
pub fn unify(text: Str) -> Text {
  claim letters.of(result) == letters.of(text)

  chars = text.char_list()
  var unified = ""
  for at, c in chars {
    invariant letters.of(unified) == letters.among(chars[..at])

    proof letters.among_split(chars, 0, at, at + 1)
    written = if ends_line(chars.get(at - 1), c, chars.get(at + 1)) { '\n' } else { c }
    prove letters.of("{written}") == letters.among(chars[at..at + 1])
    unified.push_char(written)
  }

  unified
}

test unify {
  "a\rb\r\rc\r"         => "a\nb\n\nc\n"
  "a\r\nb"              => "a\r\nb"
  "a\u{c}b"             => "a\nb"
  "a\n\u{c}b\u{c}\r\nc" => "a\n\u{c}b\u{c}\r\nc"
}
