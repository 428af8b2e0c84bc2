// What claims use to follow a transcript's words through text.

// A letter, here, is any character but white space, punctuation, a mark or a byte-order mark. So
// digits and symbols count too. This is kept apart from the scanner's own tests, which it checks.
pub spec fn is_letter(code: Int) -> Bool {
  is_space = code is 9..=13 | 0x20 | 0x85 | 0xa0 | 0x1680 | 0x2000..=0x200a | 0x2028 | 0x2029
    | 0x202f | 0x205f | 0x3000 | 0xfeff
  is_mark = code == '[' or code == ']' or code == '{' or code == '}' or code == '+' or code == '\\'
  not (is_space or is_mark or is_punctuation(code))
}

// The numbers are those of … — – “ ” ‘ ’ „ « » ¿ ¡
spec fn is_punctuation(code: Int) -> Bool {
  code == '.'
    or code == ','
    or code == ';'
    or code == ':'
    or code == '?'
    or code == '!'
    or code == '-'
    or code == '"'
    or code == '\''
    or code == '('
    or code == ')'
    or code is 0x2026 | 0x2014 | 0x2013 | 0x201c | 0x201d | 0x2018 | 0x2019 | 0x201e | 0xab | 0xbb
      | 0xbf | 0xa1
}

pub spec fn of(text: [u8]) -> [Int] { utf8_chars(text).filter(is_letter) }

// Pairs each letter with its speaker.
pub spec fn said_by(speaker: Int, codes: [Int]) -> [(Int, Int)] {
  codes.map(code => (speaker, code))
}

pub spec fn among(chars: [Char]) -> [Int] { chars.map(c => Int(u32(c))).filter(is_letter) }

pub proof fn of_joined(first: [u8], second: [u8]) {
  about of(first + second)

  require is_utf8(first)

  claim of(first + second) == of(first) + of(second)
}

pub proof fn among_split(chars: [Char], from: Int, middle: Int, to: Int) {
  require 0 <= from <= middle <= to <= chars.size
  claim among(chars[from..to]) == among(chars[from..middle]) + among(chars[middle..to])
}

pub proof fn of_lines(text: Str) {
  claim text.trim_prefix("\u{feff}").lines().flat_map(line => of(line)) == of(text)

  utf8_chars_lines(text.trim_prefix("\u{feff}"), is_letter)
  if text.starts_with("\u{feff}") {
    of_joined("\u{feff}", text.bytes[3..])
    prove of("\u{feff}") == []
    prove text == "\u{feff}" + text.bytes[3..]
  }
}

pub proof fn of_label(line: Str, colon: Size) {
  require colon < line.size, line[colon] == ':'
  claim of(line) == of("{line[..colon].trim()}:") + of(line[colon + 1..])

  utf8_chars_around(line, colon, is_letter)
  utf8_chars_trimmed(line[..colon], is_letter)
  of_joined(line[..colon].trim(), ":")
}

pub proof fn of_next_line(body: Str, line: Str) {
  claim of(body + "\n{line}") == of(body) + of(line)
}
