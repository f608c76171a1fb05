// Writes a program's own words so that they're safe to print, and reads them back.

import error { printable }
import json

// `printable` writes the code points from here on as `\x{…}`, since they stand for the bytes of a
// file name that isn't UTF-8.
const first_byte_escape = 0x10fe00

// The program's own words may hold anything, and JSON only escapes the control characters in ASCII.
pub fn quote(text: Str) -> Text { printable(json.quote(text), Int.max_value()) }

// Reads the name that `text` begins with, and returns it with the text that follows. It's none
// unless the name is spelled just as `quote` would spell it.
pub fn read_quoted(text: Str) -> (Text, Str)? {
  size = try quoted_size(text)
  name = try json.try_decode<Text>(undo_printable(text[..size]))
  if quote(name) == text[..size] { (name, text[size..]) } else { none }
}

fn quoted_size(text: Str) -> Size? {
  if not text.starts_with("\"") { return none }
  var at = 1
  while at < text.size {
    if text[at] == '"' { return at + 1 }
    at += if text[at] == '\\' { 2 } else { 1 }
  }

  none
}

// `printable` knows nothing of JSON's pairs of backslashes, so any backslash may begin one of its
// escapes.
fn undo_printable(text: Str) -> Text {
  pieces = text.split('\\').list()
  var plain = Text(pieces[0])
  for piece in pieces[1..] {
    if read_escape(piece) is some((char, rest)) {
      plain.add("{char}{rest}")
    } else {
      plain.add("\\{piece}")
    }
  }

  plain
}

// Reads the `u{9b}` or `x{fe}` that follows a backslash.
fn read_escape(text: Str) -> (Char, Str)? {
  (escape, rest) = text.cut('}')
  (letter, digits) = escape.cut('{')
  number = try (try digits).bytes.parse_digits(16)
  code = match letter {
    "u" => number
    "x" => first_byte_escape + Int(try u8.of(number))
    else => return none
  }

  (try Char.of(try u32.of(code)), try rest)
}
