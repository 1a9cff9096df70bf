// A line may also end at a vertical tab, U+0085, U+2028, U+2029 or a carriage return by itself. The
// source keeps those, and is read through a copy in which every line ends in a line feed.

// Whether a byte is part of a character other than a line feed that may end a line.
pub spec fn is_in_line_break(text: Str, at: Int) -> Bool {
  text[at] is 11 | '\r'
    or (any from in at - 1..=at { appears_at(text, "\u{85}", from) })
    or any from in at - 2..=at {
      appears_at(text, "\u{2028}", from) or appears_at(text, "\u{2029}", from)
    }
}

// Carriage returns fill out a break of several bytes, so that all else stays where it was.
pub fn with_line_feeds(text: Str) -> Text {
  claim result.size == text.size
  claim every at in 0..text.size {
    if is_in_line_break(text, at) { result[at] is '\r' | '\n' } else { result[at] == text[at] }
  }

  // Every wording is read through this, and most have none of these bytes.
  if not text.bytes.any(byte => byte is 11 | '\r' | 0xc2 | 0xe2) { return text }
  List.filled_by(text.size, at => plain_byte(text, at)).utf8()
    else panic("a line break splits a character")
}

// In UTF-8, U+0085 is C2 85, and the two separators are E2 80 A8 and E2 80 A9.
fn plain_byte(text: [u8], at: Size) -> u8 {
  match text[at] {
    11 => '\n'
    '\r' if text.get(at + 1) != '\n' => '\n'
    0xc2 if text.get(at + 1) == 0x85 => '\r'
    0x85 if text.get(at - 1) == 0xc2 => '\n'
    0xe2 if is_separator_at(text, at) => '\r'
    0x80 if is_separator_at(text, at - 1) => '\r'
    0xa8 | 0xa9 if is_separator_at(text, at - 2) => '\n'
    else => text[at]
  }
}

fn is_separator_at(text: [u8], at: Int) -> Bool {
  text.get(at) == 0xe2 and text.get(at + 1) == 0x80 and text.get(at + 2) is some(0xa8 | 0xa9)
}

expect with_line_feeds("a\rb\r\nc\u{b}d\u{85}e\u{2029}") == "a\nb\r\nc\nd\r\ne\r\r\n"
expect with_line_feeds("Å… “é” \u{2027}\u{a0}¨") == "Å… “é” \u{2027}\u{a0}¨"
