// Simple tests of how some text is written. They know nothing of lists, titles or sections.
import unicode

pub fn is_space(char: Char) -> Bool {
  char.is_space() or char is '\u{a0}' | '\u{2000}'..='\u{200a}' | '\u{202f}' | '\u{feff}'
}

pub fn has_digit(text: Str) -> Bool { text.bytes.any(byte => byte.is_digit()) }

pub fn starts_in_lower_case(text: Str) -> Bool {
  for char in text.chars { return unicode.is_lower(char) }
  false
}

pub fn starts_in_upper_case(text: Str) -> Bool {
  for char in text.chars { return unicode.is_upper(char) }
  false
}

pub fn is_in_capitals(text: Str) -> Bool {
  text == text.upper_ascii() and text != text.lower_ascii()
}

pub fn ends_in_stop(text: Str) -> Bool {
  unquoted = unicode.split_suffix_where(text, char => char is ')' | '"' | '”' | '’').0
  unquoted.bytes.last() is some('.' | '?' | '!')
}

// Whether a text ends as the items of a list do, when more are to come.
pub fn ends_in_join(text: Str) -> Bool {
  [";", "; and", "; or", ", and", ", or", "and/or"].any(ending => text.ends_with(ending))
}

// The letters that a text ends in, in lower case, or "" if it ends in anything else.
pub fn last_word(text: Str) -> Text {
  unicode.split_suffix_where(text.trim_end(), unicode.is_letter).1.lower_ascii()
}
