// Finds where a quotation ends. Curly marks count as straight ones do, so whether a mark opens or
// closes goes by what's beside it.
import unicode
import ../rules/document { Span }
import ./plain_text { is_space }

fn is_double(char: Char) -> Bool { char is '"' | '“' | '”' }

fn is_single(char: Char) -> Bool { char is '\'' | '‘' | '’' }

pub fn opens_quotation(text: Str) -> Bool {
  for char in text.chars { return is_double(char) or is_single(char) }
  false
}

// `inside` is what's between the marks, and `end` is the byte after the closing one.
pub data Quotation { inside: Span, end: Size }

// Returns none unless a quotation opens at this byte, and closes. One that `may_be_term` is closed
// even by a mark that could be inches or an apostrophe, as in `"Phase 2" means`.
pub fn quotation_at(text: Str, from: Size, may_be_term: Bool = false) -> Quotation? {
  var rest = text[from..]
  if not opens_quotation(rest) { return none }
  first = try rest.next_char()
  var depth = 0, before = first
  start = text.size - rest.size
  loop {
    at = text.size - rest.size
    char = try rest.next_char()
    if (is_double(first) and is_double(char)) or (is_single(first) and is_single(char)) {
      if opens_inner(before, rest) {
        depth += 1
      } else if depth > 0 and not is_in_word(before, rest) {
        depth -= 1
      } else if (may_be_term and not is_in_word(before, rest))
          or not ((is_single(char) or before.is_digit()) and has_more_words(rest)) {
        return Quotation { inside: Span { from: start, to: at }, end: text.size - rest.size }
      }
    }

    before = char
  }
}

fn opens_inner(before: Char, rest: Str) -> Bool {
  for after in rest.chars {
    return (is_space(before) or before is '(' | '[')
      and not is_space(after)
      and after is not '.' | ',' | ';'
  }

  false
}

fn is_in_word(before: Char, rest: Str) -> Bool {
  unicode.is_letter(before) and not unicode.split_prefix_where(rest, unicode.is_letter).0.is_empty()
}

// Whether a sentence goes on after a mark, as it does after an apostrophe or the inches of 1" wide.
fn has_more_words(rest: Str) -> Bool {
  word = unicode.split_prefix_where(rest.trim_prefix(" "), unicode.is_lower).0
  word is not "" | "with" | "by" | "to" | "is" | "in"
}
