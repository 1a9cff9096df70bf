// Finds the words that an instruction replaces, whatever their capitals, quotation marks, line
// breaks and page breaks.
import unicode
import ../rules/document { Document, Span }
import ./places { Extent }
import ./plain_text { is_space }

// A character as it's compared, and the bytes that it stands for.
data Letter { char: Char, span: Span }

// The bytes of the source at which some words stand whole. A clause's number isn't a word of it.
pub fn occurrences(outline: Document, extent: Extent, words: Str) -> List<Span> {
  var wanted = List<Letter>(), letters = List<Letter>(), markers = List<Span>()
  add_letters(edit wanted, words, 0)
  for index in extent.first..=extent.last {
    from = outline.quoted(index).from
    markers.push(Span { from, to: from + outline.clauses[index].marker.size })
    add_letters(edit letters, "{outline.unbroken_quote(index)} ", from)
  }

  (sought, chars) = (wanted.map(it => it.char), letters.map(it => it.char))
  var found = List<Span>()
  if sought.is_empty() { return found }
  for at in 0..chars.size {
    if not chars[at..].starts_with(sought) { continue }
    end = at + sought.size
    span = Span { from: letters[at].span.from, to: letters[end - 1].span.to }
    is_marker = markers.any(it => it.from <= span.from and span.to <= it.to)
    if not (is_marker or is_in_word(chars, at) or is_in_word(chars, end)) { found.push(span) }
  }

  found
}

fn add_letters(edit letters: List<Letter>, text: Str, start: Size) {
  for (at, written) in unicode.char_indices(text) {
    char: Char = match written {
      '“' | '”' => '"'
      '‘' | '’' => '\''
      else => if is_space(written) { ' ' } else { unicode.fold_char(written) }
    }

    // A line may wrap after a hyphen.
    is_extra = letters.last()?.char == ' '
      or (letters.last_items(2) is [before, last] and last.char == '-' and before.char != ' ')
    if char == ' ' and is_extra { continue }
    letters.push(Letter {
      char,
      span: Span { from: start + at, to: start + at + "{written}".size },
    })
  }
}

// Whether the point before a character is inside a word, such as "twenty-five" or "20,000".
fn is_in_word(chars: [Char], at: Size) -> Bool {
  (some(before), some(after)) = (chars.get(at - 1), chars.get(at)) else return false
  (unicode.is_word_char(before) and unicode.is_word_char(after))
    or joins_at(chars, at - 1)
    or joins_at(chars, at)
}

fn joins_at(chars: [Char], at: Size) -> Bool {
  (some(before), some(after)) = (chars.get(at - 1), chars.get(at + 1)) else return false
  match chars[at] {
    '-' | '\'' => unicode.is_word_char(before) and unicode.is_word_char(after)
    '.' | ',' | ':' | '/' => before.is_digit() and after.is_digit()
    else => false
  }
}
