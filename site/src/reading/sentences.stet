// Finds where the sentences of a paragraph begin.
import unicode
import ./lone_figures { is_lone_figure }
import ./plain_text { is_space }

const abbreviations: List<Text> = [
  "approx", "art", "cf", "co", "dept", "dr", "e.g", "fig", "i.e", "incl", "max", "min", "mr", "mrs",
  "ms", "no", "nos", "para", "ref", "rev", "sec", "st", "u.k", "u.s", "u.s.c", "vol", "vs", "jan",
  "feb", "mar", "apr", "jun", "jul", "aug", "sep", "sept", "oct", "nov", "dec", "a.m", "p.m",
]

// These usually begin a sentence, so they show that "at 2 p.m." was the end of one.
const openers: List<Text> = [
  "A", "All", "An", "Any", "Bidders", "Bids", "Each", "If", "It", "Late", "No", "Offerors",
  "Proposals", "Questions", "The", "They", "This", "We", "You",
]

pub fn ends_in_abbreviation(text: Str) -> Bool {
  stem = text.strip_suffix(".") else return false
  word = unicode.split_suffix_where(stem, char => char == '.' or unicode.is_word_char(char)).1
  abbreviations.has(word.lower_ascii())
}

// Returns the offset of each sentence but the first.
pub fn later_sentences(text: Str) -> List<Size> {
  var starts = List<Size>()
  for at, byte in text.bytes {
    if byte is not '.' | '?' | '!' { continue }
    after_quotes = unicode.split_prefix_where(text[at + 1..], it => it is ')' | '"' | '”' | '’').1
    (spaces, rest) = unicode.split_prefix_where(after_quotes, is_space)
    if spaces.is_empty() or not can_begin_sentence(rest) { continue }
    first_word = unicode.split_prefix_where(rest, unicode.is_letter).0
    if ends_in_abbreviation(text[..=at]) and not openers.has(first_word) { continue }
    if spaces.has('\t') and is_beside_figure(text[..=at], rest) { continue }
    starts.push(text.size - rest.size)
  }

  starts
}

// A figure stays in its row, though it or the cell before it ends in a point.
fn is_beside_figure(before: Str, after: Str) -> Bool {
  is_lone_figure(unicode.split_suffix_where(before, it => it is not '\t' | '\n').1)
    or is_lone_figure(unicode.split_prefix_where(after, it => it is not '\t' | '\n').0)
}

fn can_begin_sentence(text: Str) -> Bool {
  for char in text.chars { return unicode.is_upper(char) or char is '"' | '“' }
  false
}

fn sentences_of(text: Str) -> List<Text> {
  bounds = [0] + later_sentences(text) + [text.size]
  List.filled_by(bounds.size - 1, at => Text(text[bounds[at]..bounds[at + 1]].trim()))
}

expect sentences_of("Use Attachment B. Is it “signed?” Send it.")
  == ["Use Attachment B.", "Is it “signed?”", "Send it."]

expect sentences_of("Dr. Li opens bids at 2 p.m. Eastern, e.g. By video, under 4.2 above.").size
  == 1

expect sentences_of("Bids close at 2 p.m. Late bids are returned.").size == 2
