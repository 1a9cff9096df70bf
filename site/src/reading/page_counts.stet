// Reads a number of pages as people write it in a sentence.
import ./words { Match, Word, spelled_number, word_at }

const page_adjectives: List<Text> = [
  "single", "double", "sided", "spaced", "numbered", "printed", "typed", "total", "a4", "of",
]

// Reads "thirty (30) single-sided pages" back from its last word, or "page limit is 30" onward.
pub fn page_count_at(words: [Word], at: Size) -> (Int, Match)? {
  if word_at(words, at) is not "page" | "pages" | "sides" { return none }
  var last = at - 1
  while page_adjectives.has(word_at(words, last)) { last -= 1 }
  if number_ending_at(words, last) is some((count, first)) {
    return (count, Match { first, end: at + 1 })
  }

  if word_at(words, at + 1) != "limit" or word_at(words, at + 4) is "page" | "pages" { return none }
  if word_at(words, at + 2) is not "is" | "of" { return none }
  (try word_at(words, at + 3).parse_digits(10), Match { first: at, end: at + 4 })
}

// Reads "25", "twenty-five" or "twenty-five (25)", and returns where it begins too.
fn number_ending_at(words: [Word], last: Int) -> (Int, Size)? {
  word = word_at(words, last)
  count = word.parse_digits(10) else try spelled_number(word)
  var first = last
  while spelled_number(word_at(words, first - 1)) is not none { first -= 1 }
  if word.parse_digits(10) is not none or first == last { return (count, first) }
  larger = try spelled_number(word_at(words, last - 1))
  (if count == 100 { larger * 100 } else if larger >= 20 { larger + count } else { count }, first)
}
