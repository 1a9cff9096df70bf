// Reads a number of pages as people write it in a sentence.
import ./words { Match, Word, spelled_number, word_at }

const page_adjectives: List<Text> = [
  "single", "double", "sided", "spaced", "numbered", "printed", "typed", "total", "a4", "of",
]

// Reads "thirty (30) single-sided pages" back from its last word, or "page limit is 30" onward.
pub fn page_count_at(words: [Word], at: Size) -> (Int, Match)? {
  if word_at(words, at) is not "page" | "pages" | "sides" { return none }
  var last = at - 1
  while page_adjectives.has(word_at(words, last)) { last -= 1 }
  if number_ending_at(words, last) is some((count, first)) {
    return (count, Match { first, end: at + 1 })
  }

  if word_at(words, at + 1) != "limit" or word_at(words, at + 4) is "page" | "pages" { return none }
  if word_at(words, at + 2) is not "is" | "of" { return none }
  (try word_at(words, at + 3).parse_digits(10), Match { first: at, end: at + 4 })
}

// Reads "25", "twenty-five" or "twenty-five (25)", and returns where it begins too.
fn number_ending_at(words: [Word], last: Int) -> (Int, Size)? {
  digits = word_at(words, last).parse_digits(10)
  count = digits else try spelled_number(word_at(words, last))
  var first = last
  loop {
    while spelled_number(word_at(words, first - 1)) is not none { first -= 1 }
    if word_at(words, first - 1) != "and" or word_at(words, first - 2) != "hundred" { break }
    first -= 2
  }

  (if digits is none { value_of(words[first..=last]) } else { count }, first)
}

// Adds up "two hundred and twenty-five". In "part two five pages", the count begins again.
fn value_of(words: [Word]) -> Int {
  var hundreds = 0, rest = 0
  for word in words {
    number = spelled_number(word.text) else continue
    if number == 100 {
      (hundreds, rest) = (max(rest, 1) * 100, 0)
    } else {
      rest = if rest >= 20 and rest % 10 == 0 and number < 10 { rest + number } else { number }
    }
  }

  hundreds + rest
}
