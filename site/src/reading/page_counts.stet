// Reads a number of pages as people write it in a sentence.
import ./keywords { attachment_words, section_words }
import ./plain_text { has_digit }
import ./words { Match, Word, gap_at, phrase_end, spelled_number, word_at }

const page_adjectives: List<Text> = [
  "single", "double", "sided", "spaced", "numbered", "printed", "typed", "total", "a4", "of",
  "letter", "size", "sized", "standard", "consecutively", "inch",
]

// How many words may name a limit's subject, or describe its pages.
const reach = 16

// `at` is the word "page" or "pages".
pub fn page_count_at(words: [Word], at: Size) -> (Int, Match)? {
  if word_at(words, at) is not "page" | "pages" | "sides" { return none }
  if is_page_number(words, at) or is_page_number(words, at - 4) { return none }
  count_before(words, at) else try count_after(words, at)
}

// A page number that isn't taken for a page break, as in "RFP 14 Page 3" or "Page 3 of 12 pages".
fn is_page_number(words: [Word], at: Int) -> Bool {
  word_at(words, at) == "page"
    and gap_at(words, at + 1).is_blank()
    and is_number(words, at + 1)
    and (at + 2 == words.size or (word_at(words, at + 2) == "of" and is_number(words, at + 3)))
}

fn is_number(words: [Word], at: Int) -> Bool { word_at(words, at).parse_digits(10) is not none }

// Reads "thirty (30) single-sided pages" back from its last word.
fn count_before(words: [Word], at: Size) -> (Int, Match)? {
  if gap_at(words, at).has(',') { return none }
  var last = at - 1
  while description_ending_at(words, last) is some(size) { last -= size }
  (count, first) = try number_ending_at(words, last)
  keyword = word_at(words, first - 1)
  is_reference = (section_words + attachment_words + ["volume"]).has(keyword)
  if is_reference and gap_at(words, at) == " " and word_at(words, at + 1).starts_with("limit") {
    return none
  }

  (count, Match { first, end: at + 1 })
}

// How many words a description of the pages takes. Neither "two-sided" nor "8.5 x 11" counts them.
fn description_ending_at(words: [Word], last: Int) -> Int? {
  (word, before) = (word_at(words, last), word_at(words, last - 1))
  if word == "sided" and before is "one" | "two" | "1" | "2" and gap_at(words, last) == "-" {
    return 2
  }

  if before == "x" and has_digit(word) { return 3 }
  if page_adjectives.has(word) { 1 } else { none }
}

// Reads "page limit for the proposal is 30" or "maximum pages: 30" onward.
fn count_after(words: [Word], at: Size) -> (Int, Match)? {
  next = word_at(words, at + 1)
  is_maximum = word_at(words, at - 1) == "maximum"
    or (at >= 3 and phrase_end(words, at - 3, "maximum number of") is not none)
  if not (next == "limit" or is_maximum) { return none }
  var first = if next is "limit" | "count" { at + 2 } else { at + 1 }
  if word_at(words, first) == "for" {
    first += try words[first..].first_items(reach)
      .find_where(it => it.text == "is" or it.gap.has(':'))
  }

  if word_at(words, first) is "is" | "of" {
    first += 1
  } else if not gap_at(words, first).has(':') {
    return none
  }

  last = if is_thousands(words, first + 1) { first + 1 } else { first }
  if not has_digit(word_at(words, first)) { return none }

  // In "the page limit is 30 pages", it's read from the last word.
  for later in last + 1..min(last + reach, words.size) {
    if word_at(words, later) is "page" | "pages" | "sides"
        and count_before(words, later)?.1.first == first {
      return none
    }
  }

  ((try number_ending_at(words, last)).0, Match { first: at, end: last + 1 })
}

// Whether a word is the "000" of "1,000".
fn is_thousands(words: [Word], at: Int) -> Bool {
  gap_at(words, at) == ","
    and word_at(words, at).size == 3
    and word_at(words, at - 1).size == 1
    and [at - 1, at].all(it => is_number(words, it))
}

// Reads "25", "twenty-five" or "twenty-five (25)", and returns where it begins too.
fn number_ending_at(words: [Word], last: Int) -> (Int, Size)? {
  if is_thousands(words, last) {
    return (try "{word_at(words, last - 1)}{word_at(words, last)}".parse_digits(10), last - 1)
  }

  digits = word_at(words, last).parse_digits(10)
  count = digits else try spelled_number(word_at(words, last))
  var first = last
  loop {
    while spelled_number(word_at(words, first - 1)) is not none { first -= 1 }
    if word_at(words, first - 1) != "and" or word_at(words, first - 2) != "hundred" { break }
    first -= 2
  }

  (if digits is none { value_of(words[first..=last]) } else { count }, first)
}

// Adds up "two hundred and twenty-five". In "part two five pages", the count begins again.
fn value_of(words: [Word]) -> Int {
  var hundreds = 0, rest = 0
  for word in words {
    number = spelled_number(word.text) else continue
    if number == 100 {
      (hundreds, rest) = (max(rest, 1) * 100, 0)
    } else {
      rest = if rest >= 20 and rest % 10 == 0 and number < 10 { rest + number } else { number }
    }
  }

  hundreds + rest
}
