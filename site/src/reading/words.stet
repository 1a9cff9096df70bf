// Splits text into words, for the code that looks for obligations, references and figures.
import unicode

// `text` is in lower case, and `gap` is all that lies between this word and the one before it.
pub data Word { text: Text, gap: Text, from: Size, to: Size }

// Words from `first` up to, but not including, `end`.
pub data Match { first: Size, end: Size }

// A point stays inside a number, as in "4.2" or "L.4".
pub fn words_of(text: Str) -> List<Word> {
  var words = List<Word>(), start: Size? = none
  for (at, char) in unicode.char_indices(text) {
    if start is some(from) {
      if unicode.is_word_char(char) or is_point_in_number(text, from, at) { continue }
      add_word(edit words, text, from, at)
      start = none
    } else if unicode.is_word_char(char) {
      start = at
    }
  }

  if start is some(from) { add_word(edit words, text, from, text.size) }
  words
}

fn is_point_in_number(text: Str, from: Size, at: Size) -> Bool {
  text[at] == '.'
    and text.get(at + 1) is some('0'..='9')
    and (at == from + 1 or text[at - 1].is_digit())
}

fn add_word(edit words: List<Word>, text: Str, from: Size, to: Size) {
  gap = Text(text[(words.last()?.to else 0)..from])
  words.push(Word { text: unicode.lower(text[from..to]), gap, from, to })
}

// The word at a position, or "" beyond either end, so that a pattern can look around freely.
pub fn word_at(words: [Word], at: Int) -> Str {
  if 0 <= at < words.size { words[at].text } else { "" }
}

pub fn gap_at(words: [Word], at: Int) -> Str {
  if 0 <= at < words.size { words[at].gap } else { "" }
}

// Returns where a phrase such as "no later than" ends, if it begins at word `first`.
pub fn phrase_end(words: [Word], first: Size, phrase: Str) -> Size? {
  if not phrase.starts_with(word_at(words, first)) { return none }
  var at = first
  for wanted in phrase.split(' ') {
    if word_at(words, at) != wanted { return none }
    at += 1
  }

  at
}

pub fn match_at(words: [Word], first: Size, phrases: [Text]) -> Match? {
  for phrase in phrases {
    if phrase_end(words, first, phrase) is some(end) { return Match { first, end } }
  }

  none
}

pub fn has_phrase(words: [Word], phrases: [Text]) -> Bool {
  for first in 0..words.size {
    if match_at(words, first, phrases) is not none { return true }
  }

  false
}

const small_numbers: List<Text> = [
  "one", "two", "three", "four", "five", "six", "seven", "eight", "nine", "ten", "eleven", "twelve",
  "thirteen", "fourteen", "fifteen", "sixteen", "seventeen", "eighteen", "nineteen",
]

const tens: List<Text> = [
  "twenty", "thirty", "forty", "fifty", "sixty", "seventy", "eighty", "ninety", "hundred",
]

// Reads a number that's spelled as one word, such as "thirty".
pub fn spelled_number(word: Str) -> Int? {
  if small_numbers.find_where(it => it == word) is some(index) { return index + 1 }
  (try tens.find_where(it => it == word) + 2) * 10
}

expect words_of("See §L.4.2(b), Résumés.").map(word => word.text)
  == ["see", "l.4.2", "b", "résumés"]

expect words_of("by 2:00 p.m.").map(word => word.gap) == ["", " ", ":", " ", "."]
expect has_phrase(words_of("No later\nthan noon"), ["no later than"])
expect not has_phrase(words_of("No later"), ["no later than"])
expect spelled_number("twelve") == 12 and spelled_number("forty") == 40
