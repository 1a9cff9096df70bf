// Whether a sentence goes on from one line to the next. The answer depends on what the next line
// would otherwise begin, so there are four tests, each with the words that suit it.
//
// - `calls_for_more` is for a request's prose, where the next line may be a heading or a numbered
//   section. So it takes only a word that a name or a number is likely to follow, and no "and".
// - `breaks_off` is for a list, where the next line may be another item. An item is a phrase, which
//   can't end in "for" or "your", but can in "when".
// - `leaves_sentence_open` is for a notice, where the next line is an instruction. That's a whole
//   sentence, which can go on from "when" or "unless", but seldom from "for" or "your".
// - `carries_on_sentence` is for the line below an instruction with no full stop. The instruction
//   is complete as it stands, so this goes by how the next line begins.
import unicode
import ./dates { months }
import ./keywords { attachment_words, section_words }
import ./markers { marker_of }
import ./plain_text { ends_in_join, last_word, starts_in_lower_case }
import ./words { word_at, words_of }

const words_before_a_name: List<Text> = [
  "a", "at", "by", "for", "in", "of", "on", "per", "see", "than", "the", "to", "under", "with",
]

// Whether a line ends in a word that calls for a name or a number, as "by", "Section" and "March"
// do.
pub fn calls_for_more(line: Str) -> Bool {
  word = last_word(line)
  if months.has(word) { return true }
  (words_before_a_name.has(word) and line.ends_with(word))
    or section_words.has(word.trim_suffix("s"))
    or (attachment_words.has(word) and word != "schedule")
}

const words_inside_an_item: List<Text> = [
  "a", "about", "against", "among", "an", "and", "any", "as", "at", "between", "by", "each",
  "every", "for", "from", "in", "including", "into", "its", "nor", "of", "on", "or", "our", "per",
  "see", "than", "that", "the", "their", "to", "under", "upon", "via", "which", "whose", "with",
  "within", "without", "your",
]

// Whether a line ends on a comma, or on a word that can't end an item. "; and" does end one.
pub fn breaks_off(line: Str) -> Bool {
  (before, word) =
    unicode.split_suffix_where(line, char => unicode.is_letter(char) or char is '-' | '/')
  if before.trim_end().ends_with(";") { return false }
  line.ends_with(",") or line.ends_with(" &") or words_inside_an_item.has(word.trim_prefix("and/"))
}

const words_before_an_instruction: List<Text> = [
  "and", "because", "from", "if", "in", "of", "or", "that", "to", "under", "unless", "when",
  "whether",
]

// Whether a line leaves its sentence open, as "The last sentence of" does above "Section 2 is
// deleted." A few words and a comma, as in "Dear bidders,", don't.
pub fn leaves_sentence_open(line: Str) -> Bool {
  words = words_of(line)
  if line.ends_with(",") { return words.size > 3 }
  words.last()?.to == line.size
    and words_before_an_instruction.has(word_at(words, words.size - 1))
    and not ends_in_join(line)
}

const words_after_an_instruction: List<Text> = [
  "and", "but", "except", "from", "if", "of", "only", "or", "unless", "with",
]

// Whether the first line of some text carries on the sentence above it.
pub fn carries_on_sentence(text: Str) -> Bool {
  line = text.cut('\n').0.trim_end()
  marker = marker_of(line)
    else return starts_in_lower_case(line)
      or line.starts_with("(")
      or words_after_an_instruction.has(word_at(words_of(line), 0))

  body = line[marker.size..].trim_start().lower_ascii()
  line.starts_with("(") and (body.is_empty() or ["in its ", "is "].any(it => body.starts_with(it)))
}
