// Reads the name by which an instruction says where it applies, such as "Section 1.1 of Part 2".
// A citation may pass over words that it doesn't know, but "Section 2.1 (last sentence)" mustn't
// delete all of 2.1, so this accounts for every word.
import ../rules/document { on_one_line }
import ../rules/paths { is_item, item_step, with_keyword }
import ./citations { Reference, keyword_before, reference_at, request_names }
import ./keywords { attachment_words, paragraph_words, section_words }
import ./plain_text { starts_in_lower_case }
import ./words { Word, word_at, words_of }

// It `says_item` if it has "item" or "paragraph". It names one place only if its `other_words` are
// that place's title. It `says_request` if it's like "Section 2 of the RFP".
pub data Name { path: List<Text>, says_item: Bool, other_words: List<Text>, says_request: Bool }

// In the order that they have in a path.
type Rank = attachment | part | number | item

const small_words: List<Text> = ["of", "in", "the", "this", "for", "proposals"]
const joins: List<Text> = ["and", "or", "to", "through"]

// Returns none unless the text begins with a reference, and has only what might be a name.
pub fn name_of(written: Str) -> Name? {
  text = on_one_line(written)
  words = words_of(text)
  var steps = Map<Rank, List<Text>>(), other_words = List<Text>(), done: Size = 0, says_item = false
  for at, word in words {
    if word.from < done { continue }
    if step_at(text, words, at) is some((keyword, found)) {
      (rank, path) = ranked(keyword, found.path, has_section: words.any(it => it.text.has('.')))
      if steps.has(rank) or joins.has(word_at(words, at - if keyword == "" { 1 } else { 2 })) {
        other_words.push(Text(text[word.from..found.to]))
      } else {
        steps[rank] = path
      }

      says_item = says_item or keyword is "item" | "paragraph"
      done = found.to
    } else if not is_keyword(text, words, at) {
      is_in_brackets = text[..word.from].count("(") > text[..word.from].count(")")
      if steps.is_empty() { return none }
      if small_words.has(word.text) or request_names.has(word.text) { continue }
      is_prose = starts_in_lower_case(text[word.from..]) and not joins.has(word.text)
      if is_prose and not is_in_brackets { return none }
      other_words.push(word.text)
    }
  }

  if steps.is_empty() or is_cut_short(text, words) { return none }

  // "2.4 Old Files" is a numbered line of text.
  has_keyword = text.starts_with("§") or is_keyword(text, words, 0)
  if not has_keyword and not other_words.is_empty() { return none }
  Name {
    path: Rank.all.flat_map(rank => steps.get(rank) else []),
    says_item,
    other_words,
    says_request: words.any(it => request_names.has(it.text)),
  }
}

pub fn begins_name(written: Str) -> Bool {
  text = on_one_line(written.first_chars(40))
  words = words_of(text)
  not words.is_empty() and (step_at(text, words, 0) is not none or is_keyword(text, words, 0))
}

// Whether it ends as "Section 1.1 of" or "Section 1.1 of Part" does, where its line wraps.
fn is_cut_short(text: Str, words: [Word]) -> Bool {
  last = word_at(words, words.size - 1)
  text.count("(") > text.count(")")
    or last is "of" | "in" | "the" | "this"
    or joins.has(last)
    or section_words.has(last)
    or paragraph_words.has(last)
    or (attachment_words.has(last) and word_at(words, words.size - 2) is "of" | "in")
}

fn is_keyword(text: Str, words: [Word], at: Size) -> Bool {
  at + 1 < words.size
    and step_at(text, words, at + 1) is some((keyword, _))
    and keyword != ""
    and not words[at + 1].gap.contains("§")
}

// The reference that begins at a word, and the keyword before it. "2.3" and "(c)" need none.
fn step_at(text: Str, words: [Word], at: Size) -> (Text, Reference)? {
  word = words[at]
  keyword = keyword_before(words, at) else ""
  from = if word.gap.ends_with("(") and text[word.to..].starts_with(")") {
    word.from - 1
  } else {
    word.from
  }

  if keyword == "" and from == word.from and not word.text.has('.') { return none }
  found = reference_at(text, from, keyword) else try reference_at(text.upper_ascii(), from, keyword)
  (keyword, found)
}

fn ranked(keyword: Str, path: [Text], has_section: Bool) -> (Rank, List<Text>) {
  if attachment_words.has(keyword) { return (:attachment, path) }
  if is_item(path[0]) { return (:item, path) }
  [label] = path else return (:number, path)
  if keyword == "part" { return (:part, [with_keyword(keyword, label)]) }

  // As in "item 3 of Section 2.2".
  if has_section and paragraph_words.has(keyword) {
    (:item, [item_step(label)])
  } else {
    (:number, path)
  }
}
