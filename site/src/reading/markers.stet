// Reads the number, letter or bullet at the start of a line.
import unicode
import ../rules/paths { with_keyword }
import ./boxes { box_at, empty_box }
import ./counting { series_of }
import ./keywords { attachment_words, section_words }
import ./plain_text { has_digit, is_space, starts_in_lower_case }
import ./sentences { later_sentences }
import ./titles { is_capitalized, is_sentence }

// "(a)", "a)", "a.", or a number with nothing after it.
pub type Form = brackets | bracket | point | bare

pub data Counter { label: Text, form: Form }

pub type Kind =
  | part(Text)           // "Attachment B", which numbers its own sections afresh.
  | section(List<Text>)  // "4.2" or "Section 4".
  | counter(Counter)     // This may begin a section or a list item.
  | bullet(Text)
  | no_bullet  // An item that's known only by where it stands in a list.
  | hashes     // A heading that begins no numbered section, as one in Markdown does.

// `size` counts the bytes that the marker takes.
pub data Marker { kind: Kind, size: Size }

// These are bullets only if a space follows. The letters are what some of Word's become.
const spaced_bullets = "·-–—*oØü"

// Arrows, shapes and dingbats, and the private characters of the fonts that Word draws them in.
pub fn is_bullet(char: Char) -> Bool {
  char is '•' | '‣' | '⁃' | '∙' | '\u{2190}'..='\u{21ff}' | '\u{25a0}'..='\u{27bf}'
    | '\u{2b00}'..='\u{2bff}' | '\u{f000}'..='\u{f0ff}'
}

const longest_sentence_title = 40

pub fn marker_of(line: Str) -> Marker? {
  (first, rest) = first_word(line)
  if first.is_empty() { return none }
  if first.bytes.all(byte => byte == '#') { return markdown_heading(line, first.size) }
  if bullet_of(line) is some(bullet) { return bullet_marker(bullet) }
  if named_marker(line) is some(marker) { return marker }
  if counter_of(first) is some(counter) {
    if counter.form == :bare and not starts_with_capital(rest) { return none }
    return Marker { kind: :counter(counter), size: first.size }
  }

  if unspaced_counter(first) is some(marker) { return marker }

  // "2.5 million" is a quantity, but a third level, as in "2.5.1 provide", can only be a section.
  path = try path_of(with_dots(first.trim_suffix(".").trim_suffix(":")))
  if path.size < 2 or (path.size == 2 and is_quantity(rest)) { return none }
  Marker { kind: :section(path), size: first.size }
}

// Ticked and empty boxes are one kind of bullet, so that they make one list.
pub fn bullet_marker(bullet: Str) -> Marker {
  Marker {
    kind: :bullet(if box_at(bullet) is none { bullet } else { empty_box }),
    size: bullet.size,
  }
}

fn bullet_of(line: Str) -> Str? {
  first = first_word(line).0
  if first.char_count() == 1 and spaced_bullets.contains(first) { return first }
  if line.starts_with("[") { return line[..(try box_at(line)).size] }
  for dash in ["-", "–"] {
    if first.strip_prefix(dash) is some(rest) and starts_with_capital(rest) { return dash }
  }

  symbols = unicode.split_prefix_where(first, is_bullet).0
  if symbols.is_empty() { none } else { symbols }
}

// Reads the start of "(a)Cover", whose tab was lost.
fn unspaced_counter(word: Str) -> Marker? {
  size = try word.bytes.find(')') + 1
  if not starts_with_capital(word[size..]) { return none }
  Marker { kind: :counter(try counter_of(word[..size])), size }
}

// Writes "4.1(a)" as "4.1.a".
fn with_dots(number: Str) -> Text {
  (section, label) = (number.strip_suffix(")") else return number).cut('(')
  if section.has('.') and label is some(it) { "{section}.{it}" } else { number }
}

const units: List<Text> = [
  "million", "billion", "percent", "fte", "ftes", "am", "pm", "a.m.", "p.m.",
]

pub fn is_quantity(rest: Str) -> Bool { units.has(first_word(rest).0.lower_ascii()) }

// Returns the first word, and what follows the spaces after it.
fn first_word(line: Str) -> (Str, Str) {
  (word, rest) = unicode.split_prefix_where(line, char => not is_space(char))
  (word, unicode.split_prefix_where(rest, is_space).1)
}

fn starts_with_capital(text: Str) -> Bool { text.get(0) is some('A'..='Z') }

fn markdown_heading(line: Str, hash_count: Size) -> Marker {
  rest = first_word(line).1
  inner = if rest.starts_with("#") { none } else { marker_of(rest) }
  size = line.size - rest.size + (inner?.size else 0)
  match inner?.kind {
    some(:counter(counter)) => Marker { kind: :section([counter.label]), size }
    some(:section(path)) => Marker { kind: :section(path), size }
    some(:part(name)) => Marker { kind: :part(name), size }
    else => Marker { kind: :hashes, size: hash_count }
  }
}

// Reads "Section 4" or "Attachment B", unless a sentence goes on from it.
fn named_marker(line: Str) -> Marker? {
  (word, after_word) = first_word(line)
  keyword = word.lower_ascii()
  is_section = section_words.has(keyword)
  if not starts_with_capital(word) or not (is_section or attachment_words.has(keyword)) {
    return none
  }

  (label, after_label) = try label_of(after_word)
  tail = after_label.strip_prefix(".") else after_label.trim_prefix(":")
  (joined, rest) = first_word(tail)
  title = if joined.is_empty() { rest } else { tail }
  if not joined.is_empty() and not is_joined_title(after_label) { return none }
  if starts_in_lower_case(after_brackets(title)) { return none }
  size = line.size - tail.size
  if is_section { return Marker { kind: :section(try path_of(label)), size } }
  if is_sentence_about_it(title) { return none }
  Marker { kind: :part(with_keyword(keyword, label)), size }
}

// Reads an attachment's label, written as B, “B”, No. 2, #2 or A-1, and returns what follows it.
pub fn label_of(text: Str) -> (Str, Str)? {
  bare = ["No. ", "NO. ", "#", "\"", "“"].filter_map(it => text.strip_prefix(it)).first() else text
  run = unicode.split_prefix_where(bare, it => it == '.' or unicode.is_word_char(it)).0
  number = run.trim_suffix(".")
  _ = try path_of(number)
  digits =
    unicode.split_prefix_where(bare[number.size..].strip_prefix("-") else "", unicode.is_digit).0
  size = if digits.is_empty() or has_digit(number) {
    number.size
  } else {
    number.size + 1 + digits.size
  }

  (bare[..size], bare[size..].trim_prefix("\"").trim_prefix("”"))
}

// Whether a title follows with no space, as in "Exhibit B—Terms". "Exhibit B-D" has none.
fn is_joined_title(text: Str) -> Bool {
  title = ["—", "–", "-", ":"].filter_map(it => text.strip_prefix(it)).first() else return false
  starts_with_capital(title) and path_of(first_word(title).0) is none
}

fn after_brackets(text: Str) -> Str {
  if text.starts_with("(") { text.cut(')').1?.trim_start() else text } else { text }
}

// "– Price Form must be signed." is no title, though "– Price Form. It must be signed." has one,
// and "– What is required" is one.
fn is_sentence_about_it(rest: Str) -> Bool {
  opening = rest[..later_sentences(rest).first() else rest.size]
  may_wrap = opening.size > longest_sentence_title and not is_capitalized(opening)
  is_sentence(opening) and (opening.trim_end().ends_with(".") or may_wrap)
}

pub fn counter_of(word: Str) -> Counter? {
  counter = if word.strip_suffix(")") is some(open) {
    form: Form = if open.starts_with("(") { :brackets } else { :bracket }
    Counter { label: open.trim_prefix("(").trim_suffix("."), form }
  } else if word.strip_suffix(".") is some(label) {
    Counter { label, form: :point }
  } else {
    Counter { label: word, form: :bare }
  }

  series = try series_of(counter.label)
  if counter.form == :bare and series != :arabic { return none }

  // "pp." and "cc." don't count as "(aa)" does.
  if counter.form == :point and series == :lower_letter and counter.label.size > 1 { return none }
  counter
}

// Reads a section's number, such as "4.2", "L.4", "II.A" or "4.2.a".
pub fn path_of(number: Str) -> List<Text>? {
  path = number.split('.').list().map(part => Text(part))
  ends_in_item =
    path.size > 2 and series_of(path[path.size - 1]) is some(:lower_letter | :lower_roman)
  is_numbered = path[..if ends_in_item { path.size - 1 } else { path.size }].all(
    part => series_of(part) is some(:arabic | :upper_letter | :upper_roman)
  )
  is_initials = path.size > 1 and path.all(part => series_of(part) == :upper_letter)
  if is_numbered and not is_initials { path } else { none }
}
