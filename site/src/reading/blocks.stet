// Gathers lines into blocks: paragraphs, headings and list items. Text that's copied from a PDF
// breaks its lines in the middle of sentences, so a new line isn't always a new block.
import unicode
import ./counting { follows }
import ./cues { signals_in }
import ./dates { months }
import ./markers { Counter, Marker, is_space, marker_of, part_words, section_words }
import ./sentences { ends_in_abbreviation }
import ./words { spelled_number, starts_in_lower_case, words_of }

// A line that's at least this long may have been broken only because it reached the margin.
const full_line = 55

// `text` is the part of the source that begins at `start`, with its marker.
pub data Block {
  start: Size,
  text: Text,
  marker: Marker? = none,
  indent: Size = 0,
  follows_blank: Bool = false,
  is_page_mark: Bool = false,
  // Whether it was cut from the middle of a paragraph.
  is_inline: Bool = false,
}

pub fn Block.marker_size(self) -> Size { @marker?.size else 0 }

pub fn Block.counter(self) -> Counter? {
  if @marker?.kind is some(:counter(counter)) { counter } else { none }
}

pub fn Block.body(self) -> Str { unicode.trim(@text[@marker_size()..]) }

pub fn Block.ends_in_colon(self) -> Bool {
  [":", ":-", ":–", "—"].any(ending => @body().ends_with(ending))
}

pub fn blocks_of(source: Str) -> List<Block> {
  var blocks = List<Block>(), is_listing = false
  for line in lines_of(source) {
    if is_split_by_page_mark(blocks, line) {
      blocks.pop()
    } else if not (blocks.last() is some(last) and continues(last, line, is_listing)) {
      is_listing = line.marker is none
        and blocks.last() is some(before)
        and (before.ends_in_colon() or (is_listing and not line.follows_blank))
      blocks.push(line)
      continue
    }

    edit block = blocks[blocks.size - 1]
    block.text.add(source[block.start + block.text.size..line.start + line.text.size])
  }

  blocks
}

// Makes a block of each line that isn't blank.
fn lines_of(source: Str) -> List<Block> {
  var lines = List<Block>(), start: Size = 0, follows_blank = true
  for line in source.split_inclusive('\n') {
    (indent, rest) = unicode.split_prefix_where(line, is_space)
    text = unicode.split_suffix_where(rest, is_space).0
    if not text.is_empty() {
      is_page_mark = is_page_number(text)
      lines.push(Block {
        start: start + indent.size,
        text,
        marker: if is_page_mark { none } else { marker_of(text) },
        indent: indent.size,
        follows_blank,
        is_page_mark,
      })
    }

    follows_blank = text.is_empty()
    start += line.size
  }

  lines
}

// Whether a line is "Page 3" or "- 3 -", or ends in "Page 3 of 40".
fn is_page_number(line: Str) -> Bool {
  if line.size > 80 or line.ends_with(".") { return false }
  match words_of(line).map(word => if word.text.to_int() is none { word.text } else { "#" }) {
    ["page", "#"] | [.., "page", "#", "of", "#"] => signals_in(line).is_empty()
    ["#"] => line.starts_with("-") and line.ends_with("-")
    else => false
  }
}

fn is_split_by_page_mark(blocks: [Block], line: Block) -> Bool {
  [.., before, last] = blocks else return false
  last.is_page_mark
    and line.marker is none
    and starts_in_lower_case(line.text)
    and not (before.is_page_mark or before.ends_in_colon() or ends_in_stop(before.text))
}

// `is_listing` says that the block may be an item of a list that has no bullets.
fn continues(block: Block, line: Block, is_listing: Bool) -> Bool {
  if block.is_page_mark or line.is_page_mark { return false }
  if block.marker?.kind is some(:bullet(_) | :counter(_)) and block.body().is_empty() {
    return line.marker is none
  }

  if line.follows_blank or block.ends_in_colon() { return false }
  (above, below) = block.text.cut_last('\n')
  last_line = below else above
  if line.marker is some(marker) { return is_wrapped_marker(block, last_line, marker) }
  if ends_in_stop(last_line) and not ends_in_abbreviation(last_line) {
    return block.marker is not none and line.indent > block.indent
  }

  if is_listing and (last_line.size < full_line or ends_in_join(last_line)) { return false }
  if starts_in_lower_case(line.text) or leads_on(last_line) { return true }
  last_line.size >= full_line and not last_line.has('\t') and last_line != last_line.upper_ascii()
}

pub fn ends_in_stop(text: Str) -> Bool {
  unquoted = unicode.split_suffix_where(text, char => char is ')' | '"' | '”' | '’').0
  unquoted.bytes.last() is some('.' | '?' | '!')
}

// Whether a text ends as the items of a list do, when more are to come.
pub fn ends_in_join(text: Str) -> Bool {
  [";", "; and", "; or", ", and", ", or", "and/or"].any(ending => text.ends_with(ending))
}

// Whether what looks like a marker is part of a sentence, and only begins a line by chance.
fn is_wrapped_marker(block: Block, last_line: Str, marker: Marker) -> Bool {
  match marker.kind {
    :bullet(_) | :hashes => false
    :counter(counter) if counter.form == :brackets => expects_brackets(last_line, counter.label)
    :counter(counter) if block.counter() is some(own) and follows(counter.label, own.label) => false
    else => last_line.size >= full_line and leads_on(last_line)
  }
}

fn last_word(text: Str) -> Text {
  unicode.split_suffix_where(text.trim_end(), unicode.is_letter).1.lower_ascii()
}

// Whether a label in brackets belongs to the text before it, as in "three (3)" or "paragraph (b)".
pub fn expects_brackets(text: Str, label: Str) -> Bool {
  word = last_word(text)
  if spelled_number(word) is some(number) { return label.to_int() == number }
  word.trim_suffix("s") is "paragraph" | "subparagraph" | "item" | "subsection" | "clause"
}

const leading_words: List<Text> = [
  "a", "at", "by", "for", "in", "of", "on", "per", "see", "than", "the", "to", "under", "with",
]

// Whether a line ends in a word that calls for more, as "by", "Section" and "March" do.
fn leads_on(line: Str) -> Bool {
  word = last_word(line)
  if months.has(word) { return true }
  (leading_words.has(word) and line.ends_with(word))
    or section_words.has(word.trim_suffix("s"))
    or (part_words.has(word) and word != "schedule")
}
