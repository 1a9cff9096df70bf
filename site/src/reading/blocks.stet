// Gathers lines into blocks: paragraphs, headings and list items. Text that's copied from a PDF
// breaks its lines in the middle of sentences, so a new line isn't always a new block.
import unicode
import ./counting { follows }
import ./dates { months }
import ./keywords { attachment_words, section_words }
import ./line_ends { breaks_off, calls_for_more }
import ./lone_figures { is_lone_figure }
import ./markers { Counter, Marker, marker_of }
import ./numbering { mark_out_of_sequence }
import ./plain_text {
  ends_in_join, ends_in_stop, is_in_capitals, is_space, last_word, starts_in_lower_case,
  starts_in_upper_case,
}
import ./sentences { ends_in_abbreviation, later_sentences }
import ./titles { heads_a_list, is_capitalized, is_title }
import ./words { spelled_number, words_of }

// A line that's at least this long may have been broken only because it reached the margin.
pub const full_line = 55

// `text` is the part of the source that begins at `start`, with its marker.
pub data Block {
  start: Size,
  text: Text,
  marker: Marker? = none,
  indent: Size = 0,
  follows_blank: Bool = false,
  // Whether it was cut from the middle of a paragraph.
  is_inline: Bool = false,
  // Whether its marker carries on from no earlier one.
  is_out_of_sequence: Bool = false,
}

pub fn Block.marker_size(self) -> Size { @marker?.size else 0 }

pub fn Block.counter(self) -> Counter? {
  if @marker?.kind is some(:counter(counter)) { counter } else { none }
}

// The number of a line such as "1.2 A map". "Section 1.2" and "1.0" are always sections.
pub fn Block.sub_number(self) -> List<Text>? {
  some(:section(path)) = @marker?.kind else return none
  if @text[0].is_digit() and path.size > 1 and path[1] != "0" { path } else { none }
}

pub fn Block.body(self) -> Str { unicode.trim(@text[@marker_size()..]) }

// The word in its marker, such as "section" or "attachment", if that has one.
pub fn Block.keyword(self) -> Text? {
  word = (try words_of(@text[..@marker_size()]).first()).text
  if section_words.has(word) or attachment_words.has(word) { word } else { none }
}

// The "##" of a heading in Markdown, or else "".
pub fn Block.hashes(self) -> Str { unicode.split_prefix_where(@text, char => char == '#').0 }

pub fn Block.is_marked_item(self) -> Bool {
  @marker?.kind is some(:bullet(_) | :no_bullet | :counter(_))
}

pub fn Block.may_begin_section(self) -> Bool {
  @marker?.kind is some(:section(_) | :part(_)) or @counter()?.form is some(:point | :bare)
}

pub fn Block.is_lone_marker(self) -> Bool { @is_marked_item() and @body().is_empty() }

pub fn Block.is_lone_number(self) -> Bool {
  @marker is none and not @is_inline and @text.bytes.all(byte => byte.is_digit())
}

pub fn Block.ends_in_colon(self) -> Bool {
  [":", ":-", ":–", "—"].any(ending => @body().ends_with(ending))
}

// Parts an item from the text that's indented under it. That begins with a sentence on a new line,
// below one that's too short to have wrapped.
pub fn Block.without_indented_text(self) -> (Block, Block?) {
  for offset in later_sentences(@text[@marker_size()..]) {
    at = @marker_size() + offset
    own = @text[..at].trim_end()
    if @text[own.size..at].has('\n') and (own.cut_last('\n').1 else own).trim().size < full_line {
      return (Block { ..self, text: own }, Block { start: @start + at, text: @text[at..] })
    }
  }

  (self, none)
}

// Whether a block may be an item of a list that has no bullets, and what began that list.
type Listing = no | after_colon | after_heading

// Which sides of a page break have blank lines.
pub type Margins = neither | one | both

// `margins` has those of each page break that was taken out, by where the next line begins.
pub fn blocks_of(source: Str, margins: Map<Size, Margins> = Map()) -> List<Block> {
  var blocks = List<Block>(), lines = lines_of(source), listing = Listing.no
  mark_out_of_sequence(edit lines)
  for edit line in lines {
    may_be_item = blocks.last() is some(last) and (last.ends_in_colon() or ends_in_join(last.text))
    if begins_with_figure(line) and not may_be_item { line.marker = none }
    follows_row = blocks.last() is some(last) and last.marker is none and last.text.has('\t')
    if is_row_of_figure(line, is_listed: may_be_item or follows_row or listing != :no) {
      line.marker = none
    }

    if margins.get(line.start - line.indent) is some(sides) and blocks.last() is some(last) {
      line.follows_blank = parts_blocks(sides, last, line, listing)
    }

    if blocks.last() is some(last) and continues(last, line, listing) {
      edit block = blocks[blocks.size - 1]
      block.text.add(source[block.start + block.text.size..line.start + line.text.size])
    } else {
      listing = if blocks.last() is some(before) { listing_at(line, before, listing) } else { :no }
      blocks.push(line)
    }
  }

  blocks
}

// "1.5 line spacing must be used." and "4.2(a) applies." begin no section.
fn begins_with_figure(line: Block) -> Bool {
  some(:section(path)) = line.marker?.kind else return false
  line.is_out_of_sequence
    and (path.size == 2 or starts_in_lower_case(path[path.size - 1]))
    and starts_in_lower_case(line.body())
}

// Nor does a row whose first cell is "5 March", or in a list, a "60" that counts on from nothing.
fn is_row_of_figure(line: Block, is_listed: Bool) -> Bool {
  if not line.may_begin_section() or line.counter()?.form == :point { return false }
  (cell, some(_)) = line.text.cut('\t') else return false
  if not is_lone_figure(cell.trim()) { return false }
  cell.trim().size > line.marker_size()
    or (is_listed and line.is_out_of_sequence and line.counter() is not none)
}

fn listing_at(line: Block, before: Block, listing: Listing) -> Listing {
  if line.marker is not none { return :no }
  if before.ends_in_colon() { return :after_colon }
  if listing != :no and not line.follows_blank { return listing }
  if heads_a_list(before.body(), line.text) { :after_heading } else { :no }
}

// Makes a block of each line that isn't blank.
pub fn lines_of(source: Str) -> List<Block> {
  var lines = List<Block>(), start: Size = 0, follows_blank = true
  for line in source.split_inclusive('\n') {
    (indent, rest) = unicode.split_prefix_where(line, is_space)
    text = unicode.split_suffix_where(rest, is_space).0
    if not text.is_empty() {
      lines.push(Block {
        start: start + indent.size,
        text,
        marker: marker_of(text),
        indent: indent.size,
        follows_blank,
      })
    }

    follows_blank = text.is_empty()
    start += line.size
  }

  lines
}

// Whether the blank lines beside a page break part two blocks, or are only the edge of the page.
// The edge is likelier if they're on both sides.
fn parts_blocks(sides: Margins, block: Block, line: Block, listing: Listing) -> Bool {
  if sides == :neither { return false }

  // Only an item begins in lower case after a blank line, so this list has one between its items.
  if block.follows_blank and starts_in_lower_case(block.text) { return true }
  if not continues(block, line, listing) {
    return sides == :one or not is_in_close_list(block, line, listing)
  }

  is_cut_short =
    starts_in_lower_case(line.text) or calls_for_more(block.text) or breaks_off(block.text)
  may_lack_stop = listing != :no or block.is_marked_item() or is_title(block.body())
  sides == :one and may_lack_stop and not is_cut_short
}

// Whether a block and a line look like two items of a list that has no blank lines in it.
fn is_in_close_list(block: Block, line: Block, listing: Listing) -> Bool {
  not (block.follows_blank or block.ends_in_colon() or is_in_capitals(line.text))
    and (block.marker is none) == (line.marker is none)
    and (listing != :no or not ends_in_stop(block.text))
}

// This may run long items together, and lists.stet parts them once it's sure of the list.
fn continues(block: Block, line: Block, listing: Listing) -> Bool {
  if block.is_lone_marker() { return line.marker is none }
  if line.follows_blank or block.ends_in_colon() { return false }
  (above, below) = block.text.cut_last('\n')
  last_line = below else above
  has_capital = starts_in_upper_case(line.text) and not line.is_marked_item()
  if listing != :no and has_capital and breaks_off(last_line) { return true }
  if line.marker is some(marker) {
    // A row that ends in "5 March" calls for no more.
    if last_line.cut_last('\t').1 is some(cell) and is_lone_figure(cell) { return false }
    return is_wrapped_marker(block, last_line, marker) or is_stray_marker(block, last_line, line)
  }

  if ends_in_stop(last_line) and not ends_in_abbreviation(last_line) {
    return block.marker is not none and line.indent > block.indent
  }

  if listing == :after_colon and (last_line.size < full_line or ends_in_join(last_line)) {
    return false
  }

  if starts_in_lower_case(line.text) or calls_for_more(last_line) { return true }
  last_line.size >= full_line and not last_line.has('\t') and last_line != last_line.upper_ascii()
}

// Whether what looks like a marker is part of a sentence, and only begins a line by chance.
fn is_wrapped_marker(block: Block, last_line: Str, marker: Marker) -> Bool {
  match marker.kind {
    :bullet(_) | :no_bullet | :hashes => false
    :counter(counter) if counter.form == :brackets => expects_brackets(last_line, counter.label)
    :counter(counter) if block.counter() is some(own) and follows(counter.label, own.label) => false
    :section(_) | :part(_) if months.has(last_word(last_line)) => false
    :counter(Counter { form: :bare, .. }) if breaks_off(last_line) => last_line.size >= full_line
    else => last_line.size >= full_line and calls_for_more(last_line)
  }
}

// Whether a marker that's out of sequence is in a sentence which the line above left unfinished.
fn is_stray_marker(block: Block, last_line: Str, line: Block) -> Bool {
  // Below a line that breaks off, "Part 2." is a citation even if that part is the next.
  is_cited = line.keyword() is some(it)
    and block.keyword() != it
    and breaks_off(last_line)
    and not looks_like_heading(line)
  if not (line.is_out_of_sequence or is_cited)
      or line.text[line.marker_size()..].starts_with("\t") {
    return false
  }

  if ends_in_join(last_line) or last_line.has('\t') or is_in_capitals(last_line) { return false }
  if breaks_off(last_line) { return true }
  is_unfinished = not last_word(last_line).is_empty()
    and (calls_for_more(last_line) or (last_line.size >= full_line and not is_title(block.body())))
  is_unfinished and not looks_like_heading(line)
}

fn looks_like_heading(line: Block) -> Bool {
  body = line.body()
  if ends_in_stop(line.text) or breaks_off(body) or starts_in_lower_case(body) { return false }
  is_capitalized(body) or (is_title(body) and line.text.size < full_line)
}

// Whether a label in brackets belongs to the text before it, as in "three (3)" or "paragraph (b)".
pub fn expects_brackets(text: Str, label: Str) -> Bool {
  word = last_word(text)
  if spelled_number(word) is some(number) { return label.to_int() == number }
  word.trim_suffix("s") is "paragraph" | "subparagraph" | "item" | "subsection" | "clause"
}
