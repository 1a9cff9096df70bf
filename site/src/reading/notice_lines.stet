// The lines of a notice, as they'd be without its page breaks, and what each of them begins.
import unicode
import ./blocks { Block, Margins, full_line, lines_of }
import ./counting { follows }
import ./instructions { Head, head_at }
import ./line_ends { breaks_off, leaves_sentence_open }
import ./page_breaks { Pages, pages_with }
import ./plain_text { ends_in_join, ends_in_stop, is_in_capitals, is_space, starts_in_lower_case }
import ./questions_and_answers { Label, answer_label, question_label }
import ./words { word_at, words_of }

// A line's number or bullet. "Item 3:" has the shape "Item #:" and the label "3".
pub data Number { shape: Text, label: Text, size: Size }

pub fn Number.follows(self, other: Number) -> Bool {
  @shape == other.shape and follows(@label, other.label)
}

pub type Opening = instruction(Head) | question(Label) | answer(Label) | nothing

// A label's size takes in any number before it.
pub data Line { block: Block, number: Number?, opening: Opening }

// A notice is short, so the copy of a header at its top counts. Many of its own lines read alike.
pub fn pages_of_notice(notice: Str) -> Pages {
  pages_with(notice, is_notice: true, is_own: line => {
    line.ends_in_colon()
      or (starts_in_lower_case(line.text) and ends_in_stop(line.text))
      or opening_of(line.text, Block { ..line, start: 0 }, number_of(line)) is not :nothing
  })
}

// `text` and `margins` are the notice without its page breaks.
pub fn lines_of_notice(text: Str, margins: Map<Size, Margins>) -> List<Line> {
  var blocks = lines_of(text), lines = List<Line>()
  for edit block in blocks {
    above: read Block? = lines.last()?.block
    if above is some(it) and margins.get(block.start - block.indent) is some(sides) {
      block.follows_blank = has_blank_line(sides, it, block)
    }

    number = number_of(block)
    is_wrapped = number is none
      and not block.follows_blank
      and above is some(it)
      and leaves_sentence_open(it.text)
    lines.push(Line {
      block,
      number,
      opening: if is_wrapped { :nothing } else { opening_of(text, block, number) },
    })
  }

  lines
}

// Whether the blank lines beside a page break end a paragraph, or are only the edge of the page.
fn has_blank_line(sides: Margins, above: Block, line: Block) -> Bool {
  is_cut_short = not ends_in_stop(above.text)
    and (starts_in_lower_case(line.body())
      or breaks_off(above.text)
      or ends_in_join(above.text)
      or (above.text.size >= full_line and line.marker is none))
  if sides == :neither or above.ends_in_colon() or is_cut_short { return false }
  sides == :one or (ends_in_stop(above.text) and is_in_capitals(line.text) and line.marker is none)
}

fn opening_of(text: Str, line: Block, number: Number?) -> Opening {
  size = number?.size else 0
  if label_in(line.text, size, question_label) is some(label) { return :question(label) }

  // "A. Delete Section 2." has a number, and "2.3 is deleted." has none.
  if head_at(text, line.start + size) is some(head) { return :instruction(head) }
  if size > 0 and head_at(text, line.start) is some(head) { return :instruction(head) }
  if label_in(line.text, size, answer_label) is some(label) { :answer(label) } else { :nothing }
}

// A label may begin its line, or come after the line's number.
fn label_in(line: Str, number_size: Size, label_of: fn(Str) -> Label?) -> Label? {
  if label_of(line) is some(label) { return label }
  rest = unicode.split_prefix_where(line[number_size..], is_space).1
  label = try label_of(rest)
  Label { ..label, size: line.size - rest.size + label.size }
}

fn number_of(line: Block) -> Number? {
  size = if line.marker is not none and line.keyword() is none {
    line.marker_size()
  } else {
    try named_number_size(line.text)
  }

  marker = line.text[..size]
  if line.marker?.kind is some(:bullet(_)) { return Number { shape: marker, label: "", size } }
  last = try words_of(marker).last()
  from = last.from + (marker[last.from..last.to].bytes.find_last('.') else -1) + 1
  Number { shape: "{marker[..from]}#{marker[last.to..]}", label: marker[from..last.to], size }
}

// Reads "Item 3:" or "Change No. 3.".
fn named_number_size(line: Str) -> Size? {
  words = words_of(line.first_chars(30))
  if word_at(words, 0) is not "item" | "change" | "revision" | "amendment" | "no" { return none }
  number = try words.get(if word_at(words, 1) == "no" { 2 } else { 1 })
  _ = try number.text.parse_digits(10)
  mark = try [":", ".", ")", " -", " –", " —"].first_where(it => line[number.to..].starts_with(it))
  number.to + mark.size
}
