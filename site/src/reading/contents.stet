// A contents page and a list of the attachments look like the headings that they list, but begin
// nothing. A table of scores may look like a contents page, but has to be read.
import ./blocks { Block }
import ./counting { starts_series }
import ./markers { Marker }
import ./plain_text { ends_in_stop }
import ./titles { has_dots, is_contents_line, is_title }
import ./words { word_at, words_of }

pub fn without_contents_page(blocks: [Block]) -> List<Block> {
  unnumbered(blocks, contents_page(blocks))
}

pub fn without_listed_attachments(blocks: [Block]) -> List<Block> {
  unnumbered(blocks, listed_attachments(blocks))
}

// Makes each of these lines a heading with no number, which is swept. One with dots or a tab before
// its page number is left to be a `Row`.
fn unnumbered(take blocks: List<Block>, lines: [Size]) -> List<Block> {
  for at in lines {
    edit block = blocks[at]
    if block.marker is none or is_contents_line(block.body()) { continue }
    block.marker = Marker { kind: :hashes, size: block.marker_size() }
  }

  blocks
}

fn positions(from: Size, to: Size) -> List<Size> { List.filled_by(to - from, at => from + at) }

// It runs from its title as far as the first sentence, or the heading that it lists first.
fn contents_page(blocks: [Block]) -> List<Size> {
  first = blocks.find_where(it => it.may_begin_section() and is_title(it.body())) else return []
  if not blocks[..first].any(it => is_contents_title(it)) { return [] }
  entry = entry_of(blocks[first])
  after = blocks[first + 1..]
  size = after.find_where(it => it.marker is not none and entry_of(it) == entry) else return []
  positions(first, first + 1 + (after[..size].find_where(it => ends_in_stop(it.text)) else size))
}

fn is_contents_title(block: Block) -> Bool {
  words_of(block.text).map(word => word.text).join(" ") is "contents" | "table of contents"
    | "index"
}

// A heading's number and its first word, which is all that a contents page is sure to keep.
fn entry_of(block: Block) -> (Text, Text) {
  number = words_of(block.text[..block.marker_size()])
  (word_at(number, number.size - 1), word_at(words_of(block.body()), 0))
}

fn attachment_at(blocks: [Block], at: Size) -> Text? {
  if blocks.get(at)?.marker?.kind is some(:part(name)) { name } else { none }
}

// Two or more in a row are a list if they're headed again later, or if the numbering goes on after
// them. Otherwise all but the last may just be empty.
fn listed_attachments(blocks: [Block]) -> List<Size> {
  var listed = List<Size>(), names = List<Text>()
  for at in 0..=blocks.size {
    name = attachment_at(blocks, at)
    if name is none or names.any(it => it == name) {
      is_list = names.size > 1
        and (is_headed_in(blocks[at..], names) or numbering_goes_on(blocks.get(at), names))
      if is_list { listed.append(positions(at - names.size, at)) }
      names.clear()
    }

    if name is some(it) { names.push(it) }
  }

  listed
}

// The last doesn't count, since it may be headed again on each of its pages.
fn is_headed_in(later: [Block], names: [Text]) -> Bool {
  later.any(block => block.marker?.kind is some(:part(name)) and names[..names.size - 1].has(name))
}

// An attachment's own numbers begin afresh, or with its own, as B.1 does.
fn numbering_goes_on(next: read Block?, names: [Text]) -> Bool {
  label = match next?.marker?.kind {
    some(:section(path)) => path[0]
    some(:counter(counter)) => counter.label
    else => return false
  }

  not starts_series(label) and not names[names.size - 1].ends_with(" {label}")
}

// A numbered line that ends in a number, and the clause that was made of it.
pub data Row { clause: Size, block: Block }

pub fn comes_again(block: Block, later: [Block]) -> Bool {
  entry = entry_of(block)
  later.any(it => it.marker is not none and entry_of(it) == entry)
}

// The clauses of the rows that are from a contents page. A row is from one if its heading comes
// later, or if it has dots and is among rows of which that's true.
pub fn contents_rows(rows: [Row], blocks: [Block]) -> List<Size> {
  if rows.is_empty() { return [] }
  headings = blocks.filter(it => it.marker is not none and not is_contents_line(it.body()))
  latest = Map.of(headings, it => (entry_of(it), it.start))
  is_headed =
    rows.map(row => latest.get(entry_of(row.block)) is some(start) and start > row.block.start)
  var found = List<Size>(), first: Size = 0
  for last, row in rows {
    if rows.get(last + 1)?.clause == row.clause + 1 { continue }
    is_contents = is_headed[first..=last].has(true)
    for at in first..=last {
      if is_headed[at] or (is_contents and has_dots(rows[at].block.body())) {
        found.push(rows[at].clause)
      }
    }

    first = last + 1
  }

  found
}
