// A table that's copied from Word has a cell on each line. In a list with no bullets, a line that's
// only a figure is read as if a tab joined it to the rest of its row.
import ../rules/document { Span }
import ./blocks { Block, Margins, blocks_of, lines_of }
import ./counting { follows }
import ./lists { ends_sentence, is_bare_item, is_phrase, no_bullet, with_hidden_lists }
import ./lone_figures { name_in }
import ./numbering { mark_out_of_sequence }
import ./plain_text { starts_in_lower_case }
import ./rows { is_dated_row }
import ./titles { heads_a_list, is_sentence }

// The blocks of a text, with every list's items found. A tab takes the place of a line break, byte
// for byte, so each block is where it is in the text.
pub fn listed_blocks(text: Str, margins: Map<Size, Margins>) -> List<Block> {
  joins = likely_joins(text, margins)
  blocks = with_hidden_lists(blocks_of(with_tabs(text, joins), margins: margins))
  kept =
    joins.filter(it => is_row(blocks, blocks.partition_point(block => block.start <= it.line) - 1))
  if kept.size == joins.size { return blocks }
  with_hidden_lists(blocks_of(with_tabs(text, kept), margins: margins))
}

// `gap` lies between the line that begins at byte `line` and the next.
data Join { line: Size, gap: Span }

fn with_tabs(text: Str, joins: [Join]) -> Text {
  var joined = ""
  for join in joins {
    joined.add(text[joined.size..join.gap.from])
    joined.add("\t".repeat(join.gap.to - join.gap.from))
  }

  joined.add(text[joined.size..])
  joined
}

// Whether a block is in a list with no bullets, or is beside two rows of a timetable or one of
// them.
fn is_row(blocks: [Block], at: Size) -> Bool {
  if blocks[at].marker is not none { return blocks[at].marker == no_bullet }
  var first = at, end = at + 1
  while first > 0 and at - first < 3 and may_be_row(blocks[first - 1]) { first -= 1 }
  while end < blocks.size and end - at <= 3 and may_be_row(blocks[end]) { end += 1 }
  blocks[first..end].count(it => is_dated_row(it.text)) >= 2
}

fn may_be_row(block: Block) -> Bool {
  block.marker is none and (block.text.has('\t') or is_dated_row(block.text))
}

// It `is_spaced` if it follows a blank line, or a page break that may have hidden one.
data Cell { line: Block, is_figure: Bool, is_spaced: Bool }

fn cells_of(text: Str, margins: Map<Size, Margins>) -> List<Cell> {
  var lines = lines_of(text), cells = List<Cell>(), section = ""
  mark_out_of_sequence(edit lines)
  for at, line in lines {
    // Above a bullet or a letter, a bare number is likelier to be a page's.
    is_page = line.is_lone_number()
      and lines.get(at + 1) is some(next)
      and next.is_marked_item()
      and not next.may_begin_section()

    // "5 March" and "2.5 days" begin with what looks like a section's number, and "4 Copies" may.
    is_figure = not is_page and name_in(line.text).is_empty() and match line.marker?.kind {
      none => true
      some(:counter(it)) => it.form == :bare and not follows(it.label, section)
      some(:section(_)) => starts_in_lower_case(line.body()) or line.is_out_of_sequence
      else => false
    }

    if not is_figure and line.counter() is some(it) and it.form == :bare { section = it.label }
    is_spaced = line.follows_blank or margins.has(line.start - line.indent)
    cells.push(Cell { line, is_figure, is_spaced })
  }

  cells
}

// Finds each run of lines that may be a table. It `is_led` if it has a lead-in.
fn likely_joins(text: Str, margins: Map<Size, Margins>) -> List<Join> {
  cells = cells_of(text, margins)
  var joins = List<Join>(), first: Size = 0, is_led = false
  if not cells.any(it => it.is_figure) { return joins }
  for at, cell in cells {
    if at > first and cell.line.follows_blank and not cells[at - 1].is_spaced {
      joins.append(joins_in(cells[first..at], is_led))
      first = at
    }

    is_list_heading = not (is_led and cell.line.marker is none)
      and cells.get(at + 1) is some(next)
      and not next.is_figure
      and heads_a_list(cell.line.body(), next.line.text)
    if cell.is_figure or (not is_list_heading and is_name(cells[first..], at - first, is_led)) {
      continue
    }

    joins.append(joins_in(cells[first..at], is_led))
    (first, is_led) = (at + 1, is_list_heading or cell.line.ends_in_colon())
  }

  joins + joins_in(cells[first..], is_led)
}

// Whether a line may name a row of the table that `cells` begin with. It may end in a colon, or be
// a sentence, only if the first name is written so too.
fn is_name(cells: [Cell], at: Size, is_led: Bool) -> Bool {
  line = cells[at].line
  if line.marker is some(marker) and not (is_led and marker.kind is :part(_)) { return false }
  if not ends_sentence(line) { return true }
  if not is_led { return false }
  first_name: read Block? = cells[..at].first_where(it => not it.is_figure)?.line
  has_figure = cells.get(at + 1)?.is_figure == true
  if line.ends_in_colon() {
    return has_figure
      and not is_sentence(line.text)
      and (first_name?.ends_in_colon()
        else (at == 0 and cells.get(2)?.line.ends_in_colon() == true))
  }

  is_phrase(line.text) or (first_name.map(it => ends_sentence(it)) else (at == 0 or has_figure))
}

fn joins_in(cells: [Cell], is_led: Bool) -> List<Join> {
  first_name = cells.find_where(it => not it.is_figure) else return []
  last_name = cells.find_last_where(it => not it.is_figure) else return []
  var joins = List<Join>()
  if first_name == 0 {
    // With no lead-in, the first line may be a heading, and each date be for the line below it.
    if not is_led and last_name == cells.size - 1 and cells.get(1)?.is_figure == true { return [] }
    for at in 1..cells.size {
      if cells[at].is_figure { joins.push(join_below(cells, at - 1)) }
    }
  } else if cells[first_name..].any(it => it.is_figure) or is_one_row(cells) {
    for at in 0..last_name {
      if cells[at].is_figure and not ends_sentence(cells[at].line) {
        joins.push(join_below(cells, at))
      }
    }
  }

  joins
}

// A list of nothing but figures may have other text straight below it.
fn is_one_row(cells: [Cell]) -> Bool {
  not cells[1].is_figure
    and is_bare_item(cells[1].line, Block { ..cells[0].line, marker: no_bullet })
}

fn join_below(cells: [Cell], at: Size) -> Join {
  line = cells[at].line
  Join {
    line: line.start,
    gap: Span { from: line.start + line.text.size, to: cells[at + 1].line.start },
  }
}
