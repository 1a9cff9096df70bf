// Where one item ends and the next begins, in a list that has no bullets or in a timetable. A line
// that begins with a capital begins a new one, unless the line above breaks off.
import ./blocks { Block, lines_of }
import ./cues { has_figure }
import ./line_ends { breaks_off }
import ./plain_text { ends_in_stop, has_digit, starts_in_upper_case }
import ./sentences { ends_in_abbreviation, later_sentences }
import ./titles { is_sentence }

// Cuts a block into the rows that it would have if it were a list.
pub fn rows_of(block: Block) -> List<Block> {
  lines = lines_of(block.text)
  var rows = List<Block>(), from: Size = 0
  for at, line in lines {
    if lines.get(at + 1) is some(next)
        and (breaks_off(line.text) or not starts_in_upper_case(next.text)) {
      continue
    }

    rows.push(Block {
      start: block.start + from,
      text: block.text[from..line.start + line.text.size],
      marker: if from == 0 { block.marker } else { none },
      indent: block.indent,
      follows_blank: block.follows_blank,
      is_inline: block.is_inline and from == 0,
    })

    from = lines.get(at + 1)?.start else block.text.size
  }

  rows
}

// A timetable needs no lead-in. It shows by having two rows or more with a date and no full stop.
pub fn is_timetable(rows: [Block], previous: read Block?) -> Bool {
  if rows.size < 2 or rows[0].marker is not none { return false }
  follows_row = not rows[0].follows_blank and previous is some(above) and is_dated_row(above.text)
  rows.count(row => is_dated_row(row.text)) >= if follows_row { 1 } else { 2 }
}

pub fn is_dated_row(text: Str) -> Bool {
  if ends_in_stop(text) and not ends_in_abbreviation(text) { return false }

  // The first line of a wrapped sentence may have a date too, but seldom ends on it.
  ends_in_figure = has_digit(text.last_bytes(" 3:00 p.m.".size))
  later_sentences(text).is_empty()
    and (ends_in_figure or not is_sentence(text))
    and has_figure(text)
}
