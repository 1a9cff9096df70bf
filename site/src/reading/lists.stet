// Finds the lists that aren't laid out as lists: those that run on inside a paragraph, and those
// that lost their bullets when they were copied. Each of their items becomes a block with a marker.
import unicode
import ./blocks { Block, expects_brackets }
import ./boxes { box_at }
import ./counting { follows, position_of, starts_series, steps_between }
import ./cues { points_ahead }
import ./markers { Counter, Marker, bullet_marker, counter_of, is_bullet }
import ./plain_text { ends_in_join, ends_in_stop, is_in_capitals, is_space, starts_in_lower_case }
import ./rows { is_timetable, rows_of }
import ./sentences { ends_in_abbreviation, later_sentences }
import ./titles { heads_a_list, is_group_title, is_sentence, is_unnumbered_title }
import ./words { word_at, words_of }

pub const no_bullet = Marker { kind: :no_bullet, size: 0 }

// A sentence that's longer than this, and stands apart, is taken for a paragraph and not an item.
const longest_bare_item = 160

// Where an item begins, as an offset in its block.
data Cut { at: Size, marker: Marker }

pub fn with_hidden_lists(blocks: [Block]) -> List<Block> {
  var found = List<Block>(), last_label = ""
  for index, block in blocks {
    if block.counter() is some(counter) { last_label = counter.label }
    var cuts = lettered_cuts(block, edit last_label, blocks.get(index + 1)?.counter())
    if cuts.is_empty() { cuts = bullet_cuts(block) }
    if cuts.is_empty() { cuts = semicolon_cuts(block) }
    found.append(cut_up(block, cuts))
  }

  with_bare_items(found)
}

// Long items look like wrapped lines, so one block may hold several.
fn with_bare_items(blocks: [Block]) -> List<Block> {
  var found = List<Block>(), is_in_list = false
  for index, block in blocks {
    var rows = rows_of(block)
    if block.is_lone_number() and blocks.get(index + 1)?.is_marked_item() == true {
      is_in_list = false
    } else if not block.is_inline {
      is_in_list = found.last() is some(previous)
        and (has_bare_items(block, rows, previous)
          or begins_groups(block, previous, blocks.get(index + 1)))
    }

    if is_in_list {
      count = if is_after_list(rows, found[found.size - 1]) { rows.size - 1 } else { rows.size }
      for edit row in rows[..count] {
        if not row.is_inline { row.marker = no_bullet }
      }
    }

    if is_in_list or is_timetable(rows, found.last()) {
      found.append(rows)
    } else {
      found.push(block)
    }
  }

  found
}

// Whether a title stands between "Bids must include the following." and its first item.
fn begins_groups(block: Block, previous: Block, next: read Block?) -> Bool {
  next is some(item)
    and item.is_marked_item()
    and not (item.may_begin_section() or item.is_inline or block.marker is not none)
    and previous.marker is none
    and is_group_title(block.text)
    and points_ahead(previous.text)
}

fn has_bare_items(block: Block, rows: [Block], previous: Block) -> Bool {
  if is_bare_item(block, previous) { return true }
  if rows.size == 1 or not is_bare_item(rows[0], previous) { return false }

  // A paragraph that comes after the list may wrap before a capital too.
  not ends_sentence(block)
    or (previous.marker == no_bullet
      and not block.follows_blank
      and (is_sentence(previous.text) or not is_sentence(rows[0].text)))
}

// Whether the last row is a sentence that has run into a list whose items have no full stops.
fn is_after_list(rows: [Block], previous: Block) -> Bool {
  [_, .., last] = rows else return false
  has_no_stops = if previous.marker == no_bullet {
    not ends_in_stop(previous.text)
  } else {
    rows.size > 2
  }

  has_no_stops and ends_sentence(last) and is_sentence(last.text)
}

pub fn ends_sentence(block: Block) -> Bool {
  block.ends_in_colon() or (ends_in_stop(block.text) and not ends_in_abbreviation(block.text))
}

// Finds the items of "shall send (a) a plan and (b) a price". A list may carry on from an earlier
// block or into the next one, since a line can wrap anywhere.
fn lettered_cuts(block: Block, edit last_label: Text, next_counter: Counter?) -> List<Cut> {
  labels = bracketed_labels(block)
  var cuts = List<Cut>(), open: List<Text> = [last_label]
  for index, (cut, label) in labels {
    before = block.text[..cut.at].trim_end()
    has_second = labels[index + 1..].any(
      ((later, it)) => comes_after(it, label, block.text[..later.at])
    ) or (next_counter is some(next) and follows(next.label, label))
    carries_on = open.any(earlier => follows(label, earlier))
      and (not cuts.is_empty() or ends_in_separator(before))
    skips = not cuts.is_empty() and comes_after(label, last_label, before)

    // The first item or two may have been deleted.
    is_set_off = (before.ends_with(":") and (has_second or not label[0].is_digit()))
      or (has_second and block.text[cut.at..(labels.get(index + 1)?.0.at else cut.at)].has(';'))
    begins_late = is_set_off and position_of(label) is some(1..=3)
    if not (carries_on or skips or begins_late or (starts_series(label) and has_second)) {
      continue
    }

    cuts.push(cut)
    open.push(label)
    last_label = label
  }

  cuts
}

// Whether a label is the next after `previous`, or skips a few and has an item's end `before` it.
fn comes_after(label: Str, previous: Str, before: Str) -> Bool {
  follows(label, previous)
    or (steps_between(previous, label) is some(2..=3) and ends_in_separator(before.trim_end()))
}

fn ends_in_separator(text: Str) -> Bool {
  [";", ",", ".", " and", " or"].any(ending => text.ends_with(ending))
}

// The labels such as "(a)" or "a)" that stand by themselves, and aren't references such as "(a) and
// (b)" or the end of "(Phase 1)".
fn bracketed_labels(block: Block) -> List<(Cut, Text)> {
  var labels = List<(Cut, Text)>(), is_in_brackets = false
  for at in block.marker_size() + 1..block.text.size {
    if block.text[at - 1] is '(' | ')' { is_in_brackets = block.text[at - 1] == '(' }
    if not block.text[at - 1].is_space() { continue }
    (word, rest) = unicode.split_prefix_where(block.text[at..], char => not is_space(char))
    if not word.ends_with(")") { continue }
    counter = counter_of(word) else continue
    if counter.form == :bracket and is_in_brackets { continue }
    if expects_brackets(block.text[..at], counter.label) { continue }
    if rest.is_empty() or reference_tails.any(it => rest.trim_start().starts_with(it)) { continue }
    labels.push(
      (Cut { at, marker: Marker { kind: :counter(counter), size: word.size } }, counter.label)
    )
  }

  labels
}

const reference_tails: List<Text> = ["and (", "or (", "to (", "through (", "above", "below", "of "]

// Finds the items of "shall include: • a plan • a price".
fn bullet_cuts(block: Block) -> List<Cut> {
  colon = block.text.bytes.find_bytes(": ") else return []
  rest = block.text[colon + 1..].trim_start()
  if box_at(rest) is not none { return box_cuts(block.text, colon) }
  bullet = unicode.split_prefix_where(rest, is_bullet).0
  if bullet.is_empty() { return [] }
  marker = Marker { kind: :bullet(bullet), size: bullet.size }
  var cuts = List<Cut>(), from = colon
  while block.text[from..].bytes.find_bytes(bullet) is some(offset) {
    cuts.push(Cut { at: from + offset, marker })
    from += offset + bullet.size
  }

  cuts
}

fn box_cuts(text: Str, colon: Size) -> List<Cut> {
  var cuts = List<Cut>()
  for (at, _) in unicode.char_indices(text) {
    if at > colon and box_at(text[at..]) is some(box) {
      cuts.push(Cut { at, marker: bullet_marker(box) })
    }
  }

  cuts
}

// Finds the items of "shall include: a plan; a schedule; and a price."
fn semicolon_cuts(block: Block) -> List<Cut> {
  colon = block.text.bytes.find_bytes(": ") else return []
  end = later_sentences(block.text).first_where(it => it > colon + 2) else block.text.size
  var cuts: List<Cut> = [Cut { at: colon + 2, marker: no_bullet }]
  for at in colon + 2..end {
    if block.text[at] != ';' { continue }
    rest = block.text[at + 1..end].trim_start()
    item = rest.strip_prefix("and ") else rest.strip_prefix("or ") else rest
    if item.trim() is "" | "and" | "or" { continue }
    cuts.push(Cut { at: end - item.size, marker: no_bullet })
  }

  if cuts.size > 1 { cuts } else { [] }
}

fn cut_up(block: Block, cuts: [Cut]) -> List<Block> {
  first = cuts.first() else return [block]
  var pieces: List<Block> = [Block { ..block, text: block.text[..first.at].trim_end() }]
  for index, cut in cuts {
    rest = block.text[cut.at..]
    size = if cuts.get(index + 1) is some(next) {
      next.at - cut.at
    } else {
      later_sentences(rest).first() else rest.size
    }

    pieces.push(piece(block, cut.at, size, cut.marker))

    // The list ends with its sentence, and the paragraph goes on.
    if index == cuts.size - 1 and size < rest.size {
      pieces.push(piece(block, cut.at + size, rest.size - size, none))
    }
  }

  pieces.filter(it => not it.text.is_empty())
}

fn piece(block: Block, at: Size, size: Size, take marker: Marker?) -> Block {
  text = block.text[at..at + size].trim_end()
  Block { start: block.start + at, text, marker, indent: block.indent, is_inline: true }
}

// Whether a block with no bullet is an item all the same. A list of attachments is one too, though
// its lines look like their headings.
pub fn is_bare_item(block: Block, previous: Block) -> Bool {
  if block.is_inline { return false }
  if block.marker is some(marker) and marker.kind is not :part(_) { return false }
  if previous.ends_in_colon() { return true }
  if previous.is_inline { return false }
  if previous.marker != no_bullet {
    return block.marker is none and heads_a_list(previous.body(), block.text)
  }

  if ends_in_join(previous.text) or starts_in_lower_case(block.text) { return true }
  if block.ends_in_colon() { return false }

  // The point of "3 p.m." may or may not be a full stop.
  is_unclear = ends_in_abbreviation(block.text) or ends_in_abbreviation(previous.text)
  if ends_in_stop(block.text) != ends_in_stop(previous.text) and not is_unclear {
    return not block.follows_blank and is_phrase(block.text)
  }

  not block.follows_blank
    or (previous.follows_blank
      and block.text.size <= longest_bare_item
      and not is_in_capitals(block.text))
}

const subjects: List<Text> = [
  "all", "each", "if", "it", "our", "the", "there", "these", "they", "this", "we", "you",
]

// Whether a text looks like the name of a thing, and not like a sentence or a heading.
pub fn is_phrase(text: Str) -> Bool {
  later_sentences(text).is_empty()
    and not (is_sentence(text) or subjects.has(word_at(words_of(text), 0)))
    and not is_unnumbered_title(text, false)
}
