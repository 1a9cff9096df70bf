// All that's been read of a request so far: its clauses, the section that it has reached, and what
// the next line comes after. Blocks are cut into clauses here.
import ../rules/document { Clause, Place, Role }
import ./blocks { Block }
import ./cues { cue_of, points_ahead }
import ./plain_text { ends_in_stop, has_digit }
import ./sections { Sections }
import ./sentences { later_sentences }
import ./titles { is_run_in_title }
import ./words { words_of }

// A lead-in with more words than this may hold an obligation of its own.
const longest_bare_lead_in = 10

pub type SoFar {
  pub clauses: List<Clause> = [],
  pub sections: Sections = Sections(),
  // The latest block that wasn't an aside, and the last clause that it made.
  pub previous: Block = Block { start: 0, text: "" },
  pub readonly last: Size? = none,
  // The lead-ins that a list would have if it began now.
  pub readonly introduction: List<Size> = [],
  // Whether one of those, in the latest block, is like "Bids must include the following."
  pub readonly points_ahead: Bool = false,
  asides: Set<Size> = Set(),
}

pub fn SoFar.new() -> SoFar { SoFar {} }

pub fn SoFar.ends_in_item(self) -> Bool { @last is some(last) and @clauses[last].role == :item }

pub fn SoFar.ends_in_lead_in(self) -> Bool { @previous.ends_in_colon() or @points_ahead }

pub fn SoFar.are_flagged(self, clauses: [Size]) -> Bool {
  clauses.any(index => @clauses[index].cue is not none)
}

// Returns the lead-ins for a list that begins now, and notes if the last says nothing by itself.
// The list `is_series` if it begins with the first of some letters or numbers.
pub fn SoFar.introduce(edit self, is_series: Bool) -> List<Size> {
  edit clause = @clauses[@last else return []]
  text = @previous.text[max(clause.start - @previous.start, @previous.marker_size())..]
  is_bare = words_of(text).size <= longest_bare_lead_in and not has_digit(text)
  is_open = not ends_in_stop(text) or (is_series and points_ahead(text))
  if clause.role == :sentence and is_bare and is_open { clause.role = :lead_in }
  @introduction
}

// An aside is a line that may not be part of the text at all, such as a page's number. It has a
// clause, but what comes next is read as if it weren't there, and it's never under an item.
pub fn SoFar.add_aside(edit self, block: Block) {
  @asides.add(@clauses.size)
  @clauses.push(Clause { start: block.start, place: @sections.place(), is_first: true })
}

pub fn SoFar.is_aside(self, index: Size) -> Bool { @asides.has(index) }

// The latest block's clause, if that block has no marker, begins a line and is one sentence.
pub fn SoFar.lone_sentence(self) -> Size? {
  last = try @last
  is_plain = @previous.marker is none and not @previous.is_inline
  if is_plain and @clauses[last].start == @previous.start { last } else { none }
}

// Makes an item of such a clause, which then leads in to the next list.
pub fn SoFar.make_item_of(edit self, index: Size, place: Place, lead_ins: [Size]) {
  edit clause = @clauses[index]
  (clause.role, clause.place, clause.lead_ins) = (:item, place, lead_ins)
  @introduction = lead_ins
  @introduction.push_unique(index)
}

// Lets an earlier item lead in to the next list, along with any lead-in that has come since.
pub fn SoFar.lead_in_from(edit self, lead_ins: [Size], item: [Size]) {
  if not @ends_in_lead_in() or @ends_in_item() { @last = item.last() }
  last = @last else panic("a list has no item")
  @introduction = lead_ins + item
  @introduction.push_unique(last)
}

// Returns the item's own clauses. Any text that's indented below it has those as lead-ins.
pub fn SoFar.add_item(edit self, block: Block, place: Place, lead_ins: [Size]) -> List<Size> {
  first = @clauses.size
  (own, indented) = block.without_indented_text()
  @add_sentences(own, :item, place, lead_ins)
  item: List<Size> = List.filled_by(@clauses.size - first, offset => first + offset)
  if indented is some(text) { @add_sentences(text, :item, place, lead_ins + item) }
  item
}

// Adds a block that's in no list, in the current section.
pub fn SoFar.add_text(edit self, block: Block, has_title: Bool = false) {
  @add_sentences(block, :sentence, @sections.place(), [], has_title: has_title)
}

// Makes a clause of each sentence, so that no obligation can hide behind another.
fn SoFar.add_sentences(
  edit self,
  block: Block,
  role: Role,
  place: Place,
  lead_ins: [Size],
  has_title: Bool = false,
) {
  body_start = block.marker_size()
  body = block.text[body_start..]
  var bounds = [0] + later_sentences(body) + [body.size]

  // An item's title, as in "(a) Cover letter. Sign it.", stays with its first sentence.
  if role == :item and bounds.size > 2 and is_run_in_title(body[..bounds[1]]) { bounds.remove(1) }

  first = @clauses.size
  var pointing: Size? = none
  for index in 0..bounds.size - 1 {
    (is_first, sentence) = (index == 0, body[bounds[index]..bounds[index + 1]])
    cue = cue_of(sentence)
    if cue is not none and not block.ends_in_colon() and points_ahead(sentence) {
      pointing = @clauses.size
    }

    @clauses.push(Clause {
      start: if is_first { block.start } else { block.start + body_start + bounds[index] },
      role: if is_first and has_title { :heading } else { role },
      place,
      marker: if is_first { block.text[..body_start] } else { "" },
      is_first: is_first and not block.is_inline,
      cue,
      lead_ins,
    })
  }

  // In "You must send these forms. They are:", the first sentence is a lead-in too.
  last = @clauses.size - 1
  with_cue = first + (@clauses[first..].find_last_where(it => it.cue is not none) else last - first)
  @introduction = lead_ins
  for index in [pointing else with_cue, with_cue, last] { @introduction.push_unique(index) }
  (@last, @points_ahead) = (last, pointing is not none)
}
