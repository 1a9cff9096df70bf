// Turns blocks into clauses, giving each its section, and joining each list item to its lead-ins.
import unicode
import ../rules/document { Clause, Place, Role }
import ./blocks { Block, ends_in_stop }
import ./counting { follows, series_of, starts_series }
import ./cues { cue_of }
import ./markers { Counter, Kind }
import ./sections { Sections }
import ./sentences { later_sentences }
import ./titles
import ./words { has_digit, starts_in_lower_case, words_of }

// A lead-in with more words than this may hold an obligation of its own.
const longest_bare_lead_in = 10

// A list that later items may join. `kind` is the marker of its latest item.
data OpenList { kind: Kind, indent: Size, lead_ins: List<Size>, place: Place }

type Outline {
  clauses: List<Clause> = [],
  sections: Sections = Sections(),
  lists: List<OpenList> = [],
  // The latest block that wasn't from a table of contents, and the last clause that it made.
  previous: Block = Block { start: 0, text: "" },
  last: Size? = none,
  // The lead-ins that a list would have if it began now.
  introduction: List<Size> = [],
  // The clauses that may be from the table of contents or from some other table, and their titles.
  rows: List<(Size, Text)> = [],
}

pub fn clauses_of(blocks: [Block]) -> List<Clause> {
  var outline = Outline {}
  for index, block in blocks { outline.add(block, blocks.get(index + 1)) }

  // "4.2 Copies   10" is from the table of contents only if there's such a heading.
  headings = Set.of(outline.clauses.map(clause => unicode.lower(clause.place.heading)))
  for (index, title) in outline.rows {
    if not headings.has(unicode.lower(title)) { outline.clauses[index].role = :sentence }
  }

  outline.clauses
}

fn Outline.add(edit self, block: Block, next: read Block?) {
  kind = copy block.marker?.kind
  is_section = match kind {
    some(:part(_) | :section(_) | :hashes) => true
    some(:counter(counter)) => @begins_section(counter, block, next)
    else => false
  }

  if is_section and titles.is_contents_line(block.body()) {
    if titles.row_title(block.body()) is some(title) { @rows.push((@clauses.size, title)) }
    place = @sections.place()
    @clauses.push(Clause { start: block.start, role: :page_mark, place, is_first: true })
    return
  }

  match kind {
    some(marker) if is_section => @add_section(block, marker)
    some(:counter(counter)) if counter.form == :bare => @add_prose(Block { ..block, marker: none })
    some(marker) => @add_item(block, marker)
    none => @add_prose(block)
  }

  @previous = block
}

// "3." may begin a section or an item, so this goes by what's around it.
fn Outline.begins_section(self, counter: Counter, block: Block, next: read Block?) -> Bool {
  if counter.form is :brackets | :bracket or starts_in_lower_case(counter.label) { return false }
  label = counter.label
  is_expected = @sections.expects(label)
  is_titled = titles.is_title(block.body()) or titles.is_contents_line(block.body())
  if counter.form == :bare {
    return is_titled
      and not has_digit(block.body())
      and (is_expected or (label == "1" and @sections.is_empty()))
  }

  if next?.marker?.kind is some(:section([first, "1"])) and first == label { return true }
  if starts_series(label) and @previous.ends_in_colon() { return false }
  is_in_run =
    next?.counter() is some(later) and later.form == :point and follows(later.label, label)
  if @list_before(counter) is none { return is_expected or (is_titled and not is_in_run) }
  stands_apart = block.follows_blank or titles.is_in_capitals(block.body()) or not @follows_item()
  is_expected and is_titled and stands_apart and not is_in_run
}

fn Outline.follows_item(self) -> Bool { @last is some(last) and @clauses[last].role == :item }

fn Outline.add_section(edit self, block: Block, kind: Kind) {
  match kind {
    :part(name) => @sections.enter_part(name)
    :section(path) => @sections.enter(path)
    :counter(counter) => @sections.count(counter.label)
    else => return @add_subheading(block)
  }

  @lists.clear()
  body = block.body()
  if @previous.ends_in_colon() and @sections.place().path.last() == "1" {
    @sections.introduce(@introduce())
  }

  lead_ins = @sections.lead_ins()
  first_sentence = body[..later_sentences(body).first() else body.size]
  is_heading = titles.is_title(body)
    or (first_sentence.size < body.size and titles.is_run_in_title(first_sentence))
  if is_heading { @sections.name(titles.bare_title(first_sentence)) }
  if lead_ins.is_empty() {
    @add_sentences(block, :sentence, @sections.place(), [], has_title: is_heading)
  } else {
    @add_sentences(block, :item, @sections.place(), lead_ins)
  }
}

fn Outline.add_subheading(edit self, block: Block) {
  is_heading = titles.is_title(block.body())
  @lists.clear()
  @sections.set_subheading(titles.bare_title(block.body()))
  @add_sentences(block, :sentence, @sections.place(), [], has_title: is_heading)
}

fn Outline.add_prose(edit self, block: Block) {
  if not block.is_inline and titles.is_unnumbered_title(block.text, block.follows_blank) {
    return @add_subheading(block)
  }

  @add_sentences(block, :sentence, @sections.place(), [])
}

fn Outline.add_item(edit self, block: Block, kind: Kind) {
  if @list_for(block, kind) is some(depth) {
    @lists.truncate(depth + 1)
    @lists[depth].kind = kind
  } else {
    @open_list(block, kind)
  }

  list = @lists[@lists.size - 1]
  var place = copy list.place
  if kind is :counter(counter) { place.path.push("({counter.label})") }
  @add_sentences(block, :item, place, copy list.lead_ins)
}

fn Outline.open_list(edit self, block: Block, kind: Kind) {
  // A lettered list can be taken up again after a paragraph, but bullets can't be told apart.
  if not @follows_item() { @lists.retain(list => list.kind is :counter(_)) }
  place = if @last is some(last) { copy @clauses[last].place } else { Place {} }
  lead_ins = @introduce()
  @lists.push(OpenList { kind, indent: block.indent, lead_ins, place })
}

// Returns the lead-ins for a list that begins now, and notes if the last says nothing by itself.
fn Outline.introduce(edit self) -> List<Size> {
  edit clause = @clauses[@last else return []]
  text = @previous.text[max(clause.start - @previous.start, @previous.marker_size())..]
  is_bare = words_of(text).size <= longest_bare_lead_in and not has_digit(text)
  if clause.role == :sentence and is_bare and not ends_in_stop(text) { clause.role = :lead_in }
  @introduction
}

// The open list that an item belongs to, or none if it begins a new one.
fn Outline.list_for(self, block: Block, kind: Kind) -> Size? {
  is_introduced = @previous.ends_in_colon()
  if kind is :counter(counter) {
    if starts_series(counter.label) and is_introduced { return none }
    if @list_before(counter) is some(depth) { return depth }
    if starts_series(counter.label) { return none }
    return try @lists.find_last_where(list => {
      list.kind is :counter(other) and series_of(other.label) == series_of(counter.label)
    })
  }

  has_cue = @clauses[try @last].cue is not none
  if @follows_item() {
    if is_introduced and (has_cue or kind == :bullet("")) { return none }
  } else if is_introduced or has_cue or @previous.follows_blank {
    return none
  }

  try @lists.find_last_where(list => list.kind == kind and (list.indent - block.indent).abs() < 2)
}

fn Outline.list_before(self, counter: Counter) -> Size? {
  try @lists.find_last_where(list => {
    list.kind is :counter(last) and last.form == counter.form and follows(counter.label, last.label)
  })
}

// Makes a clause of each sentence, so that no obligation can hide behind another.
fn Outline.add_sentences(
  edit self,
  block: Block,
  role: Role,
  place: Place,
  lead_ins: [Size],
  has_title: Bool = false,
) {
  body_start = block.marker_size()
  body = block.text[body_start..]
  var bounds = [0] + later_sentences(body) + [body.size]

  // An item's title, as in "(a) Cover letter. Sign it.", stays with its first sentence.
  if role == :item and bounds.size > 2 and titles.is_run_in_title(body[..bounds[1]]) {
    bounds.remove(1)
  }

  first = @clauses.size
  for index in 0..bounds.size - 1 {
    is_first = index == 0
    @clauses.push(Clause {
      start: if is_first { block.start } else { block.start + body_start + bounds[index] },
      role: if is_first and has_title { :heading } else { role },
      place,
      marker: if is_first { block.text[..body_start] } else { "" },
      is_first: is_first and not block.is_inline,
      cue: cue_of(body[bounds[index]..bounds[index + 1]]),
      lead_ins,
    })
  }

  // In "You must send these forms. They are:", the first sentence is a lead-in too.
  last = @clauses.size - 1
  with_cue = first + (@clauses[first..].find_last_where(it => it.cue is not none) else last - first)
  @introduction = lead_ins + if with_cue < last { [with_cue, last] } else { [last] }
  @last = last
}
