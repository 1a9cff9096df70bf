// Turns blocks into clauses, giving each its section, and joining each list item to its lead-ins.
import ../rules/document { Clause, Place }
import ../rules/paths { item_step }
import ./blocks { Block }
import ./contents { Row, comes_again, other_rows }
import ./counting { extends, follows, position_of, series_of, starts_series }
import ./cues { has_pointing_words }
import ./markers { Counter, Kind }
import ./open_lists { OpenList, list_before, list_before_gap, list_of_groups, most_lead_ins }
import ./plain_text { ends_in_stop }
import ./section_starts { Line }
import ./sentences { later_sentences }
import ./so_far { SoFar }
import ./titles

type Outline {
  so_far: SoFar = SoFar(),
  lists: List<OpenList> = [],
  // The clauses that may be from the table of contents or from some other table.
  rows: List<Row> = [],
  // The lines that are only a number. They pass for page marks until the lists have closed.
  numbers: List<Size> = [],
}

pub fn clauses_of(blocks: [Block]) -> List<Clause> {
  var outline = Outline {}
  for index, block in blocks { outline.add(block, blocks[index + 1..]) }
  outline.close_lists(0)
  for index in outline.numbers { outline.so_far.clauses[index].role = :sentence }

  for index in other_rows(outline.rows, blocks) { outline.so_far.clauses[index].role = :sentence }
  outline.so_far.clauses
}

// What a block is read as. A `row` is a numbered line that may be from the contents page.
type Reading = lone_number | row | section(Kind) | inner_item(List<Text>) | item(Kind) | prose

fn Outline.reading_of(self, block: Block, later: [Block]) -> Reading {
  if block.is_lone_number() { return :lone_number }
  kind = block.marker?.kind else return :prose
  line = Line { block, later, so_far: @so_far, lists: @lists }
  if block.sub_number() is some(number) and line.is_inner_item(number) {
    return :inner_item(number)
  }

  if line.begins_section() {
    is_row = titles.is_contents_line(block.body()) and not @is_listed_row(block, later)
    return if is_row { :row } else { :section(kind) }
  }

  if kind is :counter(Counter { form: :bare, .. }) | :part(_) { :prose } else { :item(kind) }
}

fn Outline.add(edit self, block: Block, later: [Block]) {
  match @reading_of(block, later) {
    // It may be a page's number, so what comes next is read as if it weren't there.
    :lone_number => {
      @numbers.push(@so_far.clauses.size)
      return @so_far.add_page_mark(block)
    }
    :row => {
      @rows.push(Row { clause: @so_far.clauses.size, block })
      return @so_far.add_page_mark(block)
    }
    :section(kind) => @add_section(block, kind)
    :inner_item(number) => @add_inner_item(block, number)
    :item(:no_bullet) => @add_bare_item(block, later)
    :item(kind) => {
      if not block.is_inline { @begin_group() }
      @add_item(block, kind, @list_for(block, kind, later))
    }
    :prose if block.marker is none => @add_prose(block, later)
    :prose => @add_prose(Block { ..block, marker: none }, later)
  }

  @so_far.previous = block
}

// Whether a line such as "5.1 Price ..... 40" is an item under a flagged lead-in.
fn Outline.is_listed_row(self, block: Block, later: [Block]) -> Bool {
  follows_row = @so_far.ends_in_item() and titles.is_contents_line(@so_far.previous.body())
  (@so_far.ends_in_lead_in() or follows_row)
    and @so_far.are_flagged(@so_far.introduction)
    and not comes_again(block, later)
}

fn Outline.add_section(edit self, block: Block, kind: Kind) {
  before = copy @so_far.sections
  match kind {
    :part(name) => @so_far.sections.enter_part(name)
    :section(path) => @so_far.sections.enter(path, keyword: block.keyword() else block.hashes())
    :counter(counter) => @so_far.sections.count(counter.label)
    else => return @add_subheading(block)
  }

  section = @so_far.sections.place()
  @close_lists(@lists.find_where(list => not list.holds(section)) else @lists.size)
  body = block.body()
  has_colon = @so_far.previous.ends_in_colon()
  if (has_colon and section.path.last() == "1")
      or ((has_colon or @so_far.points_ahead) and @so_far.sections.is_first_inside(before)) {
    @so_far.sections.introduce(@so_far.introduce(is_series: true))
  }

  lead_ins = @so_far.sections.lead_ins()
  if @lists.last()?.lead_ins == lead_ins {
    @go_on(@lists.size - 1)
  } else if not lead_ins.is_empty() {
    place = Place { path: section.path[..section.path.size - 1], notice: "" }
    @lists.push(OpenList { kind: :section(section.path), indent: block.indent, lead_ins, place })
  }

  first_sentence = body[..later_sentences(body).first() else body.size]
  is_heading = titles.is_title(body)
    or (first_sentence.size < body.size and titles.is_run_in_title(first_sentence))
  if is_heading { @so_far.sections.name(titles.bare_title(first_sentence)) }
  if lead_ins.is_empty() {
    @so_far.add_sentences(block, :sentence, @so_far.sections.place(), [], has_title: is_heading)
  } else {
    @add_to_last_list(block, @so_far.sections.place())
  }

  // "3. What You Must Send" is read as a sentence, but it heads what comes after it too.
  may_head = titles.may_be_title(body) or (section.path.size == 1 and titles.is_run_in_title(body))
  if may_head and not is_heading { @so_far.sections.describe(titles.bare_title(body)) }
}

fn Outline.add_subheading(edit self, block: Block) {
  is_heading = titles.is_title(block.body())
  for edit list in @lists {
    list.is_past_heading = true
    if list.kind is :bullet(_) | :no_bullet or list.is_paragraphs { list.is_over = true }
  }

  // A title may be on the line below "Attachment A", and then it outlasts the next heading.
  title = titles.bare_title(block.body())
  if @so_far.previous.may_begin_section() and @so_far.previous.body().is_empty() {
    @so_far.sections.describe(title)
  }

  @so_far.sections.set_subheading(title)
  @so_far.add_sentences(block, :sentence, @so_far.sections.place(), [], has_title: is_heading)
}

fn Outline.add_prose(edit self, block: Block, later: [Block]) {
  // The words before a list that runs on are the start of a sentence, however short they are.
  is_whole = not block.is_inline and later.first()?.is_inline != true
  if is_whole and titles.is_unnumbered_title(block.text, block.follows_blank) {
    return @add_subheading(block)
  }

  @so_far.add_sentences(block, :sentence, @so_far.sections.place(), [])
}

fn Outline.add_bare_item(edit self, block: Block, later: [Block]) {
  joined = @list_for(block, :no_bullet, later)
  @add_item(block, :no_bullet, joined)
  next = later.first_where(it => not it.is_lone_number()) else return
  has_items = next.is_marked_item() and next.marker_size() > 0 and not next.is_inline
  if joined is none and has_items and not block.is_inline and titles.is_group_title(block.text) {
    @lists[@lists.size - 1].first_group = block
  }
}

// Only the item below it shows that a title is a group's, so the title is read again, as an item.
fn Outline.begin_group(edit self) {
  title = copy @so_far.previous
  last = @so_far.last else return
  if title.marker is not none or title.is_inline or @so_far.clauses[last].start != title.start {
    return
  }

  depth = list_of_groups(@lists, title) else return
  numbers = copy @so_far.clauses[last + 1..]
  @so_far.clauses.truncate(last)
  @close_lists(depth + 1)
  @so_far.sections.set_subheading(@lists[depth].subheading)
  @add_to_last_list(title, copy @lists[depth].place)
  @so_far.clauses.extend(numbers)
}

fn Outline.add_inner_item(edit self, block: Block, number: [Text]) {
  kind = Kind.counter(Counter { label: number.join("."), form: :point })
  outer = @lists.find_last_where(it => it.number() is some(item) and extends(number, item))
    else panic("no item has that number")
  if @lists.get(outer + 1)?.number()?.size is some(size) and size > 1 {
    return @add_item(block, kind, outer + 1)
  }

  // Whatever stands between an item and its first inner item is under it, even if it's the last.
  @close_lists(outer + 1)
  @lists[outer].put_under_item(edit @so_far.clauses, @so_far.clauses.size)
  @so_far.sections.set_subheading(@lists[outer].subheading)
  if not @so_far.ends_in_lead_in() or @so_far.ends_in_item() {
    @so_far.last = @lists[outer].item.last()
  }

  last = @so_far.last else panic("a list has no item")
  @so_far.introduction = @lists[outer].lead_ins + @lists[outer].item
  @so_far.introduction.push_unique(last)
  @add_item(block, kind, none)
}

// `joined` is the depth of the list that it belongs to, if that has begun.
fn Outline.add_item(edit self, block: Block, kind: Kind, joined: Size?) {
  if joined is some(depth) {
    @go_on(depth)
  } else if @so_far.introduction.size > most_lead_ins and not @lists.is_empty() {
    @go_on(@lists.size - 1)
  } else {
    @open_list(block, kind)
  }

  edit list = @lists[@lists.size - 1]
  list.kind = kind
  list.has_full_stop = block.is_inline and ends_in_stop(block.text)
  var place = copy list.place
  if kind is :counter(counter) { place.path.push(item_step(counter.label)) }
  @add_to_last_list(block, place)
}

fn Outline.add_to_last_list(edit self, block: Block, place: Place) {
  (depth, first) = (@lists.size - 1, @so_far.clauses.size)
  (own, indented) = block.without_indented_text()
  lead_ins = copy @lists[depth].lead_ins
  @so_far.add_sentences(own, :item, place, lead_ins)
  item: List<Size> = List.filled_by(@so_far.clauses.size - first, offset => first + offset)
  if indented is some(text) { @so_far.add_sentences(text, :item, place, lead_ins + item) }
  (@lists[depth].item, @lists[depth].subheading) = (item, @so_far.sections.subheading)
}

fn Outline.go_on(edit self, depth: Size) {
  @close_lists(depth + 1)
  @lists[depth].go_on(edit @so_far.clauses)

  // What looked like a heading was only text under the last item.
  @so_far.sections.set_subheading(@lists[depth].subheading)
}

// Closes the lists from this depth on, innermost first.
fn Outline.close_lists(edit self, depth: Size) {
  while @lists.size > depth and @lists.pop() is some(list) { list.close(edit @so_far.clauses) }
}

fn Outline.open_list(edit self, block: Block, kind: Kind) {
  for depth in 0..@lists.size {
    if @ends_bullets(@lists[depth], block, kind) { @lists[depth].is_over = true }
  }

  place = if @so_far.last is some(last) { copy @so_far.clauses[last].place } else { Place {} }
  lead_ins = @so_far.introduce(
    is_series: kind is :counter(first) and position_of(first.label) is some(1..=3)
  )
  is_paragraphs = kind is :counter(Counter { label, form: :point })
    and series_of(label) == :arabic
    and not (@so_far.ends_in_lead_in() or (label == "1" and @so_far.are_flagged(lead_ins)))
  if @has_lead_in_apart(block) { @end_last_items(kind, lead_ins[0]) }
  @lists.push(OpenList {
    kind,
    indent: block.indent,
    lead_ins,
    place,
    first_kind: kind,
    margin: min(block.indent, @so_far.previous.indent),
    is_paragraphs,
  })
}

// Whether a list that begins with this block has a lead-in that's no part of an item's paragraph.
fn Outline.has_lead_in_apart(self, block: Block) -> Bool {
  if @so_far.last is none or @so_far.ends_in_item() or @so_far.previous.is_inline { return false }
  @so_far.previous.ends_in_colon() or block.is_inline or has_pointing_words(@so_far.previous.text)
}

// A lead-in that isn't indented ends a list that's marked like its own, and any lists inside that.
fn Outline.end_last_items(edit self, kind: Kind, lead_in: Size) {
  indent = @so_far.previous.indent
  depth = @lists.find_where(
    it => it.next_lead_in is none and it.is_marked_like(kind) and indent <= it.margin
  ) else return
  for edit list in @lists[depth..] { list.next_lead_in = list.next_lead_in else lead_in }
}

// Whether a list of bullets is ended by the one that this item begins, and doesn't just hold it.
fn Outline.ends_bullets(self, list: OpenList, block: Block, kind: Kind) -> Bool {
  if block.is_inline or @so_far.ends_in_item() { return false }
  if list.kind is not :bullet(_) { return list.kind == :no_bullet }
  is_inner = block.indent >= list.indent + 2
    or (kind is :bullet(_) and kind != list.kind and @so_far.are_flagged(list.lead_ins))
  not is_inner and @has_new_lead_in(list)
}

// Whether the text just above would queue an item that this list's lead-in wouldn't.
fn Outline.outweighs(self, list: OpenList) -> Bool {
  not @so_far.ends_in_item()
    and @so_far.are_flagged(@so_far.introduction)
    and not @so_far.are_flagged(list.lead_ins)
}

fn Outline.has_new_lead_in(self, bullets: OpenList) -> Bool {
  @outweighs(bullets) or (@so_far.ends_in_lead_in() and not @so_far.ends_in_item())
}

// The open list that an item belongs to, or none if it begins a new one.
fn Outline.list_for(self, block: Block, kind: Kind, later: [Block]) -> Size? {
  is_introduced = @so_far.previous.ends_in_colon()
  if kind is :counter(counter) {
    if starts_series(counter.label) and is_introduced { return none }
    if list_before(@lists, counter, block) is some(depth) {
      may_lead_in = @so_far.ends_in_lead_in() or @so_far.clauses[try @so_far.last].role == :heading
      return if may_lead_in and @outweighs(@lists[depth]) { none } else { depth }
    }

    // A letter may have been skipped, so "(i)" may come after "(g)", or a list may begin at "(b)".
    if list_before_gap(@lists, counter) is some((depth, _))
        and (@so_far.ends_in_item() or not @so_far.ends_in_lead_in())
        and not begins_inner_list(counter, @lists[depth], later) {
      return depth
    }

    if starts_series(counter.label) or @so_far.ends_in_lead_in() { return none }
    return try @lists.find_last_where(list => {
      list.kind is :counter(other)
        and series_of(other.label) == series_of(counter.label)
        and not list.is_past_heading
    })
  }

  has_cue = @so_far.clauses[try @so_far.last].cue is not none
  if is_introduced and (has_cue or kind == :no_bullet) { return none }
  depth = try @lists.find_last_where(list => list.kind == kind and list.is_level_with(block))
  if @lists[depth].is_over or @has_new_lead_in(@lists[depth]) { none } else { depth }
}

// Whether "(i)" is the first numeral under a list's latest item, going by the next like it.
fn begins_inner_list(counter: Counter, list: OpenList, later: [Block]) -> Bool {
  if not starts_series(counter.label) { return false }
  next = later.first_where(it => it.counter()?.form == counter.form)?.counter() else return false
  next.label is "ii" | "II" or (list.kind is :counter(last) and follows(next.label, last.label))
}
