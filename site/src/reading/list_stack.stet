// Keeps the lists that are open, one inside another, and puts each item in its own.
import ../rules/document { Place }
import ../rules/paths { item_step }
import ./blocks { Block }
import ./counting { extends, follows, position_of, series_of, starts_series }
import ./cues { has_pointing_words }
import ./markers { Counter, Kind }
import ./open_lists { OpenList, list_before, list_before_gap, list_of_groups, most_lead_ins }
import ./plain_text { ends_in_stop }
import ./so_far { SoFar }
import ./titles { is_group_title }

// Outermost first. A list's depth is its position here.
pub type ListStack { pub readonly open: List<OpenList> = [] }

pub fn ListStack.new() -> ListStack { ListStack {} }

pub fn ListStack.add_item(edit self, edit so_far: SoFar, block: Block, kind: Kind, later: [Block]) {
  if kind != :no_bullet and not block.is_inline { @begin_group(edit so_far) }
  joined = @list_for(so_far, block, kind, later)
  @add_to(edit so_far, joined, block, kind)
  if kind == :no_bullet and joined is none and heads_a_group(block, later) {
    @open[@open.size - 1].first_group = block
  }
}

// Whether an item with no bullet is a title that has items straight below it.
fn heads_a_group(block: Block, later: [Block]) -> Bool {
  next = later.first_where(it => not it.is_lone_number()) else return false
  has_items = next.is_marked_item() and next.marker_size() > 0 and not next.is_inline
  has_items and not block.is_inline and is_group_title(block.text)
}

// Only the item below it shows that a title is a group's. So the title joins its list then, as text
// is put under an item once the next one comes.
fn ListStack.begin_group(edit self, edit so_far: SoFar) {
  title = so_far.lone_sentence() else return
  depth = list_of_groups(@open, so_far.previous) else return
  @close_before(edit so_far, depth + 1, title)
  edit list = @open[depth]
  so_far.sections.set_subheading(list.subheading)
  so_far.make_item_of(title, list.place, list.lead_ins)
  list.item = [title]
}

// Adds a line such as "1.2 A map", whose number extends an item's.
pub fn ListStack.add_inner_item(edit self, edit so_far: SoFar, block: Block, number: [Text]) {
  kind = Kind.counter(Counter { label: number.join("."), form: :point })
  outer = @open.find_last_where(it => it.number() is some(item) and extends(number, item))
    else panic("no item has that number")
  if @open.get(outer + 1)?.number()?.size is some(size) and size > 1 {
    return @add_to(edit so_far, outer + 1, block, kind)
  }

  // Whatever stands between an item and its first inner item is under it, even if it's the last.
  @close(edit so_far, outer + 1)
  list = @open[outer]
  list.put_under_item(edit so_far, so_far.clauses.size)
  so_far.sections.set_subheading(list.subheading)
  so_far.lead_in_from(list.lead_ins, list.item)
  @add_to(edit so_far, none, block, kind)
}

// Closes the lists that the section which was just entered is outside.
pub fn ListStack.leave_for(edit self, edit so_far: SoFar, section: Place) {
  @close(edit so_far, @open.find_where(list => not list.holds(section)) else @open.size)
}

// The section that was just entered may be an item, as 4.2.1 is under a lead-in in 4.2. Then the
// innermost list is its own afterward.
pub fn ListStack.meet_section(edit self, edit so_far: SoFar, block: Block, section: Place) {
  lead_ins = so_far.sections.lead_ins()
  if @open.last()?.lead_ins == lead_ins {
    @go_on(edit so_far, @open.size - 1)
  } else if not lead_ins.is_empty() {
    place = Place { path: section.path[..section.path.size - 1] }
    @open.push(OpenList { kind: :section(section.path), indent: block.indent, lead_ins, place })
  }
}

// Letters and numbers may go on past a heading with no number, but bullets don't.
pub fn ListStack.pass_heading(edit self) {
  for edit list in @open {
    list.is_past_heading = true
    if list.kind is :bullet(_) | :no_bullet or list.is_paragraphs { list.is_over = true }
  }
}

// Closes the lists from this depth on, innermost first.
pub fn ListStack.close(edit self, edit so_far: SoFar, depth: Size) {
  @close_before(edit so_far, depth, so_far.clauses.size)
}

// The same, but nothing from clause `end` on is put under their items.
fn ListStack.close_before(edit self, edit so_far: SoFar, depth: Size, end: Size) {
  while @open.size > depth and @open.pop() is some(list) { list.close(edit so_far, end) }
}

// `joined` is the depth of the list that the item belongs to, if that has begun.
fn ListStack.add_to(edit self, edit so_far: SoFar, joined: Size?, block: Block, kind: Kind) {
  if joined is some(depth) {
    @go_on(edit so_far, depth)
  } else if so_far.introduction.size > most_lead_ins and not @open.is_empty() {
    @go_on(edit so_far, @open.size - 1)
  } else {
    @begin_list(edit so_far, block, kind)
  }

  edit list = @open[@open.size - 1]
  list.kind = kind
  list.has_full_stop = block.is_inline and ends_in_stop(block.text)
  var place = copy list.place
  if kind is :counter(counter) { place.path.push(item_step(counter.label)) }
  @add_to_innermost(edit so_far, block, place)
}

pub fn ListStack.add_to_innermost(edit self, edit so_far: SoFar, block: Block, place: Place) {
  edit list = @open[@open.size - 1]
  list.item = so_far.add_item(block, place, list.lead_ins)
  list.subheading = so_far.sections.subheading
}

fn ListStack.go_on(edit self, edit so_far: SoFar, depth: Size) {
  @close(edit so_far, depth + 1)
  @open[depth].go_on(edit so_far)

  // What looked like a heading was only text under the last item.
  so_far.sections.set_subheading(@open[depth].subheading)
}

fn ListStack.begin_list(edit self, edit so_far: SoFar, block: Block, kind: Kind) {
  for edit list in @open {
    if ends_bullets(so_far, list, block, kind) { list.is_over = true }
  }

  place = if so_far.last is some(last) { copy so_far.clauses[last].place } else { Place {} }
  lead_ins =
    so_far.introduce(is_series: kind is :counter(first) and position_of(first.label) is some(1..=3))
  is_paragraphs = kind is :counter(Counter { label, form: :point })
    and series_of(label) == :arabic
    and not (so_far.ends_in_lead_in() or (label == "1" and so_far.are_flagged(lead_ins)))
  if has_lead_in_apart(so_far, block) { @end_last_items(kind, lead_ins[0], so_far.previous.indent) }
  @open.push(OpenList {
    kind,
    indent: block.indent,
    lead_ins,
    place,
    first_kind: kind,
    margin: min(block.indent, so_far.previous.indent),
    is_paragraphs,
  })
}

// Whether a list that begins with this block has a lead-in that's no part of an item's paragraph.
fn has_lead_in_apart(so_far: SoFar, block: Block) -> Bool {
  previous = so_far.previous
  if so_far.last is none or so_far.ends_in_item() or previous.is_inline { return false }
  previous.ends_in_colon() or block.is_inline or has_pointing_words(previous.text)
}

// A lead-in that isn't indented ends a list that's marked like its own, and any lists inside that.
fn ListStack.end_last_items(edit self, kind: Kind, lead_in: Size, indent: Size) {
  depth = @open.find_where(
    it => it.next_lead_in is none and it.is_marked_like(kind) and indent <= it.margin
  ) else return
  for edit list in @open[depth..] { list.next_lead_in = list.next_lead_in else lead_in }
}

// Whether a list of bullets is ended by the one that this item begins, and doesn't just hold it.
fn ends_bullets(so_far: SoFar, list: OpenList, block: Block, kind: Kind) -> Bool {
  if block.is_inline or so_far.ends_in_item() { return false }
  if list.kind is not :bullet(_) { return list.kind == :no_bullet }
  is_inner = block.indent >= list.indent + 2
    or (kind is :bullet(_) and kind != list.kind and so_far.are_flagged(list.lead_ins))
  not is_inner and has_new_lead_in(so_far, list)
}

// Whether the text just above would queue an item that this list's lead-in wouldn't.
fn outweighs(so_far: SoFar, list: OpenList) -> Bool {
  not so_far.ends_in_item()
    and so_far.are_flagged(so_far.introduction)
    and not so_far.are_flagged(list.lead_ins)
}

fn has_new_lead_in(so_far: SoFar, bullets: OpenList) -> Bool {
  outweighs(so_far, bullets) or (so_far.ends_in_lead_in() and not so_far.ends_in_item())
}

// The depth of the list that an item belongs to, or none if it begins a new one.
fn ListStack.list_for(self, so_far: SoFar, block: Block, kind: Kind, later: [Block]) -> Size? {
  if kind is :counter(counter) { return @list_for_counter(so_far, block, counter, later) }
  has_cue = so_far.clauses[try so_far.last].cue is not none
  if so_far.previous.ends_in_colon() and (has_cue or kind == :no_bullet) { return none }
  depth = try @open.find_last_where(list => list.kind == kind and list.is_level_with(block))
  if @open[depth].is_over or has_new_lead_in(so_far, @open[depth]) { none } else { depth }
}

fn ListStack.list_for_counter(
  self,
  so_far: SoFar,
  block: Block,
  counter: Counter,
  later: [Block],
) -> Size? {
  if starts_series(counter.label) and so_far.previous.ends_in_colon() { return none }
  if list_before(@open, counter, block) is some(depth) {
    may_lead_in = so_far.ends_in_lead_in() or so_far.clauses[try so_far.last].role == :heading
    return if may_lead_in and outweighs(so_far, @open[depth]) { none } else { depth }
  }

  // A letter may have been skipped, so "(i)" may come after "(g)", or a list may begin at "(b)".
  if list_before_gap(@open, counter) is some((depth, _))
      and (so_far.ends_in_item() or not so_far.ends_in_lead_in())
      and not begins_inner_list(counter, @open[depth], later) {
    return depth
  }

  if starts_series(counter.label) or so_far.ends_in_lead_in() { return none }
  try @open.find_last_where(list => {
    list.kind is :counter(other)
      and series_of(other.label) == series_of(counter.label)
      and not list.is_past_heading
  })
}

// Whether "(i)" is the first numeral under a list's latest item, going by the next like it.
fn begins_inner_list(counter: Counter, list: OpenList, later: [Block]) -> Bool {
  if not starts_series(counter.label) { return false }
  next = later.first_where(it => it.counter()?.form == counter.form)?.counter() else return false
  next.label is "ii" | "II" or (list.kind is :counter(last) and follows(next.label, last.label))
}
