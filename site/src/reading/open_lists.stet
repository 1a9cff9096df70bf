// The lists that have begun in a section, which later items may join. What's written under an item
// is read as ordinary text, and is put under the item once its list goes on or closes.
import ../rules/document { Place }
import ../rules/paths { section_and_items }
import ./blocks { Block }
import ./counting { comes_next, extends, follows, series_of, starts_series, steps_between }
import ./markers { Counter, Kind }
import ./so_far { SoFar }
import ./titles { is_capitalized, is_group_title, is_run_in_title }

// With no headings, each indented list may be under the last item of the one before. Hundreds would
// freeze the page, so a last item doesn't reach text that has this many lead-ins already.
pub const most_lead_ins = 20

// `kind` is the marker of its latest item. No more can join a list that `is_over`.
pub data OpenList {
  kind: Kind,
  indent: Size,
  lead_ins: List<Size>,
  place: Place,
  // The marker of its first item, and the indent of that or of its lead-in, whichever is less.
  first_kind: Kind? = none,
  margin: Size = 0,
  // The heading with no number that its latest item is under.
  subheading: Text? = none,
  // Whether it's only paragraphs that are numbered straight through the request.
  is_paragraphs: Bool = false,
  // Its first item, if that's a title with items straight below it. Later such titles join it.
  first_group: Block? = none,
  // The latest item's own clauses, and whether the item before it had text under it.
  item: List<Size> = [],
  had_text: Bool = false,
  // The lead-in that ends what's under the latest item, if that turns out to be the last.
  next_lead_in: Size? = none,
  // Whether it ran on inside a sentence, which has ended.
  has_full_stop: Bool = false,
  is_past_heading: Bool = false,
  is_over: Bool = false,
}

// Whether its items are numbered paragraphs, such as 3.1.1, that this section is among or inside.
pub fn OpenList.holds(self, section: Place) -> Bool {
  @kind is :section(_)
    and section.path.size > @place.path.size
    and section.path.starts_with(@place.path)
}

// The number of its latest item, such as ["1"] or ["1", "2"], if more items may follow that.
pub fn OpenList.number(self) -> List<Text>? {
  :counter(counter) = @kind else return none
  if @is_over or not counter.label[0].is_digit() { return none }
  counter.label.split('.').list().map(label => Text(label))
}

pub fn OpenList.is_level_with(self, block: Block) -> Bool { (@indent - block.indent).abs() < 2 }

// Whether a list that begins with this marker has the same kind of letters, numbers or bullets.
// No list is marked like one of inner items, such as 1.1.
pub fn OpenList.is_marked_like(self, kind: Kind) -> Bool {
  (some(:counter(own)), :counter(other)) = (@first_kind, kind) else return @first_kind == kind
  own.form == other.form and series_of(own.label) is some(it) and it == series_of(other.label)
}

fn OpenList.expects(self, counter: Counter) -> Bool {
  @kind is :counter(last)
    and last.form == counter.form
    and follows(counter.label, last.label)
    and not @is_over
}

// Where the list goes on, if that's before a section such as 4.2 or "Section 5" that's outside it,
// and before another list of its kind.
pub fn OpenList.next_item_in(self, later: [Block]) -> Size? {
  own = @number()
  for at, block in later {
    if own is some(item) and block.sub_number() is some(number) {
      if extends(number, item) { continue }
      if comes_next(number, item) { return at }
    }

    if block.marker?.kind is some(:section(path)) {
      return if @holds(Place { path }) and not starts_series(path[@place.path.size]) {
        at
      } else {
        none
      }
    }

    (:counter(last), some(counter)) = (@kind, block.counter()) else continue
    if block.is_inline or counter.form != last.form { continue }
    if @expects(counter) { return at }
    if series_of(counter.label) == series_of(last.label) { return none }
  }

  none
}

// The list whose groups a title would carry on, unless a new lead-in has begun another since.
pub fn list_of_groups(lists: [OpenList], title: Block) -> Size? {
  depth = try lists.find_last_where(it => it.first_group is not none)
  list = lists[depth]

  // "Cost Volume:" is a title only after "Technical Volume:", and "We hold:" never is.
  is_alike = not title.ends_in_colon()
    or (list.first_group?.ends_in_colon() == true
      and (is_capitalized(title.text) or is_run_in_title(title.text)))
  is_unbroken = lists[depth + 1..].all(inner => inner.lead_ins.any(it => list.item.has(it)))
  if is_group_title(title.text) and is_alike and is_unbroken { depth } else { none }
}

// The list in which a block's letter or number comes next. An inner list may have reached it too.
pub fn list_before(lists: [OpenList], counter: Counter, block: Block) -> Size? {
  likeliest = lists.find_last_where(list => {
    list.expects(counter) and list.is_level_with(block) and not list.has_full_stop
  })

  likeliest else try lists.find_last_where(list => list.expects(counter))
}

// The list that a letter or a number would carry on if some of its items had been deleted, and how
// many those are.
pub fn list_before_gap(lists: [OpenList], counter: Counter) -> (Size, Int)? {
  for depth, list in reverse lists {
    :counter(last) = list.kind else continue
    if last.form != counter.form or list.is_over or list.is_past_heading { continue }
    steps = steps_between(last.label, counter.label) else continue

    // "(ii)" is far on from "(a)", if it's read as letters.
    if steps <= 3 or series_of(last.label) == series_of(counter.label) { return (depth, steps - 1) }
  }

  none
}

fn OpenList.item_end(self) -> Size { @item[@item.size - 1] + 1 }

// Another item has come, so all that has been read since the latest is under that one.
pub fn OpenList.go_on(edit self, edit so_far: SoFar) {
  @had_text = @has_text_under_item(so_far)
  (@is_past_heading, @next_lead_in) = (false, none)
  @put_under_item(edit so_far, so_far.clauses.size)
}

// The items of an inner list don't count.
fn OpenList.has_text_under_item(self, so_far: SoFar) -> Bool {
  for index in @item_end()..so_far.clauses.size {
    clause = so_far.clauses[index]
    is_inner_item = clause.role == :item and clause.marker != ""
    if clause.is_first and not is_inner_item and not so_far.is_aside(index) { return true }
  }

  false
}

// Text after the last item is under it only if the item before had some too.
pub fn OpenList.close(self, edit so_far: SoFar, end: Size) {
  if not @had_text { return }
  after = so_far.clauses[@item_end()..@next_lead_in else end]
  size = after.find_where(it => {
    it.role == :heading or it.marker.starts_with("#") or it.lead_ins.size >= most_lead_ins
  })

  @put_under_item(edit so_far, @item_end() + (size else after.size))
}

pub fn OpenList.put_under_item(self, edit so_far: SoFar, end: Size) {
  item = copy so_far.clauses[@item[0]]
  (section, items) = section_and_items(item.place.path)
  for index in @item_end()..end {
    is_aside = so_far.is_aside(index)
    edit clause = so_far.clauses[index]

    // An inner list that the item itself leads in to is under it already.
    if clause.lead_ins.any(lead_in => @item.has(lead_in)) { continue }

    // A numbered paragraph may have subsections, which keep their own headings.
    path = copy clause.place.path
    (own_section, own_items) = section_and_items(path)
    if own_section == section {
      clause.place = Place { ..item.place, path }
      if clause.role == :heading { clause.role = :sentence }
    }

    if is_aside { continue }
    clause.place.path = own_section + items + own_items
    clause.lead_ins = item.lead_ins + @item + clause.lead_ins
  }
}
