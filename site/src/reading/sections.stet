// Follows a document's numbering, to say which section each line is in.
import ../rules/document { Place }
import ../rules/paths { is_part, part_label }
import ./counting { count_alike, follows, series_of, starts_series, steps_between }
import ./headings { Headings }

// `lead_ins` introduce the subsections, where those are the items of a list. A level `is_counted`
// if a lone number such as "3." can carry it on, which the 2 of "4.2" can't.
data Level { label: Text, title: Text = "", is_counted: Bool = true, lead_ins: List<Size> = [] }

// Hundreds of headings may all be "1.", as in Markdown. Nesting them all would freeze the page.
pub const most_levels = 20

pub type Sections {
  // The attachment or the part that the levels are in, and any parts inside that.
  parts: List<Level> = [],
  levels: List<Level> = [],
  headings: Headings = Headings(),
  // A heading with no number, which stands until the next heading.
  pub readonly subheading: Text? = none,
}

pub fn Sections.new() -> Sections { Sections {} }

pub fn Sections.place(self) -> Place {
  levels = @parts + @levels
  title = levels.last_where(level => not level.title.is_empty())?.title else ""
  heading = Text(@subheading else title)
  var outer_headings = @headings.titles()
  if outer_headings.find_last_where(it => it == heading) is some(at) { outer_headings.remove(at) }
  Place { path: levels.map(level => level.label), heading, outer_headings }
}

pub fn Sections.enter_part(edit self, name: Str) {
  depth = if is_part(name) { @depth_of_part(part_label(name)) } else { 0 }
  @headings.enter_part(name, depth)
  self = Sections { parts: @parts[..depth] + [Level { label: name }], headings: @headings }
}

// A first part is inside the attachment, or the other kind of part, that it comes after.
fn Sections.depth_of_part(self, number: Str) -> Size {
  open = @parts.map(part => Text(part_label(part.label)))
  if open.find_last_where(it => it == number or follows(number, it)) is some(depth) { return depth }
  if not starts_series(number) { return 0 }
  open.find_where(it => series_of(it) == series_of(number)) else open.size
}

// Enters a section that gives its whole number, such as "4.2", perhaps after a word like "section".
pub fn Sections.enter(edit self, number: [Text], keyword: Str = "") {
  // "4.0" is how some documents write section 4.
  path = if number is [_, "0"] { number[..1] } else { number }
  @headings.enter(path, keyword: keyword)
  shared = @levels.map(level => level.label).common_prefix(path[..path.size - 1]).size
  @levels.truncate(shared)
  for label in path[shared..] {
    @levels.push(Level { label, is_counted: @levels.is_empty() })
  }
}

// Enters a section that gives only its own number or letter, as "B." does under "II.".
pub fn Sections.count(edit self, label: Str) {
  @headings.enter([label])
  depth = @level_before(label)
    else if starts_series(label) {
      @levels.size
    } else {
      @levels.find_where(level => series_of(level.label) == series_of(label)) else 0
    }

  @levels.truncate(min(depth, most_levels - 1))
  @levels.push(Level { label })
}

fn Sections.level_before(self, label: Str) -> Size? {
  try @levels.find_last_where(level => level.is_counted and follows(label, level.label))
}

pub fn Sections.expects(self, label: Str) -> Bool { @level_before(label) is not none }

pub fn Sections.expects_at_top(self, label: Str) -> Bool { @level_before(label) == 0 }

// Whether the next section could have a number such as "4.2". It may skip some inside section 4.
pub fn Sections.allows(self, number: [Text]) -> Bool {
  if @levels.is_empty() {
    return number[0] == "1" or @parts.any(part => part.label.ends_with(" {number[0]}"))
  }

  if @expects(number[0]) { return true }
  top = @levels.find_last_where(level => {
    level.is_counted
      and series_of(level.label) != :upper_letter
      and count_alike(level.label, number[0])
  }) else return false

  own = @levels[top + 1..].filter(level => not level.is_counted).map(level => level.label)
  depth = own.common_prefix(number[1..]).size
  label = number.get(depth + 1) else return false
  depth == own.size or steps_between(own[depth], label) is not none
}

// Whether a section that's still to come could have a lone number such as "5".
pub fn Sections.is_before(self, label: Str) -> Bool {
  if @levels.is_empty() { return label == "1" }
  @levels.any(level => level.is_counted and steps_between(level.label, label) is not none)
}

// How far on from the outermost section that it could follow a lone number is.
pub fn Sections.steps_to(self, label: Str) -> Int? {
  try @levels
    .filter(level => level.is_counted)
    .filter_map(it => steps_between(it.label, label))
    .first()
}

pub fn Sections.has_titles(self) -> Bool { @levels.any(level => not level.title.is_empty()) }

pub fn Sections.is_empty(self) -> Bool { @levels.is_empty() }

// Whether the section that was just entered is the first of those inside the one before it.
// Its number needn't say so, since those before it may have been deleted.
pub fn Sections.is_first_inside(self, before: Sections) -> Bool {
  if @levels.size < 2 { return false }
  if before.levels.is_empty() { return not before.parts.is_empty() }
  if before.levels.size != @levels.size - 1 { return false }
  for depth, level in before.levels {
    if not count_alike(level.label, @levels[depth].label) { return false }
  }

  true
}

// Gives a title to the section that was just entered.
pub fn Sections.name(edit self, title: Str) {
  @subheading = none
  @headings.name(title)
  if edit @levels.last() is some(level) {
    level.title = title
  } else if edit @parts.last() is some(part) {
    part.title = title
  }
}

// Gives it a title that's compared at an amendment, but isn't part of its name.
pub fn Sections.describe(edit self, title: Str) { @headings.name(title) }

pub fn Sections.set_subheading(edit self, take title: Text?) { @subheading = title }

// Makes the section that was just entered, and those that follow beside it, the items of a list.
pub fn Sections.introduce(edit self, lead_ins: [Size]) {
  if @levels.size >= 2 { @levels[@levels.size - 2].lead_ins = lead_ins }
}

// The clauses that introduce the current section, if it's an item of a list.
pub fn Sections.lead_ins(self) -> List<Size> {
  if @levels.size >= 2 { @levels[@levels.size - 2].lead_ins } else { [] }
}

test "a section with no title takes the title of the one that it's in" {
  var sections = Sections()
  sections.enter(["4", "0"])
  sections.name("Format")
  sections.enter(["4", "1"])
  sections.name("Limits")
  sections.enter(["4", "2"])
  expect sections.place().title() == "4.2 Format"
  sections.count("5")
  expect sections.place().title() == "5"
}

test "letters nest under numerals, and an attachment starts afresh" {
  var sections = Sections()
  for label in ["I", "A", "B", "II", "A"] { sections.count(label) }
  expect sections.place().number() == "II.A"
  sections.enter_part("Attachment B")
  sections.count("1")
  expect sections.place().number() == "Attachment B, 1"
}
