// The titles of the numbered sections, parts and attachments that a line is in. A section's number
// needn't name them all, as 3.1 doesn't in "SECTION III" or "PART 2", so they're followed apart
// from the numbers in sections.stet.
import ./counting { follows, series_of, starts_series }
import ./sections { most_levels }

// The keyword is what comes before its label, such as "section" or "##". A heading `is_counted` if
// a lone number can carry it on.
data Heading { label: Text, keyword: Text = "", is_counted: Bool = true, title: Text = "" }

// Outermost first.
pub type Headings { open: List<Heading> = [] }

pub fn Headings.new() -> Headings { Headings {} }

pub fn Headings.titles(self) -> List<Text> { @open.map(it => it.title).filter(it => it != "") }

// Gives a title to the heading that was just entered.
pub fn Headings.name(edit self, title: Str) {
  if edit @open.last() is some(heading) { heading.title = title }
}

pub fn Headings.enter_part(edit self, name: Str, depth: Size) {
  @open.truncate(depth)
  @open.push(Heading { label: name, keyword: "part" })
}

pub fn Headings.enter(edit self, number: [Text], keyword: Str = "") {
  if number is [label] {
    depth = if keyword.is_empty() { @depth_of(label) } else { @depth_of_named(label, keyword) }
    @open.truncate(min(depth, most_levels - 1))
    return @open.push(Heading { label, keyword })
  }

  top = @open.find_last_where(it => it.is_counted and it.label == number[0]) else {
    @enter(number[..1])
    return @enter(number)
  }

  shared = @open[top..].map(it => it.label).common_prefix(number[..number.size - 1]).size
  @open.truncate(top + shared)
  for label in number[shared..] { @open.push(Heading { label, is_counted: false }) }

  // A request that counts afresh from 1 and 1.1 has left the section that it had reached.
  left = @open[..top].find_where(it => it.is_plain() and it.counts_like(number[0])) else return
  @open.remove_range(left, top)
}

fn Heading.is_plain(self) -> Bool { @is_counted and @keyword.is_empty() }

fn Heading.counts_like(self, label: Str) -> Bool {
  follows(label, @label) or series_of(label) == series_of(@label)
}

// "3." comes after "Section 2", but is inside "Part 2".
fn Headings.depth_of(self, label: Str) -> Size {
  before =
    @open.find_last_where(it => it.is_counted and it.keyword != "part" and follows(label, it.label))
  if before is some(depth) { return depth }
  if starts_series(label) { return @open.size }
  @open.find_last_where(it => it.is_plain() and it.counts_like(label))
    else (@open.find_last_where(it => it.is_counted) else return 0) + 1
}

// "Section 3" ends the section before it, and is inside nothing that has only a number.
fn Headings.depth_of_named(self, label: Str, keyword: Str) -> Size {
  @open.find_last_where(it => it.keyword == keyword and it.counts_like(label))
    else @open.find_where(it => it.keyword.is_empty())
    else @open.size
}
