// A path says where a clause stands, a step at a time from the outside in, as
// ["Attachment B", "Part 2", "4", "2", "(b)"] does. Bids are saved with their paths, so a step is
// only text, and its kind shows in how it's written. No other file needs to know how.

pub fn item_step(label: Str) -> Text { "({label})" }

pub fn is_item(step: Str) -> Bool { step.starts_with("(") }

// The "b" of an item's "(b)". Any other step is its own label.
pub fn step_label(step: Str) -> Str { step.trim_prefix("(").trim_suffix(")") }

// Item (a) may be cited as "4.2(a)" or as "4.2.a", and both have these labels.
pub fn step_labels(path: [Text]) -> List<Text> { path.map(it => Text(step_label(it))) }

// Parts 4.2(b)(i) into 4.2 and (b)(i).
pub fn section_and_items(path: [Text]) -> ([Text], [Text]) {
  size = path.find_where(is_item) else path.size
  (path[..size], path[size..])
}

// Writes "Attachment B" for "attachment" and "B".
pub fn with_keyword(keyword: Str, label: Str) -> Text {
  "{keyword[..1].upper_ascii()}{keyword[1..]} {label}"
}

// Whether a step is a part's or an attachment's, which have a word before their labels.
pub fn is_named(step: Str) -> Bool { step.has(' ') }

pub fn is_part(step: Str) -> Bool { step.starts_with("Part ") }

pub fn is_attachment(step: Str) -> Bool { is_named(step) and not is_part(step) }

// The "2" of "Part 2". An attachment's step stays whole.
pub fn part_label(step: Str) -> Str { step.trim_prefix("Part ") }

pub fn parts_in(path: [Text]) -> List<Text> { path.filter(is_part) }

// Exhibit A-1 is a part of Exhibit A.
pub fn whole_attachment(path: [Text]) -> List<Text>? {
  (whole, number) = (try path.first()).cut('-')
  if number is none { none } else { [whole] }
}

expect is_item(item_step("b")) and step_label(item_step("b")) == "b" and not is_item("4")
expect is_part(with_keyword("part", "2")) and part_label(with_keyword("part", "2")) == "2"

expect is_attachment(with_keyword("annex", "B"))
  and not is_attachment("Part 2")
  and not is_named("4")

expect section_and_items(["4", "2", "(b)", "(i)"]) == (["4", "2"], ["(b)", "(i)"])
