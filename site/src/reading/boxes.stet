// A tick box is a bullet, but whether it's ticked is part of what its item says.

// The private characters are Word's, in Wingdings.
const empty_boxes: List<Text> = ["☐", "□", "◻", "❏", "❑", "\u{f06f}", "\u{f071}", "\u{f0a8}", "[ ]"]
const ticked_boxes: List<Text> = ["☒", "☑", "✅", "❎", "\u{f078}", "\u{f0fd}", "\u{f0fe}"]
const typed_ticks: List<Text> = ["[X]", "[x]"]
const boxes: List<Text> = empty_boxes + ticked_boxes + typed_ticks

pub const empty_box = "☐"
pub const ticked_box = "☒"

// The box that a text begins with.
pub fn box_at(text: Str) -> Text? { boxes.first_where(it => text.starts_with(it)) }

// What a marker adds to its item's wording. An empty box adds nothing, as any other bullet does.
pub fn tick_in(marker: Str) -> Text {
  if typed_ticks.has(marker) { return "{marker} " }
  if ticked_boxes.any(it => marker.contains(it)) { "{ticked_box} " } else { "" }
}
