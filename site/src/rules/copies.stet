// Counts how often each text stands in the old request and in the new.

pub fn counts_of(texts: [Text]) -> Map<Text, Int> {
  var counts = Map<Text, Int>()
  for text in texts { counts.get_or_insert(text, 0) += 1 }
  counts
}

// The old and the new position of each text that both sides have just once.
pub fn only_copies(before: [Text], after: [Text]) -> List<(Size, Size)> {
  was = only_positions(before)
  var pairs = List<(Size, Size)>()
  for text, position in only_positions(after) {
    if position is some(to) and was.get(text) is some(some(from)) { pairs.push((from, to)) }
  }

  pairs
}

fn only_positions(texts: [Text]) -> Map<Text, Size?> {
  var positions = Map<Text, Size?>()
  for at, text in texts {
    positions[text] = if positions.has(text) { none } else { at }
  }

  positions
}

expect only_copies(["a", "b", "b", "c", "d"], ["d", "b", "c", "c", "a"]) == [(4, 0), (0, 4)]
