// "Part 2" is usually just section 2. But if two parts use the same number, each has sections of
// its own, as an attachment does.
import ../rules/document { Clause }
import ../rules/paths { is_item, is_named, is_part, parts_in, step_labels, with_keyword }
import ./blocks { Block }
import ./counting { follows }
import ./markers { Marker }
import ./titles { is_contents_line }
import ./words { word_at, words_of }

// The "2" of a heading such as "PART 2 – SPECIFICATION".
fn part_number(block: Block) -> Text? {
  some(:section([number])) = block.marker?.kind else return none
  says_part = word_at(words_of(block.text[..block.marker_size()]), 0) == "part"
  if says_part and not is_contents_line(block.body()) { number } else { none }
}

// The blocks with each part's heading marked as an attachment's is. Returns none if there's no
// part.
pub fn with_parts_apart(blocks: [Block]) -> List<Block>? {
  numbers = blocks.map(block => part_number(block))
  if numbers.all(number => number is none) { return none }
  var standing_alone = Set<Text?>()
  for at, number in numbers {
    if not is_in_run(numbers, at) { standing_alone.add(number) }
  }

  var marked = List<Block>(), is_listed = false
  for at, block in blocks {
    marked.push(block)
    number = numbers[at] else continue

    // A list of the parts doesn't begin them, so its lines are only headings.
    is_listed = is_in_run(numbers, at)
      and (standing_alone.has(number)
        or blocks.get(at - 1)?.ends_in_colon() == true
        or (is_listed and follows_a_part(numbers, at)))
    marked[at].marker = Marker {
      kind: if is_listed { :hashes } else { :part(with_keyword("part", number)) },
      size: block.marker_size(),
    }
  }

  marked
}

fn is_in_run(numbers: [Text?], at: Size) -> Bool {
  follows_a_part(numbers, at) or follows_a_part(numbers, at + 1)
}

fn follows_a_part(numbers: [Text?], at: Size) -> Bool {
  0 < at < numbers.size
    and numbers[at - 1] is some(before)
    and numbers[at] is some(number)
    and follows(number, before)
}

// Whether two parts use the same number for a section, or for a paragraph straight under the part.
pub fn parts_share_a_number(clauses: [Clause]) -> Bool {
  var first_users = Map<List<Text>, List<Text>>()
  for clause in clauses {
    (parts, rest) = (parts_in(clause.place.path), clause.place.path.filter(it => not is_part(it)))
    number = rest.filter(it => not is_named(it))
    is_paragraph = number.size == 1 and clause.marker.ends_with(".")
    is_numbered = number.last() is some(last) and (is_paragraph or not is_item(last))
    if parts.is_empty() or not is_numbered { continue }
    if first_users.get_or_insert(step_labels(rest), parts) != parts { return true }
  }

  false
}
