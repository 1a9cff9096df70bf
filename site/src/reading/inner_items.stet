// In a numbered list, 1.1 under item 1 is an inner item. It looks just like a section, so where the
// request's next section could have that number, this goes by the lines that come after it.
import ./blocks { Block }
import ./counting { comes_next, follows, series_of }
import ./cues { has_pointing_words }
import ./open_lists { OpenList }
import ./sections { Sections }
import ./titles { looks_titled }

// Whether the lines after a number show that it's in a list, and doesn't begin a section.
pub fn outlasts(list: OpenList, number: [Text], later: [Block], sections: Sections) -> Bool {
  back = first_step_back(number, later, sections)

  // With no lead-in, 1., 1.1 and 2. may well be the subsections of "Section 1".
  if list.is_paragraphs { return back is some(at) and later[at].keyword() is none }
  back is not none or (list.next_item_in(later) is some(at) and is_plainly_item(later[at..]))
}

fn is_plainly_item(blocks: [Block]) -> Bool {
  counter = blocks[0].counter() else return false
  counter.form is :brackets | :bracket
    or not looks_titled(blocks[0].body())
    or (blocks.get(1)?.counter() is some(next) and follows(next.label, counter.label))
}

// Where the numbers after this one stop counting up, if they go back to the request's next section.
// A list that counts afresh under its own lead-in shows nothing, so the number after it decides.
pub fn first_step_back(number: [Text], later: [Block], sections: Sections) -> Size? {
  var highest = try values_of(number), other_lists = List<List<Text>>()
  for at, block in later {
    path: List<Text> = match block.marker?.kind {
      some(:part(_)) => return none
      some(:section(path)) => path
      some(:counter(it)) if it.form == :point and series_of(it.label) == :arabic => [it.label]
      else => continue
    }

    if block.keyword() is none {
      is_led = later.get(at - 1) is some(it) and (it.ends_in_colon() or has_pointing_words(it.text))
      depth = if path == ["1"] and is_led {
        other_lists.size
      } else {
        other_lists.find_last_where(it => comes_next(path, it))
      }

      if depth is some(it) {
        other_lists.truncate(it)
        other_lists.push(path)
        continue
      }
    }

    values = try values_of(path)
    if values <= highest or values[0] > highest[0] + 1 {
      is_next = if path is [label] { sections.expects_at_top(label) } else { sections.allows(path) }
      return if is_next { at } else { none }
    }

    if not other_lists.is_empty() { return none }
    highest = values
  }

  none
}

// The letter of "4.2.a" counts for nothing. Returns none for a number such as "IV" or "L.4".
fn values_of(path: [Text]) -> List<Int>? {
  _ = try path[0].parse_digits(10)
  path.map(label => label.parse_digits(10) else 0)
}
