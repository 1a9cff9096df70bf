// A line may begin with "1.5" or "(25)" only because a sentence wrapped there. A number that's a
// marker carries on from an earlier one, so this finds those that don't.
import ./blocks { Block }
import ./counting { comes_next, follows, series_of, starts_series, steps_between }
import ./markers { Counter, Kind }

// A request may skip a number or two, as when an amendment has deleted a section.
const longest_step = 3

// "Section 4" and "4.2" are counted apart, since a request that's numbered one way cites the other.
// So are "Part 4" and "Section 4".
type Numbering {
  counters: List<Counter> = [],
  plain: List<List<Text>> = [],
  named: Map<Text, List<List<Text>>> = Map(),
  // Whether the request, or the attachment that this has reached, has a number such as "4.2".
  has_plain: Bool = false,
  // The number of the latest item or inner item of a list, and the section that the list began in.
  item: List<Text> = [],
  around_list: List<Text> = [],
}

pub fn mark_out_of_sequence(edit lines: [Block]) {
  var numbering = Numbering {}
  for edit line in lines {
    kind = copy (line.marker?.kind else continue)
    line.is_out_of_sequence = not numbering.add(kind, line.keyword())
  }
}

// Returns whether the marker carries on from one before it.
fn Numbering.add(edit self, kind: Kind, keyword: Text?) -> Bool {
  match kind {
    :bullet(_) | :no_bullet | :hashes => true
    :part(_) => {
      @has_plain = false
      false
    }
    :counter(counter) => {
      is_expected = @expects(counter)
      @counters.push(counter)
      if counter.label == "1" { @around_list = @plain.last() else [] }
      if counter.label == "1" or (@item.first() is some(last) and follows(counter.label, last)) {
        @item = [counter.label]
      }

      is_expected
    }
    :section(path) => {
      is_named = keyword is not none

      // Among subsections that are numbered 1.1 and 1.2, "Section 1.1" is a citation.
      if is_named and path.size > 1 and @has_plain { return false }
      if not is_named { @has_plain = true }
      edit earlier = if keyword is some(word) { @named.get_or_insert(word, []) } else { @plain }

      // The latest may itself have been out of sequence.
      is_expected = earlier.last_items(2).any(it => is_next_section(path, it))
        or (not is_named and earlier.is_empty() and is_next_section(path, []))
      earlier.push(path)
      @counters.push(Counter { label: path[0], form: :point })
      if is_named { return is_expected }
      is_inner = path.size > 1 and comes_next(path, @item)
      ends_list =
        not @item.is_empty() and not @around_list.is_empty() and is_next_section(path, @around_list)
      if is_inner { @item = path } else if ends_list or is_expected { @item.clear() }
      is_expected or is_inner or ends_list
    }
  }
}

fn Numbering.expects(self, counter: Counter) -> Bool {
  starts_series(counter.label)
    or @counters.last_where(it => {
      (it.form == :brackets) == (counter.form == :brackets)
        and is_soon_after(counter.label, it.label)
    }) is not none
}

fn is_soon_after(label: Str, previous: Str) -> Bool {
  steps_between(previous, label) is some(steps) and steps <= longest_step
}

fn is_next_section(path: [Text], previous: [Text]) -> Bool {
  depth = path.common_prefix(previous).size
  label = path.get(depth) else return false
  if not path[depth + 1..].all(it => it == "0" or starts_series(it)) { return false }
  before = previous.get(depth) else return depth == 0 or starts_series(label)
  if depth > 0 { return is_soon_after(label, before) }

  // Whole sections may have had no subsections, and an attachment may count afresh.
  steps_between(before, label) is not none
    or starts_series(label)
    or series_of(label) != series_of(before)
}
