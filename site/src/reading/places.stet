// Finds the clauses that an instruction's name covers. Where a citation would take in every place
// with that number, this tells them apart, since an instruction may change only one.
import ../rules/document { Clause, Document }
import ../rules/paths { is_item, is_part, item_step, step_label, step_labels, whole_attachment }
import ./counting { count_alike, series_of }
import ./keywords { attachment_words, section_words }
import ./names { Name }
import ./plain_text { is_in_capitals }
import ./words { word_at, words_of }

// The clauses from `first` to `last`. It `is_numbered` if the first has the place's own number.
pub data Extent { first: Size, last: Size, is_numbered: Bool }

// How closely a path has to be written, from the closest.
type Likeness = exact | without_brackets | in_any_case

// Each place that a name could mean.
pub fn extents_of(outline: Document, name: Name) -> List<Extent> {
  sections = closest(outline, name, anywhere: false)

  // "Item 3" and "(c)" may be in any list, and "Section 1.1" is an item if there's no such section.
  label = Text(step_label(name.path.join(".")))
  may_be_item = name.says_item or is_item(name.path[0])
  if not may_be_item and not (sections.is_empty() and label.has('.')) { return sections }
  items = closest(outline, Name { ..name, path: [item_step(label)] }, anywhere: true)
  if label.has('.') and not items.is_empty() { return items }
  sections + items.filter(it => not sections.has(it))
}

fn closest(outline: Document, name: Name, anywhere: Bool) -> List<Extent> {
  for likeness in Likeness.all {
    wanted = written(name.path, likeness)
    var extents = List<Extent>(), is_open = false
    for index, clause in outline.clauses {
      if clause.is_page_furniture() { continue }
      own = written(
        clause.place.path.filter(it => not is_part(it) or name.path.any(is_part)),
        likeness,
      )
      depth = depth_of(wanted, own, anywhere) else {
        is_open = false
        continue
      }

      is_numbered = depth == own.size and ends_alike(clause.marker, wanted[wanted.size - 1])
      if is_open and not is_numbered and edit extents.last() is some(extent) {
        extent.last = index
      } else {
        extents.push(Extent { first: index, last: index, is_numbered })
      }

      is_open = true
    }

    if not extents.is_empty() { return extents.map(it => with_true_end(outline, it)) }
  }

  []
}

fn written(path: [Text], likeness: Likeness) -> List<Text> {
  match likeness {
    :exact => path
    :without_brackets => step_labels(path)
    :in_any_case => step_labels(path).map(it => it.lower_ascii())
  }
}

// How much of a path it takes to reach the place, if the path is in it.
fn depth_of(wanted: [Text], own: [Text], anywhere: Bool) -> Size? {
  if anywhere { return try own.find(wanted[0]) + 1 }
  if own.starts_with(wanted) or whole_attachment(own) == wanted { wanted.size } else { none }
}

// The labels in a marker, such as ["4", "1", "a"] for "Section 4.1(a)".
pub fn labels_in(marker: Str) -> List<Text> {
  words = words_of(marker)
    .filter(it => not section_words.has(it.text) and not attachment_words.has(it.text))
  words.flat_map(it => it.text.trim_suffix(".0").split('.').list().map(label => Text(label)))
}

fn ends_alike(marker: Str, label: Str) -> Bool {
  labels_in(marker).last() is some(last) and labels_in(label).last() == last
}

fn with_true_end(outline: Document, extent: Extent) -> Extent {
  var last = extent.last
  while extent.is_numbered
      and outline.clauses.get(last + 1) is some(next)
      and is_around(outline.clauses[extent.first], next) {
    last += 1
  }

  // A heading with no number and no text, such as "PART TWO", is the next section's.
  (final, wording) = (outline.clauses[last], outline.wording(last))
  heads_next = last > extent.first + 1
    and final.role == :heading
    and final.marker.is_empty()
    and outline.clauses.get(last + 1)?.role == :heading
    and (is_in_capitals(wording) or word_at(words_of(wording), 0) is "part" | "volume")
  Extent { ..extent, last: if heads_next { last - 1 } else { last } }
}

// A section is around a clause whose number doesn't name it, as "SECTION III" is around 3.1.
fn is_around(opening: Clause, clause: Clause) -> Bool {
  ([label], [first, _, ..]) = (opening.place.path, clause.place.path) else return false
  series_of(label) == :upper_roman and series_of(first) == :arabic and count_alike(label, first)
    or (opening.role == :heading
      and not opening.place.heading.is_empty()
      and first != label
      and clause.place.outer_headings.starts_with(opening.place.headings()))
}

// Whether all that a name says besides its number is in the place's headings, or in its item.
pub fn has_title(outline: Document, extent: Extent, name: Name) -> Bool {
  opening = outline.clauses[extent.first]
  own = if opening.role == :item { outline.wording(extent.first) } else { "" }
  below = outline.clauses[min(extent.first + 1, extent.last)].place.heading
  title = words_of("{opening.place.headings().join(" ")} {below} {own}").map(it => it.text)
  name.other_words.all(word => title.has(word))
}
