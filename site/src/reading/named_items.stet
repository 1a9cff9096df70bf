// Under "Each proposal must include:", "Section 1 – Cover Letter" is a section of the proposal, and
// not of the request. Such lines are given a bullet, so that their names stay in their wording.
import ./blocks { Block }
import ./counting { follows, starts_series }
import ./cues { points_ahead }
import ./keywords { section_words }
import ./markers { Marker }
import ./titles { is_contents_line, is_title }

pub fn with_named_items(take blocks: List<Block>) -> List<Block> {
  // What comes before the request's first heading may well begin its sections.
  first = blocks.find_where(
    it => it.may_begin_section() and is_title(it.body()) and not is_contents_line(it.body())
  ) else return blocks
  for at in first + 1..blocks.size {
    keyword = blocks[at].keyword() else continue
    if not (blocks[at - 1].ends_in_colon() or points_ahead(blocks[at - 1].text)) { continue }
    items = list_from(blocks, at, keyword)
    if items.size < 2 { continue }
    for item in items {
      blocks[item].marker = Marker { kind: :bullet(keyword), size: 0 }
    }
  }

  blocks
}

// The "2" of "Section 2", or the whole of "Attachment B", if the block's keyword is this one.
fn label_for(block: Block, keyword: Str) -> Text? {
  if block.keyword() != keyword { return none }
  match block.marker?.kind {
    some(:section([label]) | :part(label)) => label
    else => none
  }
}

// The items stand one straight after another, or else count up from the first with text between.
fn list_from(blocks: [Block], first: Size, keyword: Str) -> List<Size> {
  own = blocks[..first].filter_map(it => label_for(it, keyword)).last()
  var items = List<Size>(), labels = List<Text>()
  for at in first..blocks.size {
    label = label_for(blocks[at], keyword) else {
      if items.is_empty() or blocks[at].may_begin_section() { break }
      continue
    }

    is_own_next = own is some(it)
      and follows(label, it)
      and not blocks[at + 1..].any(later => label_for(later, keyword) == label)
    is_next = items.is_empty()
      or items.last() == at - 1
      or (section_words.has(keyword)
        and starts_series(labels[0])
        and follows(label, labels[labels.size - 1]))
    if is_own_next or labels.has(label) or not is_next { break }
    items.push(at)
    labels.push(label)
  }

  items
}
