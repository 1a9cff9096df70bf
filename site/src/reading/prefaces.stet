// A heading, a lead-in or an unfinished line of a notice may name an attachment, and then the
// instructions below it may be for that.
import ../rules/document { Document, on_one_line }
import ../rules/paths { is_attachment, whole_attachment }
import ./blocks { Block, blocks_of }
import ./citations { attachments_in }
import ./cues { has_pointing_words }
import ./names { Name }
import ./passages { Kind }
import ./places { extents_of, has_title }
import ./plain_text { ends_in_stop, is_in_capitals }
import ./sentences { later_sentences }
import ./titles { bare_title, is_capitalized, is_title }
import ./words { has_phrase, word_at, words_of }

// The headings, lead-ins and unfinished lines in one passage of a notice.
pub fn prefaces_in(passage: Str, kind: Kind) -> List<Text> {
  :instruction(instruction) = kind else return blocks_of(passage).filter_map(preface_of)
  if instruction.head.action is :delete | :swap or instruction.setting == :quoted { return [] }

  // With no new text, "Attachment B is amended to read:" leads in to what comes next.
  if instruction.text.is_empty() { return [on_one_line(passage)] }

  // New text is the request's, but the notice's next heading may have run into it.
  [_, .., last] = blocks_of(instruction.text) else return []
  if last.is_marked_item() and not is_in_capitals(last.text) { return [] }
  [last].filter_map(preface_of)
}

fn preface_of(block: Block) -> Text? {
  if not ends_in_stop(block.text) or has_pointing_words(block.text) {
    return on_one_line(block.text)
  }

  // A heading may have a full stop, or be long enough to have run into the text below it.
  body = block.body()
  line = body[..later_sentences(body).first() else body.size].cut('\n').0
  is_heading = is_capitalized(line)
    and (is_title(bare_title(line)) or not ends_in_stop(line.trim_end()))
    and word_at(words_of(line), 0) != "see"
  if is_heading { "{block.text[..block.marker_size()]} {line}" } else { none }
}

// An attachment that the prefaces name, and in which a name that doesn't say which could be too.
pub fn rival_attachment(outline: Document, name: Name, prefaces: [Text]) -> Text? {
  if prefaces.is_empty() or name.says_request or is_attachment(name.path[0]) { return none }
  own = extents_of(outline, name)
  named_attachments(outline, prefaces).first_where(attachment => {
    inside = Name { ..copy name, path: [attachment] + copy name.path }
    extents_of(outline, inside).any(it => not own.has(it) and has_title(outline, it, name))
  })
}

// They may be named by their labels or by their titles.
fn named_attachments(outline: Document, prefaces: [Text]) -> List<Text> {
  labels = Set.of(prefaces.flat_map(it => attachments_in(it) + attachments_in(it.upper_ascii())))
  words = prefaces.map(it => words_of(it))
  var named = List<Text>(), seen = Set<Text>()
  for clause in outline.clauses {
    label = clause.place.path.first() else continue
    if not is_attachment(label) or seen.has(label) { continue }
    if clause.place.heading != "" { seen.add(label) }
    title = words_of(clause.place.headings()[0]).map(it => it.text).join(" ")
    if labels.has(label)
        or (whole_attachment([label]) is some([whole]) and labels.has(whole))
        or (title != "" and words.any(it => has_phrase(it, [title]))) {
      named.push_unique(label)
    }
  }

  named
}
