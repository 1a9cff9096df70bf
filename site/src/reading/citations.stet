// Finds references such as "Section 4.2(b)", and the clauses that they refer to.
import unicode
import ../rules/document { Citation, Clause, Document, Place }
import ../rules/paths {
  is_attachment, is_item, is_named, is_part, parts_in, step_label, step_labels, whole_attachment,
  with_keyword,
}
import ./counting { series_of, steps_between }
import ./keywords { attachment_words, paragraph_words, section_words }
import ./markers { counter_of, is_quantity, label_of, marker_of, path_of }
import ./plain_text { is_in_capitals }
import ./words { Word, gap_at, word_at, words_of }

// These may introduce a number such as 4.2 with no word for "section".
const pointing_words: List<Text> = [
  "see", "in", "under", "per", "with", "at", "to", "of", "and", "or", "by", "from", "within",
]

// A number as it was written, and the bytes that it takes.
pub data Reference { path: List<Text>, from: Size, to: Size }

// Some references, and the attachment or the parts that they're said to be in. `end` is the byte
// after them and those parts.
data Mention { keyword: Text, references: List<Reference>, within: List<Text>, end: Size }

// The clauses at or under each path, with or without its parts, and the parts that each is in.
// `inner` has those at or under each inner item, such as 1.1, in whatever list.
type Index {
  under: Map<List<Text>, List<Size>>,
  inner: Map<Text, List<Size>>,
  parts: List<List<Text>>,
  names_parts: Bool,
}

// Returns the document's clauses, each with its citations.
pub fn with_citations(document: Document) -> List<Clause> {
  index = index_of(document.clauses)
  var clauses = document.clauses
  for at, edit clause in clauses {
    if clause.is_page_furniture() or clause.role == :applied { continue }
    found = if clause.is_in_notice() {
      kept_citations(document, at, index)
    } else {
      citations_in(document.wording(at), clause.place.path, index)
    }

    for citation in found {
      // A clause may cite the section that it's in, but there's no need to show it itself.
      targets = citation.targets.filter(
        target => target != at and not document.clauses[target].is_page_furniture()
      )
      if citation.targets != [at] { clause.citations.push(Citation { ..citation, targets }) }
    }
  }

  clauses
}

// A notice's citations mean the request's clauses, and so may a "Section 2.3" that begins its line.
fn kept_citations(document: Document, at: Size, index: Index) -> List<Citation> {
  (clause, wording) = (document.clauses[at], document.wording(at))
  var found = citations_in(wording, [], index)

  // In capitals, "2.2(A)" may be 2.2(a).
  if is_in_capitals(wording) {
    lowered = citations_in(wording.lower_ascii(), [], index)
    if count_found(lowered) > count_found(found) { found = lowered }
  }

  if marker_of(clause.marker)?.kind is not some(:section(_) | :part(_)) { return found }
  opening = citations_in(clause.marker, [], index)
  if clause.role != :heading or clause.marker.trim_suffix(".").has('.') { return opening + found }

  // A heading such as "Section 1 – Changes" is the notice's own, unless the request's is like it.
  title = words_of(wording).map(it => it.text).filter(it => it.size > 3)
  found + opening.filter(citation => {
    citation.targets.first() is some(first)
      and words_of(document.clauses[first].place.heading).any(it => title.has(it.text))
  })
}

fn count_found(citations: [Citation]) -> Int { citations.count(it => not it.targets.is_empty()) }

fn index_of(clauses: [Clause]) -> Index {
  var under = Map<List<Text>, List<Size>>(), inner = Map<Text, List<Size>>()
  for at, clause in clauses {
    if clause.role == :page_mark or clause.is_in_notice() { continue }
    var path = step_labels(clause.place.path), shared = 0
    for label in path.filter(it => it.has('.')) { inner.get_or_insert(label, []).push(at) }
    if whole_attachment(path) is some(whole) { under.get_or_insert(whole, []).push(at) }
    loop {
      for size in shared + 1..=path.size { under.get_or_insert(path[..size], []).push(at) }
      shared = path.find_where(is_part) else break
      path.remove(shared)
    }
  }

  parts = clauses.map(clause => parts_in(clause.place.path))
  Index { under, inner, parts, names_parts: parts.any(it => not it.is_empty()) }
}

// A letter, as in "paragraph (b)", is looked for near the clause that cites it. A number is looked
// for in the same part, then in the same attachment, and then in the document as a whole.
fn Index.targets(self, path: [Text], citing: [Text]) -> List<Size> {
  deepest = if is_item(path[0]) { citing.size } else { citing.count(is_named) }
  for size in reverse 0..=deepest {
    if @under.get(step_labels(citing[..size] + path)) is some(targets) { return targets }
  }

  // The whole stands for a part that has no heading, unless other parts of it have.
  whole = whole_attachment(path) else return []
  if @under.any((other, _) => whole_attachment(other) == whole) {
    []
  } else {
    @under.get(whole) else []
  }
}

// The targets in each part that has any. A whole part or attachment stays in one piece.
fn Index.targets_by_part(self, path: [Text], citing: [Text], keyword: Str) -> List<List<Size>> {
  var targets = @targets(path, citing)

  // An inner item may have the number of a section, and then only "item 1.1" means it.
  if (targets.is_empty() or keyword == "item") and @inner.get(path.join(".")) is some(items) {
    targets = items
  }

  if targets.is_empty() or is_named(path[path.size - 1]) { return [targets] }
  var by_part = Map<List<Text>, List<Size>>()
  for target in targets { by_part.get_or_insert(@parts[target], []).push(target) }
  by_part.values()
}

fn citations_in(text: Str, citing: [Text], index: Index) -> List<Citation> {
  words = words_of(text)
  var citations = List<Citation>(), done: Size = 0
  for at, word in words {
    if word.from < done { continue }
    keyword = keyword_before(words, at)
    if keyword is none and not is_bare_number(text, words, at) { continue }
    mention = mention_after_part(text, words, at, index)
      else mention_at(text, word.from, keyword else "", index)
      else continue
    done = mention.end
    is_own = names_the_request(text[done..])
    is_outside = not is_own and names_another_document(text[done..])

    // From an attachment, "Section 1 of the RFP" isn't the attachment's own section 1.
    leaves_attachment = is_own and citing.first() is some(first) and is_attachment(first)
    near = if leaves_attachment { citing[..0] } else { citing }

    // "At 7.5" and "schedule 3 meetings" are references only if there's such a section.
    is_doubtful = mention.keyword is "" | "schedule" | "part" | "item"
    for citation in resolve(text, mention, near, index) {
      if is_outside or (is_doubtful and citation.targets.is_empty()) { continue }
      citations.push_unique(citation)
    }
  }

  citations
}

// The attachments that a text names, whether or not there are any such.
pub fn attachments_in(text: Str) -> List<Text> {
  words = words_of(text)
  var names = List<Text>()
  for at, word in words {
    if keyword_before(words, at) is some(keyword) and attachment_words.has(keyword) {
      names.append(references_at(text, word.from, keyword).map(it => it.path[0]))
    }
  }

  names
}

// Reads from the number of "Section 2", "Section 2 of Attachment B" or "Section 2 of Part 1".
fn mention_at(text: Str, from: Size, keyword: Str, index: Index) -> Mention? {
  var references = references_at(text, from, keyword)
  var end = (try references.last()).to, within = List<Text>()
  if keyword == "part" and index.names_parts {
    for edit it in references {
      if not is_dotted(it) { it.path[0] = with_keyword(keyword, it.path[0]) }
    }
  } else if not attachment_words.has(keyword) and part_after(text, end) is some(part) {
    if index.names_parts { within = part.path }
    if index.names_parts or is_dotted(references[0]) { end = part.to }
  }

  if name_at(text, end, " of ", attachment_words) is some(attachment) {
    if within.any(is_part) or is_part(references[0].path[0]) { end = attachment.to }
    within = attachment.path + within
  }

  Mention { keyword, references, within, end }
}

// Reads from the first number of "Part 1, paragraph 2.1" or "Part 1, 2.1".
fn mention_after_part(text: Str, words: [Word], at: Size, index: Index) -> Mention? {
  gap = gap_at(words, at + 1).replace("§", "").trim()
  if word_at(words, at - 1) != "part" or gap is not "" | "," { return none }
  part = try name_at(text, words[at - 1].from, "", ["part"])
  is_next = word_at(words, at + 1).has('.') or gap_at(words, at + 1).contains("§")
  number = if is_next { at + 1 } else { at + 2 }
  is_bare = is_next and not is_quantity(word_at(words, number + 1))
  keyword = keyword_before(words, number) else if is_bare { "" } else { return none }
  if keyword == "part" or attachment_words.has(keyword) { return none }
  references = references_at(text, (try words.get(number)).from, keyword)
  end = (try references.last()).to
  if name_at(text, end, " of ", attachment_words + ["part"]) is not none { return none }
  if not index.names_parts and not is_dotted(references[0]) { return none }
  Mention { keyword, references, within: if index.names_parts { part.path } else { [] }, end }
}

// Where sections don't name their parts, a number such as 2.1 says enough by itself.
fn is_dotted(reference: Reference) -> Bool {
  reference.path.get(1) is some(step) and not is_item(step)
}

pub fn keyword_before(words: [Word], at: Size) -> Text? {
  gap = gap_at(words, at).trim()
  if gap.contains("§") { return "section" }
  word = word_at(words, at - 1)
  singular = if word == "appendices" {
    "appendix"
  } else if word == "annexes" {
    "annex"
  } else {
    word.trim_suffix("s")
  }

  if gap == "." and abbreviated(singular) is some(keyword) { return keyword }
  is_keyword =
    attachment_words.has(singular) or section_words.has(singular) or paragraph_words.has(singular)
  is_quoted = attachment_words.has(singular) and gap is "\"" | "“" | "#"
  if is_keyword and (is_quoted or gap is "" | "(") { singular } else { none }
}

table abbreviated(word: Str) -> Str? {
  "sec"  => "section"
  "art"  => "article"
  "para" => "paragraph"
  else   => none
}

fn is_bare_number(text: Str, words: [Word], at: Size) -> Bool {
  word = words[at]
  is_in_brackets = word.gap.ends_with(" (") and text[word.to..].starts_with(")")
  word.text.has('.')
    and (is_in_brackets or (word.gap.is_blank() and pointing_words.has(word_at(words, at - 1))))
    and not is_quantity(word_at(words, at + 1))
}

const range_joins: List<Text> = [" through ", " to ", "–", "—", "-", " – ", " - "]

const joins: List<Text> =
  range_joins + [", and ", ", or ", ", ", " and ", " or ", " & ", " and/or "]

// Reads the numbers of "Sections 4.1 (Fees), 4.3(a) and (b), and 5".
fn references_at(text: Str, from: Size, keyword: Str) -> List<Reference> {
  in_brackets = if text[..from].ends_with("(") {
    reference_at(text, from - 1, keyword)
  } else {
    none
  }

  var references: List<Reference> = [
    in_brackets else (reference_at(text, from, keyword) else return []),
  ]
  is_plural = ["s", "S", "§§"].any(it => text[..from].trim_end().ends_with(it))
  loop {
    last = references[references.size - 1]
    if name_at(text, last.to, " (", ["part"]) is not none { break }
    end = after_title(text, last.to)
    join = joins.first_where(it => text[end..].starts_with(it)) else break
    next = reference_at(text, end + join.size, keyword) else break
    is_awaited = is_plural and (references.size == 1 or text[next.to..].trim_prefix(".").is_empty())
    sibling = sibling_of(last, next)
    if sibling is none and not is_like(next, last, text, is_awaited) { break }
    references.push(sibling else next)
  }

  references
}

// Skips the " (Fees)" of "2.1 (Fees)".
fn after_title(text: Str, from: Size) -> Size {
  if text[from..].starts_with(" (") and text[from..].bytes.find(')') is some(end) {
    from + end + 1
  } else {
    from
  }
}

// After 4.3(a), "(b)" is 4.3(b).
fn sibling_of(last: Reference, next: Reference) -> Reference? {
  if not is_item(next.path[0]) { return none }
  label = step_label(next.path[0])
  depth = try last.path.find_last_where(it => {
    other = step_label(it)
    is_item(it)
      and (series_of(other) == series_of(label) or steps_between(other, label) is not none)
  })

  Reference { ..next, path: last.path[..depth] + next.path }
}

// In "Section 4.2 and 3 copies" or "Section 4, A plan", the second isn't a section. It `is_awaited`
// in "Sections 4.2 and 3".
fn is_like(next: Reference, last: Reference, text: Str, is_awaited: Bool) -> Bool {
  begins_with_digit(next, text) == begins_with_digit(last, text)
    and (next.path.size > 1 or last.path.size == 1 or is_awaited)
}

fn begins_with_digit(reference: Reference, text: Str) -> Bool {
  text[reference.from].is_digit() or reference.path[0][0].is_digit()
}

pub fn reference_at(text: Str, from: Size, keyword: Str) -> Reference? {
  var path = List<Text>(), to = from
  if attachment_words.has(keyword) and label_of(text[from..]) is some((label, rest)) {
    (path, to) = ([with_keyword(keyword, label)], text.size - rest.size)
  } else {
    (run, _) = unicode.split_prefix_where(text[from..], it => it == '.' or unicode.is_word_char(it))
    number = run.trim_suffix(".")
    if not number.is_empty() { (path, to) = (try path_of(number), from + number.size) }
    if path is [_, "0"] { path.pop() }
  }

  while text[to..].starts_with("(") and text[to..].bytes.find(')') is some(end) {
    label = text[to..=to + end]
    if counter_of(label) is none { break }
    path.push(label)
    to += label.size
  }

  if path.is_empty() { none } else { Reference { path, from, to } }
}

// The part in "2.1 of Part 1", "2.1 (Fees) in Part 1", "2.1, Part 1" or "2.1 (Part 1)".
fn part_after(text: Str, from: Size) -> Reference? {
  if name_at(text, from, " (", ["part"]) is some(part) { return part }
  try [" of ", " in ", ", "]
    .filter_map(it => name_at(text, after_title(text, from), it, ["part"]))
    .first()
}

// Reads a name such as "Attachment B" or "Part 1", if the text goes on with `join` and a keyword.
fn name_at(text: Str, from: Size, join: Str, keywords: [Text]) -> Reference? {
  (word, rest) = (try text[from..].strip_prefix(join)).cut(' ')
  keyword = word.lower_ascii()
  if not keywords.has(keyword) { return none }
  number = try reference_at(text, text.size - (try rest).size, keyword)
  [label] = number.path else return none
  if keyword == "part" {
    Reference { ..number, path: [with_keyword(keyword, label)] }
  } else {
    number
  }
}

pub const request_names: List<Text> = ["rfp", "rfq", "itt", "request", "solicitation", "invitation"]

// Whether the text goes on as "Section 1 of the RFP" does.
fn names_the_request(rest: Str) -> Bool {
  name = rest.strip_prefix(" of the ") else (rest.strip_prefix(" of this ") else return false)
  request_names.has(word_at(words_of(name.first_chars(20)), 0))
}

// Whether the text goes on as "Section 508 of the Rehabilitation Act" does.
fn names_another_document(rest: Str) -> Bool {
  name = rest.strip_prefix(" of the ") else return false
  words_of(name.first_chars(60))
    .first_items(5)
    .any(word => { word.text is "act" | "code" | "regulations" | "statutes" })
}

fn resolve(text: Str, mention: Mention, citing: [Text], index: Index) -> List<Citation> {
  (references, keyword) = (mention.references, mention.keyword)
  var citations = List<Citation>(), latest: Size = 0
  for at, reference in references {
    written = text[reference.from..reference.to]
    number = if written.starts_with("(") {
      Place { path: reference.path }.number()
    } else {
      Text(written)
    }

    found = index.targets_by_part(copy mention.within + reference.path, citing, keyword)
    is_range = at > 0 and range_joins.has(text[references[at - 1].to..reference.from])
    if is_range and extend_ranges(edit citations[latest..], number, found) { continue }
    latest = citations.size
    for targets in found {
      parts = if targets.first() is some(first) {
        index.parts[first]
      } else {
        parts_in(mention.within)
      }

      is_plain =
        is_named(reference.path[0]) or (parts == parts_in(citing) and mention.within.is_empty())
      name = if attachment_words.has(keyword) {
        reference.path.join("")
      } else {
        with_keyword(if keyword.is_empty() { "section" } else { keyword }, number)
      }

      citations.push(Citation {
        label: if is_plain { name } else { (parts + [name]).join(", ") },
        targets,
      })
    }
  }

  citations
}

// Takes each citation on to the nearest of these ends. Returns false if an end is left unreached.
fn extend_ranges(edit ranges: [Citation], number: Str, ends: [List<Size>]) -> Bool {
  var reached = Set<Size>()
  for edit range in ranges {
    first = range.targets.first() else continue
    last = ends.filter_map(it => it.last()).first_where(it => first <= it) else continue
    range.label.add(" to {number}")
    range.targets = List.filled_by(last + 1 - first, offset => first + offset)
    reached.add(last)
  }

  reached.size == ends.size
}
