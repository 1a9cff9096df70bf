// Finds references such as "Section 4.2(b)", and the clauses that they refer to.
import unicode
import ../rules/document { Citation, Clause, Document }
import ./markers { counter_of, is_quantity, part_name, part_words, path_of, section_words }
import ./words { Word, gap_at, word_at, words_of }

const paragraph_words: List<Text> = ["paragraph", "subparagraph", "subsection", "para", "item"]

// These may introduce a number such as 4.2 with no word for "section".
const pointing_words: List<Text> = ["see", "in", "under", "per", "with", "at", "to", "of", "and"]

// A number as it was written, and the bytes that it takes.
data Reference { path: List<Text>, from: Size, to: Size }

// The clauses at or under each path.
type Index { under: Map<List<Text>, List<Size>> }

// Returns the document's clauses, each with its citations.
pub fn with_citations(document: Document) -> List<Clause> {
  index = index_of(document.clauses)
  var clauses = document.clauses
  for at, edit clause in clauses {
    if clause.role == :heading or clause.is_page_furniture() { continue }
    for citation in citations_in(document.wording(at), clause.place.path, index) {
      // A clause may cite the section that it's in, but there's no need to show it itself.
      targets = citation.targets.filter(
        target => target != at and not document.clauses[target].is_page_furniture()
      )
      if citation.targets != [at] { clause.citations.push(Citation { ..citation, targets }) }
    }
  }

  clauses
}

// Item (a) may be cited as "4.2(a)" or as "4.2.a".
fn plain(path: [Text]) -> List<Text> { path.map(it => Text(it.trim_prefix("(").trim_suffix(")"))) }

fn index_of(clauses: [Clause]) -> Index {
  var under = Map<List<Text>, List<Size>>()
  for at, clause in clauses {
    if clause.role == :page_mark { continue }
    path = plain(clause.place.path)
    for size in 1..=path.size { under.get_or_insert(path[..size], []).push(at) }
  }

  Index { under }
}

// A letter, as in "paragraph (b)", is looked for near the clause that cites it. A number is looked
// for in the same attachment, and then in the document as a whole.
fn Index.targets(self, path: [Text], citing: [Text]) -> List<Size> {
  is_in_part = citing.first() is some(first) and first.has(' ')
  deepest = if path[0].starts_with("(") { citing.size } else if is_in_part { 1 } else { 0 }
  for size in reverse 0..=deepest {
    if @under.get(plain(citing[..size] + path)) is some(targets) { return targets }
  }

  []
}

fn citations_in(text: Str, citing: [Text], index: Index) -> List<Citation> {
  words = words_of(text)
  var citations = List<Citation>(), done: Size = 0
  for at, word in words {
    if word.from < done { continue }
    keyword = keyword_before(words, at)
    if keyword is none and not is_bare_number(words, at) { continue }
    references = references_at(text, word.from, keyword else "")
    done = (references.last() else continue).to
    part = part_after(text[done..])
    is_outside = part is none and names_another_document(text[done..])

    // "At 7.5" and "schedule 3 meetings" are references only if there's such a section.
    is_doubtful = keyword is none | some("schedule" | "part" | "item")
    for citation in resolve(text, references, keyword else "", part, citing, index) {
      if is_outside or (is_doubtful and citation.targets.is_empty()) { continue }
      citations.push_unique(citation)
    }
  }

  citations
}

fn keyword_before(words: [Word], at: Size) -> Text? {
  gap = gap_at(words, at).trim()
  if gap.contains("§") { return "section" }
  word = word_at(words, at - 1)
  singular = if word == "appendices" {
    "appendix"
  } else if word == "annexes" {
    "annex"
  } else {
    word.trim_suffix("s")
  }

  is_keyword =
    part_words.has(singular) or section_words.has(singular) or paragraph_words.has(singular)
  if is_keyword and gap is "" | "(" { singular } else { none }
}

fn is_bare_number(words: [Word], at: Size) -> Bool {
  words[at].text.has('.')
    and words[at].gap.is_blank()
    and pointing_words.has(word_at(words, at - 1))
    and not is_quantity(word_at(words, at + 1))
}

const range_joins: List<Text> = [" through ", " to ", "–", "-", " – "]
const joins: List<Text> = range_joins + [", and ", ", or ", ", ", " and ", " or "]

// Reads the numbers of "Sections 4.1, 4.3 and 5".
fn references_at(text: Str, from: Size, keyword: Str) -> List<Reference> {
  start = if text[..from].ends_with("(") { from - 1 } else { from }
  var references: List<Reference> = [reference_at(text, start, keyword) else return []]
  loop {
    last = references[references.size - 1]
    join = joins.first_where(it => text[last.to..].starts_with(it)) else break
    next = reference_at(text, last.to + join.size, keyword) else break
    if not is_like(next, last, text) { break }
    references.push(next)
  }

  references
}

// In "Section 4.2 and 3 copies" or "Section 4, A plan", the second isn't a section.
fn is_like(next: Reference, last: Reference, text: Str) -> Bool {
  text[next.from].is_digit() == text[last.from].is_digit()
    and (next.path.size > 1 or last.path.size == 1)
}

fn reference_at(text: Str, from: Size, keyword: Str) -> Reference? {
  (run, _) = unicode.split_prefix_where(text[from..], it => it == '.' or unicode.is_word_char(it))
  number = run.trim_suffix(".")
  var path: List<Text> = if number.is_empty() { [] } else { try path_of(number) }
  if path is [_, "0"] { path.pop() }
  if part_words.has(keyword) and not path.is_empty() { path = [part_name(keyword, number)] }
  var to = from + number.size
  while text[to..].starts_with("(") and text[to..].bytes.find(')') is some(end) {
    label = text[to..=to + end]
    if counter_of(label) is none { break }
    path.push(label)
    to += label.size
  }

  if path.is_empty() { none } else { Reference { path, from, to } }
}

// The attachment in "Section 2 of Attachment B".
fn part_after(rest: Str) -> Text? {
  (word, after) = (try rest.strip_prefix(" of ")).cut(' ')
  keyword = word.lower_ascii()
  if not part_words.has(keyword) { return none }
  (try reference_at(try after, 0, keyword)).path[0]
}

// Whether the text goes on as "Section 508 of the Rehabilitation Act" does.
fn names_another_document(rest: Str) -> Bool {
  name = rest.strip_prefix(" of the ") else return false
  words_of(name.first_chars(60))
    .first_items(5)
    .any(word => { word.text is "act" | "code" | "regulations" | "statutes" })
}

fn resolve(
  text: Str,
  references: [Reference],
  keyword: Str,
  part: Text?,
  citing: [Text],
  index: Index,
) -> List<Citation> {
  var citations = List<Citation>()
  for at, reference in references {
    number = text[reference.from..reference.to]
    path = if part is some(name) { [name] + reference.path } else { copy reference.path }
    targets = index.targets(path, citing)
    is_range = at > 0 and range_joins.has(text[references[at - 1].to..reference.from])
    if is_range
        and edit citations.last() is some(range)
        and range.targets.first() is some(first)
        and targets.last() is some(last)
        and first <= last {
      range.label.add(" to {number}")
      range.targets = List.filled_by(last + 1 - first, offset => first + offset)
    } else {
      label = part_name(if keyword.is_empty() { "section" } else { keyword }, number)
      citations.push(Citation { label, targets })
    }
  }

  citations
}
