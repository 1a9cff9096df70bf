// A client's request, divided into clauses. A clause holds no text of its own, only where it starts
// in the source, and it runs to the start of the next. So a quote can't drift from the source, and
// a poor guess at the divisions can't lose a word.
import json { Json }
import unicode

pub type Role =
  | heading
  | sentence
  | item
  | lead_in    // A few words that do nothing but introduce a list, such as "Bids must include:".
  | page_mark  // A line such as "Page 3 of 40", or one from the table of contents.

// What a clause's own words suggest that it is.
pub type Cue = mandatory | scored | expected

// Where a clause stands. Item (b) of section 4.2 has the path ["4", "2", "(b)"].
pub data Place { path: List<Text> = [], heading: Text = "" }

// A reference such as "Section 4.2". It has no targets if the document has no such section.
pub data Citation { label: Text, targets: List<Size> }

pub data Clause {
  start: Size,
  role: Role = :sentence,
  place: Place = Place {},
  // The number, letter or bullet that it begins with, as that was written.
  marker: Text = "",
  // Whether it begins a paragraph.
  is_first: Bool = false,
  cue: Cue? = none,
  // The clauses that introduce its list and the lists around that, outermost first.
  lead_ins: List<Size> = [],
  citations: List<Citation> = [],
}

pub type Document { pub readonly source: Text, pub readonly clauses: List<Clause> }
  claim is_division(@source, @clauses)

pub Document is Json

fn is_division(source: Str, clauses: [Clause]) -> Bool {
  if clauses.is_empty() or clauses[0].start != 0 { return false }
  for index, clause in clauses {
    if clause.start >= source.size or not source.is_boundary(clause.start) { return false }
    if index > 0 and clause.start <= clauses[index - 1].start { return false }
    if clause.lead_ins.any(lead_in => lead_in >= index) { return false }
    if clause.citations.any(it => it.targets.any(target => target >= clauses.size)) { return false }
  }

  true
}

// Returns none unless the clauses divide the whole source, in order, and refer only to each other.
pub fn Document.of(take source: Text, take clauses: List<Clause>) -> Document? {
  claim if result is some(made) { made.source == source and made.clauses == clauses }

  if not is_division(source, clauses) { return none }
  Document { source, clauses }
}

pub fn Document.size(self) -> Size { @clauses.size }

pub fn Document.end(self, index: Size) -> Size {
  if index + 1 < @clauses.size { @clauses[index + 1].start } else { @source.size }
}

// The clause just as the client wrote it, without the white space at its ends.
pub fn Document.quote(self, index: Size) -> Str {
  claim @source.contains(result)

  start = @clauses[index].start
  whole = @source[start..@end(index)]
  quote = whole.trim()
  prove appears_at(@source, quote, start + spaces_from(whole, 0))
  quote
}

// The clause without its marker or its line breaks, neither of which changes what it asks for.
pub fn Document.wording(self, index: Size) -> Text {
  on_one_line(unicode.trim(@quote(index)).trim_prefix(@clauses[index].marker))
}

pub fn on_one_line(text: Str) -> Text { unicode.words(text).map(word => Text(word)).join(" ") }

// Every byte of the source is in a clause.
pub proof fn nothing_is_left_out(document: Document, at: Size) {
  require at < document.source.size
  claim any index in 0..document.size() {
    document.clauses[index].start <= at < document.end(index)
  }
}

// Writes a path as a reader would, such as "4.2(b)" or "Attachment B, 1".
pub fn Place.number(self) -> Text {
  var number = ""
  for index, part in @path {
    if index > 0 and not part.starts_with("(") {
      number.add(if @path[index - 1].has(' ') { ", " } else { "." })
    }

    number.add(part)
  }

  number
}

// The shortest name by which someone could find the place.
pub fn Place.label(self) -> Text {
  claim not result.is_empty()

  number = @number()
  if not number.is_empty() and not number.starts_with("(") { return number }
  heading = if @heading.is_empty() { "Opening text" } else { @heading }
  if number.is_empty() { heading } else { "{heading} {number}" }
}

// The place as a sentence would name it, such as "Section 4.2" or "Attachment B".
pub fn Place.name(self) -> Text {
  is_numbered = @path.first() is some(first) and not first.has(' ') and not first.starts_with("(")
  if is_numbered { "Section {@label()}" } else { @label() }
}

// The number and the heading together, such as "4.2(b) Page limits".
pub fn Place.title(self) -> Text {
  claim not result.is_empty()

  label = @label()
  if label.starts_with(@heading) { label } else { "{label} {@heading}" }
}
