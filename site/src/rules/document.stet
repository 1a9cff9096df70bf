// A client's request, divided into clauses. A clause holds no text of its own, only where it starts
// in the source, and it runs to the start of the next. So a quote can't drift from the source, and
// a poor guess at the divisions can't lose a word. After those clauses comes one for each running
// header or footer, which may stand in the middle of a sentence, and so says where it ends. The
// source is the request as amended, and then each of the client's notices, whole.
import json { Json }
import unicode
import ../reading/boxes { tick_in }
import ../reading/line_breaks { is_in_line_break, with_line_feeds }
import ./paths { is_item, is_named }

pub type Role =
  | heading
  | sentence
  | item
  | lead_in       // A few words that do nothing but introduce a list, such as "Bids must include:".
  | page_mark     // A line from the table of contents, or a page number that's in no other clause.
  | running_line  // A header or a footer.
  | applied       // An instruction in a notice, which has been carried out.

// Bytes of a text, from `from` up to, but not including, `to`.
pub data Span { from: Size, to: Size }

// What a clause's own words suggest that it is.
pub type Cue = mandatory | scored | expected

// Where a clause stands. Item (b) of section 4.2 has the path ["4", "2", "(b)"]. `heading` is the
// nearest, and `outer_headings` has the other titles of the sections, parts and attachments around.
// `notice` is the name of the notice that it's in, or "" in the request.
pub data Place {
  path: List<Text> = [],
  heading: Text = "",
  outer_headings: List<Text> = [],
  notice: Text = "",
}

pub fn Place.headings(self) -> List<Text> { @outer_headings + [@heading] }

// A reference such as "Section 4.2". It has no targets if the document has no such section.
pub data Citation { label: Text, targets: List<Size> }

pub data Clause {
  start: Size,
  // Only a running line has one. Other files know such a line by its role.
  end: Size? = none,
  // The page breaks in it or at its ends, which are no part of its wording.
  page_breaks: List<Span> = [],
  role: Role = :sentence,
  place: Place = Place {},
  // The number, letter or bullet that it begins with, as that was written.
  marker: Text = "",
  // Whether it begins a paragraph.
  is_first: Bool = false,
  cue: Cue? = none,
  // The clauses that introduce its list and the lists around that, outermost first.
  lead_ins: List<Size> = [],
  citations: List<Citation> = [],
}

pub fn Clause.is_page_furniture(self) -> Bool { @role is :page_mark | :running_line }

// Whether it's text that's kept from a notice, or an instruction there.
pub fn Clause.is_in_notice(self) -> Bool { not @place.notice.is_empty() }

// It begins at byte `from` of the source. `applied` has the bytes of its own text that are
// instructions which were carried out.
pub data Notice { name: Text, text: Text, from: Size = 0, applied: List<Span> = [] }

pub type Document {
  pub readonly source: Text,
  pub readonly clauses: List<Clause>,
  pub readonly notices: List<Notice> = [],
}
  claim is_division(@source, @clauses)
  claim keeps_notices_apart(@source, @clauses, @notices)

pub Document is Json

fn is_division(source: Str, clauses: [Clause]) -> Bool {
  if clauses.is_empty() or clauses[0].start != 0 or clauses[0].end is not none { return false }
  for index, clause in clauses {
    if clause.start >= source.size or not source.is_boundary(clause.start) { return false }
    if clause.end is some(end) {
      if end <= clause.start or end > source.size or not source.is_boundary(end) { return false }
    } else if index > 0 {
      before = clauses[index - 1]
      if before.end is not none or clause.start <= before.start { return false }
    }

    span = span_of(source, clauses, index)
    if clause.page_breaks.any(it => not lies_within(it, span, source)) { return false }
    if clause.lead_ins.any(lead_in => lead_in >= index) { return false }
    if clause.citations.any(it => it.targets.any(target => target >= clauses.size)) { return false }
  }

  true
}

// No clause runs from the request into a notice, or from one notice into the next.
fn keeps_notices_apart(source: Str, clauses: [Clause], notices: [Notice]) -> Bool {
  if not notices.all(notice => notice.stands_in(source)) { return false }
  request_size = notices.first()?.from else source.size
  for index, clause in clauses {
    span = span_of(source, clauses, index)
    if clause.is_in_notice() {
      if span.from < request_size or not notices.any(it => it.holds(clause, span)) { return false }
    } else if span.to > request_size or clause.role == :applied {
      return false
    }
  }

  true
}

fn Notice.stands_in(self, source: Str) -> Bool {
  source.slice(@from, @from + @text.size) == @text
    and @applied.all(it => lies_within(it, Span { from: 0, to: @text.size }, @text))
}

// Nothing in a notice is set aside, except for an instruction that was carried out.
fn Notice.holds(self, clause: Clause, span: Span) -> Bool {
  @name == clause.place.notice
    and @from <= span.from
    and span.to <= @from + @text.size
    and clause.role != :page_mark
    and (clause.role != :applied
      or @applied.any(it => @from + it.from == span.from and @from + it.to == span.to))
}

// Whether a span is inside another, and splits no character.
fn lies_within(part: Span, whole: Span, source: Str) -> Bool {
  whole.from <= part.from <= part.to <= whole.to
    and source.is_boundary(part.from)
    and source.is_boundary(part.to)
}

pub fn span_of(source: Str, clauses: [Clause], index: Size) -> Span {
  is_last = index + 1 == clauses.size or clauses[index + 1].end is not none
  to = clauses[index].end else if is_last { source.size } else { clauses[index + 1].start }
  Span { from: clauses[index].start, to }
}

// The running lines come last, so this is also how many other clauses there are.
pub fn first_running_line(clauses: [Clause]) -> Size {
  clauses.partition_point(it => it.end is none)
}

// Returns none unless the clauses divide the whole source, in order, and refer only to each other.
pub fn Document.of(
  take source: Text,
  take clauses: List<Clause>,
  take notices: List<Notice> = [],
) -> Document? {
  claim if result is some(made) {
    made.source == source and made.clauses == clauses and made.notices == notices
  }

  if not is_division(source, clauses) or not keeps_notices_apart(source, clauses, notices) {
    return none
  }

  Document { source, clauses, notices }
}

// The request as amended, without the notices.
pub fn Document.request(self) -> Str { @source[..@notices.first()?.from else @source.size] }

pub fn Document.size(self) -> Size { @clauses.size }

pub fn Document.running_lines(self) -> List<Size> {
  first = first_running_line(@clauses)
  List.filled_by(@size() - first, at => first + at)
}

pub fn Document.end(self, index: Size) -> Size { span_of(@source, @clauses, index).to }

spec fn is_in_any(spans: [Span], at: Int) -> Bool {
  any span in spans { span.from <= at < span.to }
}

// Whether a byte of the source is in a clause, and is neither white space nor in a page break.
spec fn Document.says(self, index: Size, at: Int) -> Bool {
  start = @clauses[index].start
  start <= at < @end(index)
    and @source[at] is not ' ' | '\t' | '\n' | '\r' | 12
    and not is_in_line_break(@source[start..@end(index)], at - start)
    and not is_in_any(@clauses[index].page_breaks, at)
}

// The whole clause, with line feeds for its line breaks, and a space for each byte of a page break.
fn Document.blanked(self, index: Size) -> Text {
  spec own = @clauses[index]
  spec lines = with_line_feeds(@source[own.start..@end(index)])
  claim result.size == @end(index) - own.start
  claim every at in 0..result.size {
    result[at] == if is_in_any(own.page_breaks, own.start + at) { ' ' } else { lines[at] }
  }

  clause = @clauses[index]
  whole = with_line_feeds(@source[clause.start..@end(index)])
  if clause.page_breaks.is_empty() { return whole }
  var bytes = (copy whole).into_bytes()
  for done, it in clause.page_breaks {
    invariant bytes.size == whole.size and every at in 0..bytes.size {
      bytes[at]
        == if is_in_any(clause.page_breaks[..done], clause.start + at) { ' ' } else { whole[at] }
    }

    bytes[it.from - clause.start..it.to - clause.start].fill(' ')
  }

  bytes.utf8() else panic("a page break splits a character")
}

// Where the clause's own words are, without the white space and the page breaks at its ends.
pub fn Document.quoted(self, index: Size) -> Span {
  claim @clauses[index].start <= result.from <= result.to <= @end(index)

  // It runs from the first thing that the clause says to the last.
  claim every at: Size {
    if @says(index, at) { result.from <= at < result.to }
  }

  claim result.from == result.to or (@says(index, result.from) and @says(index, result.to - 1))

  text = @blanked(index)
  from = @clauses[index].start + text.size - text.trim_start().size
  Span { from, to: from + text.trim().size }
}

// The clause just as the client wrote it, with any page break that interrupts it.
pub fn Document.quote(self, index: Size) -> Str {
  claim result == @source[@quoted(index).from..@quoted(index).to]
  claim @source.contains(result) and @has_written(index, result)

  span = @quoted(index)
  quote = @source[span.from..span.to]
  proof is_own_text(self, index, quote, span.from)
  quote
}

// The quote with its page breaks blanked out. What's found in it is at the same bytes of the quote.
pub fn Document.unbroken_quote(self, index: Size) -> Text { @blanked(index).trim() }

// All that the clause asks for: its body, and the tick if it has a box that's ticked.
pub fn Document.wording(self, index: Size) -> Text {
  "{tick_in(@clauses[index].marker)}{@body(index)}"
}

// The clause without its marker, its line breaks or its page breaks.
pub fn Document.body(self, index: Size) -> Text {
  on_one_line(unicode.trim(@blanked(index)).trim_prefix(@clauses[index].marker))
}

pub fn on_one_line(text: Str) -> Text { unicode.words(text).map(word => Text(word)).join(" ") }

// Every byte of the source is in a clause.
pub proof fn nothing_is_left_out(document: Document, at: Size) {
  require at < document.source.size
  claim any index in 0..document.size() {
    document.clauses[index].start <= at < document.end(index)
  }

  is_reached_from(document, 0, at)
}

// Every byte after the request is in a clause that's kept, or in an instruction that was carried
// out.
pub proof fn no_notice_is_left_out(document: Document, at: Size) {
  require document.request().size <= at < document.source.size
  claim any index, clause in document.clauses {
    clause.start <= at < document.end(index)
      and clause.is_in_notice()
      and clause.role != :page_mark
      and (clause.role != :applied or any notice in document.notices {
        any span in notice.applied { notice.from + span.from <= at < notice.from + span.to }
      })
  }

  nothing_is_left_out(document, at)
}

// Whether some text is an unbroken piece of the request, or of the notice that a clause is in.
pub spec fn Document.has_written(self, index: Size, text: Str) -> Bool {
  name = @clauses[index].place.notice
  if name.is_empty() { return @request().contains(text) }
  any notice in @notices { notice.name == name and notice.text.contains(text) }
}

// No clause runs on from one text into the next, so nor does any piece of it.
proof fn is_own_text(document: Document, index: Size, text: Str, from: Size) {
  require index < document.size() and appears_at(document.source, text, from)
  require document.clauses[index].start <= from and from + text.size <= document.end(index)
  claim document.has_written(index, text)
}

// Goes on from clause to clause, and never needs a running line.
proof fn is_reached_from(document: Document, first: Size, at: Size) {
  require first < document.size() and document.clauses[first].end is none
  require document.clauses[first].start <= at < document.source.size
  claim any index in 0..document.size() {
    document.clauses[index].start <= at < document.end(index)
  }

  if document.end(first) <= at { is_reached_from(document, first + 1, at) }
}

// Writes a path as a reader would, such as "4.2(b)" or "Attachment B, 1".
pub fn Place.number(self) -> Text {
  claim every part in @path { result.contains(part) }

  var number = ""
  for index, step in @path {
    if index > 0 and not is_item(step) {
      number.add(if is_named(@path[index - 1]) { ", " } else { "." })
    }

    number.add(step)
  }

  number
}

// The shortest name by which someone could find the place.
pub fn Place.label(self) -> Text {
  claim not result.is_empty() and result.starts_with(@notice) and result.ends_with(@number())

  number = @number()
  is_only_items = @path.first() is some(first) and is_item(first)
  if not @notice.is_empty() {
    join = if number.is_empty() { "" } else if is_only_items { " " } else { ", " }
    return "{@notice}{join}{number}"
  }

  if not number.is_empty() and not is_only_items { return number }
  heading = if @heading.is_empty() { "Opening text" } else { @heading }
  if number.is_empty() { heading } else { "{heading} {number}" }
}

// The place as a sentence would name it, such as "Section 4.2" or "Attachment B".
pub fn Place.name(self) -> Text {
  is_numbered = @path.first() is some(first) and not is_named(first) and not is_item(first)
  if is_numbered and @notice.is_empty() { "Section {@label()}" } else { @label() }
}

// The number and the heading together, such as "4.2(b) Page limits".
pub fn Place.title(self) -> Text {
  claim not result.is_empty() and result.starts_with(@notice)
  claim result.contains(@number()) and result.contains(@heading)

  label = @label()
  if label.starts_with(@heading) { label } else { "{label} {@heading}" }
}
