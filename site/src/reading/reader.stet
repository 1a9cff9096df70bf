// Reads a pasted request. Everything in this folder is guesswork, and rules/document.stet checks
// what it proposes.
import ../rules/document { Clause, Document, Notice, Span, first_running_line, span_of }
import ./blocks { Block }
import ./cells { listed_blocks }
import ./citations { with_citations }
import ./contents { without_contents_page, without_listed_attachments }
import ./named_items { with_named_items }
import ./outline { clauses_of }
import ./page_breaks { Pages, pages_of, running_place }
import ./parts { parts_share_a_number, with_parts_apart }

// Returns none if there's no text.
pub fn read_request(source: Str) -> Document? {
  claim if result is some(read) { read.source == source and read.notices.is_empty() }

  with_citations_found(try outline_of(source))
}

// The request with no citations. If it `names_parts`, it does so whether or not they share a
// number.
pub fn outline_of(source: Str, names_parts: Bool = false) -> Document? {
  claim if result is some(read) { read.source == source and read.notices.is_empty() }

  pages = pages_of(source)
  (text, margins) = pages.unbroken()
  blocks = without_contents_page(listed_blocks(text, margins))
  var clauses = clauses_in_parts(without_listed_attachments(with_named_items(blocks)), names_parts)
  pages.move_to_source(edit clauses)

  // There may be nothing but page breaks.
  if clauses.is_empty() and not pages.is_empty() {
    clauses.push(Clause { start: 0, role: :page_mark })
  }

  // Any blank lines at the top belong to the first clause.
  (try clauses.first()).start = 0
  document_of(source, clauses + pages.running_lines, pages, [])
}

// Sections name their parts only if two parts use the same number.
fn clauses_in_parts(blocks: [Block], names_parts: Bool) -> List<Clause> {
  named = clauses_of(with_parts_apart(blocks) else return clauses_of(blocks))
  if names_parts or parts_share_a_number(named) { named } else { clauses_of(blocks) }
}

// The document with another request in place of its own. Its notices stay as they were read, and
// only their citations are followed afresh. Returns none if that leaves no text at all.
pub fn with_request(document: Document, request: Str) -> Document? {
  claim if result is some(read) {
    read.request() == request and are_same_notices(read.notices, document.notices)
  }

  if document.notices.is_empty() { return read_request(request) }

  // The notices may have deleted all but some blank lines.
  own: List<Clause> = if outline_of(request) is some(outline) {
    outline.clauses
  } else if request.is_empty() {
    []
  } else {
    [Clause { start: 0, role: :page_mark }]
  }

  was_size = document.request().size
  shift = request.size - was_size
  step = first_running_line(own) - (document.clauses.find_where(it => it.is_in_notice()) else 0)
  kept = document.clauses.filter(it => it.is_in_notice()).map(it => moved(it, shift, step))
  notices = document.notices.map(it => Notice { ..it, from: it.from + shift })
  joined("{request}{document.source[was_size..]}", own, kept, notices)
}

pub spec fn are_same_notices(a: [Notice], b: [Notice]) -> Bool {
  a.size == b.size and every at, notice in a {
    notice.name == b[at].name and notice.text == b[at].text and notice.applied == b[at].applied
  }
}

// The document with a notice after all else. `kept` are the notice's clauses, counted from its
// start.
pub fn with_kept_text(document: Document, notice: Notice, kept: [Clause]) -> Document {
  claim result.notices == document.notices + [Notice { ..notice, from: document.source.size }]

  (from, step) = (document.source.size, first_running_line(document.clauses))
  joined(
    "{document.source}{notice.text}",
    document.clauses,
    kept.map(it => moved(it, from, step)),
    document.notices + [Notice { ..notice, from }],
  )
}

fn moved(clause: Clause, bytes: Int, clauses: Int) -> Clause {
  Clause {
    ..clause,
    start: clause.start + bytes,
    end: clause.end.map(it => it + bytes),
    page_breaks: clause.page_breaks.map(it => Span { from: it.from + bytes, to: it.to + bytes }),
    lead_ins: clause.lead_ins.map(it => it + clauses),
  }
}

fn joined(source: Str, first: [Clause], second: [Clause], notices: [Notice]) -> Document {
  claim result.source == source and result.notices == notices

  (one, other) = (first_running_line(first), first_running_line(second))
  var clauses = first[..one] + second[..other] + first[one..] + second[other..]
  for edit clause in clauses { clause.citations.clear() }
  with_citations_found(
    Document.of(source, clauses, notices: notices) else panic("a notice is out of place")
  )
}

pub spec fn is_read_as_today(document: Document) -> Bool {
  with_request(document, document.request()) == document
}

// The same clauses, with the page breaks, sections, lead-ins and citations that they'd be given
// today. Returns none if that's how they were read.
pub fn read_afresh(document: Document) -> Document? {
  claim if result is some(found) {
    found.source == document.source
      and found.size() == document.size()
      and found.notices == document.notices
  }

  claim if is_read_as_today(document) { result is none }

  // No clause gains or loses any text.
  claim if result is some(found) {
    every index, clause in document.clauses { has_same_text(clause, found.clauses[index]) }
  }

  source = document.source
  fresh = (try with_request(document, document.request())).clauses
  if fresh == document.clauses { return none }
  pages = pages_of(document.request())
  var clauses = copy document.clauses
  for index, edit clause in clauses {
    clause.citations.clear()
    if clause.role == :running_line or clause.is_in_notice() { continue }
    if pages.covers(span_of(source, document.clauses, index)) {
      (clause.role, clause.place) = (:page_mark, running_place)
      continue
    }

    today = fresh[clause_at(fresh, clause.start)]
    if today.start == clause.start { clause.role = today.role }
    clause.place = today.place
    clause.lead_ins = []
    for it in today.lead_ins {
      lead_in = clause_at(document.clauses, fresh[it].start)
      if lead_in < index { clause.lead_ins.push_unique(lead_in) }
    }
  }

  with_citations_found(document_of(source, clauses, pages, document.notices))
}

pub spec fn has_same_text(a: Clause, b: Clause) -> Bool {
  a.start == b.start and a.end == b.end and a.marker == b.marker
}

// The clause that a byte of the source is in.
fn clause_at(clauses: [Clause], at: Size) -> Size {
  clauses.partition_point(it => it.role != :running_line and it.start <= at) - 1
}

fn document_of(
  source: Str,
  take clauses: List<Clause>,
  pages: Pages,
  notices: [Notice],
) -> Document {
  claim result.source == source and result.size() == old clauses.size and result.notices == notices
  claim every index, clause in old clauses { has_same_text(clause, result.clauses[index]) }

  for index in 0..clauses.size {
    span = span_of(source, clauses, index)

    // A clause that's wholly in a page break is a line of it, and keeps its words.
    if clauses[index].is_in_notice() or pages.covers(span) { continue }
    clauses[index].page_breaks = pages.breaks_in(span)
  }

  Document.of(source, clauses, notices: notices) else panic("the clauses don't divide the source")
}

fn with_citations_found(divided: Document) -> Document {
  claim result.source == divided.source
    and result.size() == divided.size()
    and result.notices == divided.notices
  claim every index, clause in divided.clauses { has_same_text(clause, result.clauses[index]) }

  Document.of(divided.source, with_citations(divided), notices: divided.notices)
    else panic("a citation is outside the document")
}
