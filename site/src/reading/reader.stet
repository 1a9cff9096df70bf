// Reads a pasted request. Everything in this folder is guesswork, and rules/document.stet checks
// what it proposes.
import ../rules/document { Clause, Document, span_of }
import ./blocks { blocks_of }
import ./citations { with_citations }
import ./lists { with_hidden_lists }
import ./outline { clauses_of }
import ./page_breaks { Pages, pages_of }

// Returns none if there's no text.
pub fn read_request(source: Str) -> Document? {
  claim if result is some(read) { read.source == source }

  pages = pages_of(source)
  (text, margins) = pages.unbroken(source)
  var clauses = clauses_of(with_hidden_lists(blocks_of(text, margins: margins)))
  pages.move_to_source(edit clauses)

  // There may be nothing but page breaks.
  if clauses.is_empty() and text != source { clauses.push(Clause { start: 0, role: :page_mark }) }

  // Any blank lines at the top belong to the first clause.
  (try clauses.first()).start = 0
  document_of(source, clauses + pages.running_lines, pages)
}

fn document_of(source: Str, take clauses: List<Clause>, pages: Pages) -> Document {
  claim result.source == source

  for index in 0..clauses.size {
    span = span_of(source, clauses, index)
    breaks = pages.breaks_in(span)

    // A clause that's wholly in a page break is a line of it, and keeps its words.
    if breaks != [span] { clauses[index].page_breaks = breaks }
  }

  divided = Document.of(source, clauses) else panic("the clauses don't divide the source")
  Document.of(source, with_citations(divided)) else panic("a citation is outside the document")
}
