// Reads a pasted request. Everything in this folder is guesswork, and rules/document.stet checks
// what it proposes.
import ../rules/document { Document }
import ./blocks { blocks_of }
import ./citations { with_citations }
import ./lists { with_hidden_lists }
import ./outline { clauses_of }

// Returns none if there's no text.
pub fn read_request(source: Str) -> Document? {
  claim if result is some(read) { read.source == source }

  var clauses = clauses_of(with_hidden_lists(blocks_of(source)))

  // Any blank lines at the top belong to the first clause.
  (try clauses.first()).start = 0
  divided = Document.of(source, clauses) else panic("the clauses don't divide the source")
  Document.of(source, with_citations(divided)) else panic("a citation is outside the document")
}
