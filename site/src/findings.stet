// What the page works out from the open document. It's kept apart from the marks, so that it isn't
// worked out again at each verdict.
import ./desk
import ./rules/document { Document }
import ./rules/likeness { Terms }

live document: Frozen<Document>? = desk.bid?.review.document

pub live terms: List<Terms> = if @document is some(open) {
  List.filled_by(open.size(), index => Terms(open.wording(index)))
} else {
  []
}
