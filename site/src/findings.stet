// What the page works out from the open document. It's kept apart from the marks, so that it isn't
// worked out again at each verdict.
import ./desk
import ./reading/figures { Figure, figures_in }
import ./rules/conflicts { Conflict, conflicts_among }
import ./rules/document { Document }
import ./rules/likeness { Terms }

live document: Frozen<Document>? = desk.bid?.review.document

pub live terms: List<Terms> = if @document is some(open) {
  List.filled_by(open.size(), index => Terms(open.wording(index)))
} else {
  []
}

pub live figures: List<Figure> = if @document is some(open) { figures_in(open) } else { [] }

pub live conflicts: List<Conflict> = if @document is some(open) {
  conflicts_among(open, @figures)
} else {
  []
}

pub live unsettled = @conflicts.count(it => desk.bid is some(bid) and not bid.rulings.has(it.id))
