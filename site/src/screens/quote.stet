// The client's words, drawn with the parts that matter marked.
import ../reading/cues { signals_in }
import ../rules/basis { with_lead_ins }
import ../rules/document { Document, Span }
import ../rules/pieces { pieces_of }
import ../rules/review { Review }

// A clause just as the client wrote it, with any page break in it drawn faint. `marked` are bytes
// of the quote, and so is the marker, if that's to be muted.
pub view Quote(document: Document, index: Size, marked: [Span] = [], marker_size: Size = 0) {
  for at, piece in pieces_of(document, index, marked, marker_size) key at {
    match piece.look {
      :plain => "{piece.text}"
      :marker => <span class="muted">{piece.text}</span>
      :marked => <mark>{piece.text}</mark>
      :page_break => <span class="page-break">{piece.text}</span>
      :line_break => <span class="line-break">{piece.text}</span>
    }
  }
}

// A clause, with the words that make it a likely obligation marked.
pub view WithCues(document: Document, index: Size) {
  marker = document.clauses[index].marker
  size = if document.quote(index).starts_with(marker) { marker.size } else { 0 }
  signals = signals_in(document.unbroken_quote(index)[size..])

  <Quote
    document={document}
    index={index}
    marked={signals.map(it => Span { from: size + it.from, to: size + it.to })}
    marker_size={size}
  />
}

// Some lead-ins, or those and their item, on one line.
pub view Chain(document: Document, clauses: [Size]) {
  for at, index in clauses key at {
    if at > 0 { " … " }
    <Quote document={document} index={index}/>
  }
}

// Several clauses, laid out as they are in the document.
pub view Passage(document: Document, clauses: [Size]) {
  <div class="quote passage">
    for index in with_lead_ins(document, clauses) {
      clause = document.clauses[index]
      <p class.heading={clause.role == :heading} style.margin-left="{clause.lead_ins.size}em">
        <Quote document={document} index={index}/>
      </p>
    }
  </div>
}

// The name by which the style sheet colors a clause.
pub fn state_of(review: Review, index: Size) -> Literal {
  match review.marks[index].verdict {
    some(:mandatory) => "mandatory"
    some(:scored) => "scored"
    some(:background) => "background"
    some(:repeat(_)) => "repeat"
    none => if review.is_queued(index) { "open" } else { "unflagged" }
  }
}
