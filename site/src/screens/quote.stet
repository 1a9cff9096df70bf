// The client's words, drawn with the parts that matter marked.
import ../reading/cues { signals_in }
import ../rules/basis { with_lead_ins }
import ../rules/document { Document, Span }
import ../rules/review { Review }

// The spans have to be in order, and not overlap.
pub view Marked(text: Str, spans: [Span]) {
  for index, span in spans key index {
    {text[(spans.get(index - 1)?.to else 0)..span.from]}
    <mark>{text[span.from..span.to]}</mark>
  }
  {text[(spans.last()?.to else 0)..]}
}

// A clause, with the words that make it a likely obligation marked.
pub view WithCues(document: Document, index: Size) {
  quote = document.quote(index)
  marker = if quote.starts_with(document.clauses[index].marker) {
    document.clauses[index].marker
  } else {
    ""
  }

  signals = signals_in(document.unbroken_quote(index)[marker.size..])

  <span class="muted">{marker}</span>
  <Marked text={quote[marker.size..]} spans={signals.map(it => Span { from: it.from, to: it.to })}/>
}

// Several clauses, laid out as they are in the document.
pub view Passage(document: Document, clauses: [Size]) {
  <div class="quote passage">
    for index in with_lead_ins(document, clauses) {
      clause = document.clauses[index]
      <p class.heading={clause.role == :heading} style.margin-left="{clause.lead_ins.size}em">
        {document.quote(index)}
      </p>
    }
  </div>
}

// The name by which the style sheet colors a clause.
pub fn state_of(review: Review, index: Size) -> Literal {
  match review.marks[index].verdict {
    some(:mandatory) => "mandatory"
    some(:scored) => "scored"
    some(:background) => "background"
    some(:repeat(_)) => "repeat"
    none => if review.is_queued(index) { "open" } else { "unflagged" }
  }
}
