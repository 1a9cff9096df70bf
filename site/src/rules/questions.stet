// The questions for the client.
import ../reading/figures { Figure }
import ./bid { Bid }
import ./conflicts { Conflict, figure_text }
import ./document { Document, on_one_line }
import ./review { Review }

pub type Origin = conflict(id: Text) | clause(Size)

// `clauses` are the ones that it's about.
pub data Question { origin: Origin, clauses: List<Size>, text: Text }

// Those about conflicts come first, since they can sink a bid.
pub fn questions(bid: Bid, conflicts: [Conflict]) -> List<Question> {
  // Each question that she has written is asked, in her words and about its clause.
  claim every index, mark in bid.review.marks {
    if not mark.question.is_blank() {
      result.any(
        it => it.origin == :clause(index)
          and it.clauses == [index]
          and it.text == mark.question.trim()
      )
    }
  }

  // So is each pair that she chose to ask about, with both its clauses.
  claim every conflict in conflicts {
    if bid.rulings.get(conflict.id) == :ask {
      result.any(
        it => it.origin == :conflict(conflict.id)
          and it.clauses == [conflict.first.clause, conflict.second.clause]
      )
    }
  }

  // The client is asked nothing else, and nothing twice.
  claim result.size
    == conflicts.count(it => bid.rulings.get(it.id) == :ask)
      + bid.review.marks.count(it => not it.question.is_blank())

  document = bid.review.document
  var found = List<Question>()
  for conflict in conflicts {
    if bid.rulings.get(conflict.id) != :ask { continue }
    found.push(Question {
      origin: :conflict(conflict.id),
      clauses: [conflict.first.clause, conflict.second.clause],
      text: which_applies(document, conflict.first, conflict.second),
    })
  }

  for index, mark in bid.review.marks {
    if mark.question.is_blank() { continue }
    found.push(Question { origin: :clause(index), clauses: [index], text: mark.question.trim() })
  }

  found
}

fn which_applies(document: Document, first: Figure, second: Figure) -> Text {
  second_topic = if second.topic == first.topic { "" } else { for_topic(second) }
  "{gives(document, first)}{for_topic(first)}, but {gives(document, second)}{second_topic}. Please confirm which applies."
}

fn gives(document: Document, figure: Figure) -> Text {
  "{document.clauses[figure.clause].place.name()} gives “{figure_text(document, figure)}”"
}

fn for_topic(figure: Figure) -> Text {
  if figure.topic is some(topic) { " for the {topic}" } else { "" }
}

// A question to offer for a clause that cites something which isn't in the document.
pub fn missing_reference_question(document: Document, index: Size) -> Text? {
  missing = document.clauses[index].citations.filter(citation => citation.targets.is_empty())
  if missing.is_empty() { return none }
  "We can't find {missing.map(it => it.label).join(" or ")} in the request. Could you send it, or tell us where it is?"
}

// The queued clauses that have such a question on offer, and none of their own.
pub fn unasked(review: Review) -> List<Size> {
  review.queue().filter(index => {
    review.marks[index].question.is_blank()
      and review.marks[index].verdict != :background
      and missing_reference_question(review.document, index) is not none
  })
}

// A clause with its lead-ins before it, as one would quote it in a letter.
fn excerpt(document: Document, index: Size) -> Text {
  chain = document.clauses[index].lead_ins + [index]
  chain.map(it => on_one_line(document.quote(it))).join(" … ")
}

// The questions as plain text, to paste into a message or a portal.
pub fn letter(document: Document, asked: [Question]) -> Text {
  claim every question in asked { result.contains(question.text) }

  paragraphs = List.filled_by(asked.size, at => {
    quotes = asked[at].clauses.map(index => {
      "   {document.clauses[index].place.name()}: “{excerpt(document, index)}”\n"
    })

    "{at + 1}. {asked[at].text}\n{quotes.join("")}"
  })

  paragraphs.join("\n")
}
