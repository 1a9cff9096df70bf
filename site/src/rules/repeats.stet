// Finds the obligations that a clause might be repeating.
import ./likeness { Terms }
import ./review { Review }

// At this likeness or more, the page points out the resemblance without being asked.
const striking_likeness = 65

// The other obligations, likeliest first. `terms` has the words of each clause.
pub fn possible_originals(review: Review, terms: [Terms], index: Size) -> List<Size> {
  others = review.queue().filter(other => other != index and review.marks[other].is_obligation())
  scored = others.map(other => (-terms[index].likeness(terms[other]), other))
  scored.sorted().map(it => it.1)
}

// The items of one list are often alike, but are seldom repeats of each other.
pub fn likely_original(review: Review, terms: [Terms], index: Size) -> Size? {
  lead_ins = review.document.clauses[index].lead_ins
  best = try possible_originals(review, terms, index).first_where(other => {
    lead_ins.is_empty() or review.document.clauses[other].lead_ins != lead_ins
  })

  if terms[index].likeness(terms[best]) >= striking_likeness { best } else { none }
}
