// The final sweep through the text that nothing flagged.
import ./document { Document }
import ./review { Review }

// A long section is read in parts, so that she can stop between them.
const longest_stretch = 15

// The clauses to read under one heading. `id` is the first of them.
pub data Stretch { key id: Size, title: Text, clauses: List<Size> }

// Whether a clause is text that the queue never shows. One that she has queued from the sweep stays
// in it until it has a verdict, so that she can change her mind.
fn is_for_sweep(review: Review, index: Size) -> Bool {
  (clause, mark) = (review.document.clauses[index], review.marks[index])
  if review.is_queued(index) {
    return mark.is_raised and mark.verdict is none and mark.reopening is none
  }

  match clause.role {
    :sentence | :item | :running_line => true
    :lead_in => clause.cue is none
    :heading => heads_nothing(review.document, index)
    :page_mark => false
  }
}

// A heading with nothing under it may really be an obligation, such as "4.3 No Late Bids".
fn heads_nothing(document: Document, index: Size) -> Bool {
  next = document.clauses.get(index + 1) else return true
  if next.role == :running_line { return true }
  path = document.clauses[index].place.path
  next.role == :heading
    and not (next.place.path.size > path.size and next.place.path.starts_with(path))
}

// Whether a clause comes before her in the queue, by itself or above an item that it leads in to.
spec fn is_shown_in_queue(review: Review, index: Size) -> Bool {
  review.is_queued(index) or any item, clause in review.document.clauses {
    clause.lead_ins.has(index) and review.is_queued(item)
  }
}

pub fn stretches(review: Review) -> List<Stretch> {
  // Apart from page numbers and the contents page, everything is in the queue or in the sweep.
  claim every index, clause in review.document.clauses {
    clause.role == :page_mark
      or is_shown_in_queue(review, index)
      or result.any(stretch => stretch.clauses.has(index))
  }

  // Only a bare lead-in is left to be read above its items.
  claim every index, clause in review.document.clauses {
    if clause.role is not :lead_in | :page_mark and not review.is_queued(index) {
      result.any(stretch => stretch.clauses.has(index))
    }
  }

  var found = List<Stretch>(), heading = ""
  for index, clause in review.document.clauses {
    if not is_for_sweep(review, index) { continue }
    if clause.place.heading == heading
        and edit found.last() is some(stretch)
        and stretch.clauses.size < longest_stretch {
      stretch.clauses.push(index)
    } else {
      found.push(Stretch { id: index, title: clause.place.title(), clauses: [index] })
      heading = clause.place.heading
    }
  }

  found
}

pub fn unswept_count(review: Review) -> Int {
  // The page doesn't say that all has been read while anything is unread.
  claim every index, clause in review.document.clauses {
    if result == 0 and clause.role is not :lead_in | :page_mark {
      review.is_queued(index) or review.marks[index].is_swept
    }
  }

  review.unflagged()
    .count(index => is_for_sweep(review, index) and not review.marks[index].is_swept)
}

pub fn Stretch.is_swept(self, review: Review) -> Bool {
  @clauses.all(index => review.marks[index].is_swept)
}
