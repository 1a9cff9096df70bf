// The final sweep through the text that nothing flagged.
import ./review { Review }

// A long section is read in parts, so that she can stop between them.
const longest_stretch = 15

// The clauses to read under one heading, with the headings beside them. `id` is the first of them.
pub data Stretch { key id: Size, title: Text, clauses: List<Size> }

// Whether a clause is text that the queue never shows. One that she has queued from the sweep stays
// in it until it has a verdict, so that she can change her mind.
fn is_for_sweep(review: Review, index: Size) -> Bool {
  (clause, mark) = (review.document.clauses[index], review.marks[index])
  if review.is_queued(index) {
    return mark.is_raised and mark.verdict is none and mark.reopening is none
  }

  match clause.role {
    // A heading may really be an obligation, such as "4.3 No Late Bids".
    :sentence | :item | :heading | :running_line => true
    :lead_in => clause.cue is none or not has_queued_item(review, index)
    :page_mark | :applied => false
  }
}

fn has_queued_item(review: Review, lead_in: Size) -> Bool {
  next = review.document.clauses.get(lead_in + 1) else return false
  next.lead_ins.has(lead_in) and review.is_queued(lead_in + 1)
}

// Whether a clause comes before her in the queue, by itself or above an item that it leads in to.
spec fn is_shown_in_queue(review: Review, index: Size) -> Bool {
  review.is_queued(index) or any item, clause in review.document.clauses {
    clause.lead_ins.has(index) and review.is_queued(item)
  }
}

pub fn stretches(review: Review) -> List<Stretch> {
  // Apart from page numbers, the contents page and the instructions that were carried out,
  // everything is in the queue or in the sweep.
  claim every index, clause in review.document.clauses {
    clause.role is :page_mark | :applied
      or is_shown_in_queue(review, index)
      or result.any(stretch => stretch.clauses.has(index))
  }

  // No line of a notice is taken for a contents page.
  claim every index, clause in review.document.clauses {
    if clause.is_in_notice() and clause.role != :applied {
      is_shown_in_queue(review, index) or result.any(stretch => stretch.clauses.has(index))
    }
  }

  // Only a bare lead-in is left to be read above its items.
  claim every index, clause in review.document.clauses {
    if clause.role is not :lead_in | :page_mark | :applied and not review.is_queued(index) {
      result.any(stretch => stretch.clauses.has(index))
    }
  }

  claim every index in 0..review.size() {
    if is_for_sweep(review, index) { result.any(stretch => stretch.clauses.has(index)) }
  }

  // A heading needs no tick of its own. It goes with the next text, or else with the last.
  last_text = last_text_for_sweep(review)
  var found = List<Stretch>(), heading = "", notice = "", text_count = 0
  for index, clause in review.document.clauses {
    if not is_for_sweep(review, index) { continue }
    joins_last = (clause.place.heading == heading and text_count < longest_stretch)
      or (text_count == 0 and clause.role != :running_line)
      or (clause.role == :heading and index > last_text)
    if joins_last and clause.place.notice == notice and edit found.last() is some(stretch) {
      stretch.clauses.push(index)
      if text_count == 0 and clause.role != :heading { stretch.title = clause.place.title() }
    } else {
      found.push(Stretch { id: index, title: clause.place.title(), clauses: [index] })
      text_count = 0
    }

    (heading, notice) = (clause.place.heading, clause.place.notice)
    if clause.role != :heading { text_count += 1 }
  }

  found
}

fn last_text_for_sweep(review: Review) -> Int {
  for index, clause in reverse review.document.clauses {
    if clause.role is not :heading | :running_line and is_for_sweep(review, index) { return index }
  }

  -1
}

pub fn unswept_count(review: Review) -> Int {
  // The page doesn't say that all has been read while anything is unread.
  claim every index, clause in review.document.clauses {
    if result == 0 and clause.role is not :lead_in | :page_mark | :applied {
      review.is_queued(index) or review.marks[index].is_swept
    }
  }

  // That goes for a bare lead-in too, unless it's read above an item in the queue.
  claim every index, clause in review.document.clauses {
    if result == 0 and clause.role == :lead_in {
      is_shown_in_queue(review, index) or review.marks[index].is_swept
    }
  }

  // It's zero once she has ticked all that the sweep shows.
  claim result == 0
    or any index, mark in review.marks { is_for_sweep(review, index) and not mark.is_swept }

  review.unflagged()
    .count(index => is_for_sweep(review, index) and not review.marks[index].is_swept)
}

pub fn Stretch.is_swept(self, review: Review) -> Bool {
  @clauses.all(index => review.marks[index].is_swept)
}
