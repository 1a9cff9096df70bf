// Carries the coordinator's marks over to an amended document.
import ./basis { Basis, basis_of }
import ./document { Document }
import ./marks { Cause, Mark, without_orphans }
import ./remarks { is_remarked_on, remarked_on }
import ./review { Review }

// `origins` says which old clause each new one came from. The claims hold however badly it guesses.
// Those `in_doubt` may have come from another with the same words.
pub fn amend(
  before: Review,
  after: Document,
  origins: [Size?],
  in_doubt: Set<Size>,
  number: Int,
) -> Review {
  require origins.size == after.clauses.size
  claim result.document.value == after

  // No verdict outlives a change to the words that it rests on.
  claim every index, mark in result.marks {
    if mark.verdict is some(verdict) {
      origins[index] is some(origin)
        and basis_of(before.document, origin) == basis_of(after, index)
        and before.marks[origin].verdict?.kind() == verdict.kind()
    }
  }

  // Nor does one outlive the arrival of kept text that cites its clause, or what that cites.
  claim every index, mark in result.marks {
    if is_remarked_on(after, origins, index) { mark.verdict is none }
  }

  // Neither a verdict nor a tick stands on a clause that may not be the one that it was given to.
  claim every index, mark in result.marks {
    if in_doubt.has(index) {
      mark.verdict is none and not mark.is_done and not mark.is_swept
    }
  }

  // A sentence or an item is queued if it's new, is reworded, or cites something that has changed.
  claim every index, clause in after.clauses {
    if clause.role is :sentence | :item {
      match origins[index] {
        none => result.is_open(index)
        some(origin) => {
          (was, now) = (basis_of(before.document, origin), basis_of(after, index))
          result.is_open(index)
            or (was.wording == now.wording
              and was.lead_ins == now.lead_ins
              and was.cited == now.cited
              and was.cited_headings == now.cited_headings)
        }
      }
    }
  }

  // Whatever is new or reworded is unread, even a heading.
  claim every index, mark in result.marks {
    if mark.is_swept {
      origins[index] is some(origin)
        and before.marks[origin].is_swept
        and before.document.wording(origin) == after.wording(index)
    }
  }

  // No work is lost without cause, and a clause that had a verdict never drops out of the queue.
  claim every index, mark in result.marks {
    if origins[index] is some(origin) {
      earlier = before.marks[origin]
      is_untouched = basis_of(before.document, origin) == basis_of(after, index)
        and not is_remarked_on(after, origins, index)
        and not in_doubt.has(index)
      mark.owner == earlier.owner
        and mark.question == earlier.question
        and mark.location == earlier.location
        and mark.latest_kind() == earlier.latest_kind()
        and (earlier.verdict is none or result.is_queued(index))
        and (if is_untouched and earlier.verdict is not some(:repeat(_)) { mark == earlier })
    }
  }

  // A repeat still names the clause that it was a repeat of.
  claim every index, mark in result.marks {
    if mark.verdict is some(:repeat(original)) {
      origins[index] is some(origin)
        and origins[original] is some(first)
        and before.marks[origin].verdict == :repeat(first)
    }
  }

  // A clause that's reopened is no longer met.
  claim every index, mark in result.marks {
    if mark.is_done {
      origins[index] is some(origin)
        and before.marks[origin].is_done
        and (mark.verdict is none) == (before.marks[origin].verdict is none)
    }
  }

  // Nor is one that's changed or remarked on while it's already reopened.
  claim every index, mark in result.marks {
    if mark.is_done and mark.latest_kind() is not none {
      origins[index] is some(origin)
        and basis_of(before.document, origin) == basis_of(after, index)
        and not is_remarked_on(after, origins, index)
    }
  }

  is_remarked = remarked_on(after, origins)
  marks = List.filled_by(after.size(), index => {
    mark = carry(before, after, origins, index, number)
    if is_remarked[index] and mark.verdict is not none {
      mark.reopened(:remarked_on(number))
    } else if in_doubt.has(index) and mark.verdict is not none {
      mark.reopened(:in_doubt(number))
    } else if in_doubt.has(index) {
      Mark { ..mark, is_done: false, is_swept: false }
    } else if is_remarked[index] {
      // She may have given it a location since it was reopened.
      Mark { ..mark, is_done: false }
    } else {
      mark
    }
  })

  Review.with_marks(after, without_orphans(marks))
}

fn is_reworded(before: Basis, after: Basis) -> Bool {
  before.wording != after.wording or before.lead_ins != after.lead_ins or not before.cites_as(after)
}

fn carry(before: Review, after: Document, origins: [Size?], index: Size, number: Int) -> Mark {
  is_text = after.clauses[index].role is :sentence | :item
  origin = origins[index] else {
    return if is_text { Mark {}.reopened(:added(number)) } else { Mark {} }
  }

  mark = before.marks[origin]
  (was, now) = (basis_of(before.document, origin), basis_of(after, index))
  if was == now { return with_original_moved(mark, origins) }

  // A new heading alone doesn't make an obligation of text that nobody thought was one.
  if mark.verdict is none and mark.reopening is none and not (is_text and is_reworded(was, now)) {
    return Mark { ..mark, is_swept: false }
  }

  mark.reopened(cause_for(mark, was, number))
}

// If she has yet to look at an earlier amendment, she's shown all that's changed since her verdict.
fn cause_for(mark: Mark, was: Basis, number: Int) -> Cause {
  match mark.reopening?.cause {
    some(:amended(_, earliest)) => :amended(number, earliest.completed_from(was))
    else => :amended(number, was)
  }
}

fn with_original_moved(mark: Mark, origins: [Size?]) -> Mark {
  some(:repeat(original)) = mark.verdict else return mark
  moved = origins.find(original) else return mark.reopened(:original_changed)
  Mark { ..mark, verdict: :repeat(moved) }
}
