// All that's kept about one request for proposals.
import json { Json }
import ./amendment { amend }
import ./basis { basis_of }
import ./changes { Amendment, changes_between, reports_removal }
import ./conflicts { Ruling }
import ./document { Document }
import ./earlier_bids { up_to_date }
import ./matching { Matching, matching_of }
import ./remarks { Trace, carried_traces, is_remarked_on, targets_of }
import ./review { Review }
import ./rulings { carried_rulings }

// `rulings` are kept by the id of their conflict, and `traces` by the position of their clause.
pub data Bid {
  name: Text,
  review: Review,
  rulings: Map<Text, Ruling> = Map(),
  amendments: List<Amendment> = [],
  traces: List<Trace> = [],
}

pub Bid is Json

// Whether a verdict was given to a clause that rested on the same words as this one.
spec fn was_given(before: Review, after: Review, index: Size) -> Bool {
  any from, mark in before.marks {
    mark.latest_kind() == after.marks[index].latest_kind()
      and mark.verdict is not none
      and basis_of(before.document, from) == basis_of(after.document, index)
  }
}

// Whether the old document had a clause with the same wording, lead-ins and cited text, with that
// text under the same headings.
spec fn was_there(before: Review, after: Review, index: Size) -> Bool {
  now = basis_of(after.document, index)
  any from in 0..before.size() {
    was = basis_of(before.document, from)
    was.wording == now.wording
      and was.lead_ins == now.lead_ins
      and was.cited == now.cited
      and was.cited_headings == now.cited_headings
  }
}

// The bid as it would be with the amended document in place of the current one.
pub fn Bid.amended(take self, document: Document) -> Bid {
  spec before = up_to_date(old self).review
  spec matching = matching_of(before.document, document)
  spec record = result.amendments[old @amendments.size]
  claim result.review.document.value == document and result.name == old @name
  claim result.amendments.size == old @amendments.size + 1
    and result.amendments.starts_with(old @amendments)

  // No verdict stands on words that it wasn't given for.
  claim every index, mark in result.review.marks {
    if mark.verdict is not none { was_given(before, result.review, index) }
  }

  // None stands on a clause that newly kept text cites, or that cites the same.
  claim every index, mark in result.review.marks {
    if is_remarked_on(document, matching.origins, index) { mark.verdict is none }
  }

  // No new or changed sentence or item goes unqueued.
  claim every index, clause in document.clauses {
    if clause.role is :sentence | :item {
      result.review.is_open(index) or was_there(before, result.review, index)
    }
  }

  // Each verdict, question or location is still on its own clause, or the record says that the
  // clause went.
  claim every from, mark in before.marks {
    if matching.origins.find(from) is some(index) {
      now = result.review.marks[index]
      now.latest_kind() == mark.latest_kind()
        and now.owner == mark.owner
        and now.question == mark.question
        and now.location == mark.location
    } else if mark.latest_kind() is not none
        or not mark.question.is_blank()
        or not mark.location.is_empty() {
      record.changes.any(it => reports_removal(it, before, from))
    }
  }

  // All that these functions claim is true of what the page shows and saves.
  claim result.review == amend(before, document, matching.origins, matching.in_doubt, record.number)
  claim record.changes == changes_between(before, result.review, matching.origins)
  claim result.rulings == carried_rulings(
    up_to_date(old self).rulings,
    before.document,
    document,
    matching.sure_origins(),
  )
  claim result.traces == carried_traces(old @traces, before.document, document, matching.origins)

  self = up_to_date(self)
  @carry_over(document, matching_of(@review.document, document))
  self
}

fn Bid.carry_over(edit self, document: Document, matching: Matching) {
  number = @amendments.size + 1
  review = amend(@review, document, matching.origins, matching.in_doubt, number)
  changes = changes_between(@review, review, matching.origins)
  notice = document.notices.get(@review.document.notices.size)?.name else ""
  @traces = carried_traces(@traces, @review.document, document, matching.origins)
  @rulings = carried_rulings(@rulings, @review.document, document, matching.sure_origins())
  @review = review
  @amendments.push(Amendment { number, changes, notice })
}

// The kept text that cites a clause, or that cites what the clause cites.
pub fn Bid.remarks_for(self, index: Size) -> List<Size> {
  document = @review.document
  clauses = [index] + targets_of(document, index)
  found = Set.of(clauses.flat_map(it => @traces.get(it)?.remarks else []))
  own = document.clauses[index].place.notice
  found.into_list()
    .filter(it => document.clauses.get(it) is some(kept) and kept.place.notice != own)
    .sorted()
}
