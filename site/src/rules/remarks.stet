// Kept text that cites a clause is a remark on it. A remark reopens verdicts when its notice
// arrives, and stays with its clause from then on, even if that's renumbered.
import ./basis { basis_of, citations_for }
import ./document { Document }

// Whether a clause, or any of its lead-ins, cites `target`.
pub spec fn points_at(document: Document, index: Size, target: Size) -> Bool {
  any citation in citations_for(document, index) { citation.targets.has(target) }
}

pub fn targets_of(document: Document, index: Size) -> List<Size> {
  claim every target: Size { result.has(target) == points_at(document, index, target) }

  citations_for(document, index).flat_map(citation => citation.targets)
}

// Whether text that this amendment has brought in a notice cites a clause.
spec fn is_newly_cited(document: Document, origins: [Size?], target: Size) -> Bool {
  any kept, origin in origins {
    origin is none and document.clauses[kept].is_in_notice() and points_at(document, kept, target)
  }
}

// Whether such text cites a clause, or cites something that the clause cites too.
pub spec fn is_remarked_on(document: Document, origins: [Size?], index: Size) -> Bool {
  is_newly_cited(document, origins, index) or any target: Size {
    points_at(document, index, target) and is_newly_cited(document, origins, target)
  }
}

pub fn remarked_on(document: Document, origins: [Size?]) -> List<Bool> {
  require origins.size == document.size()
  claim result.size == document.size()
  claim every index, is_so in result { is_so == is_remarked_on(document, origins, index) }

  cited = Set.of(newly_cited(document, origins))
  if cited.is_empty() { return List.filled(document.size(), false) }
  List.filled_by(document.size(), index => {
    cited.has(index) or targets_of(document, index).any(target => cited.has(target))
  })
}

fn newly_cited(document: Document, origins: [Size?]) -> List<Size> {
  require origins.size == document.size()
  claim every target: Size {
    result.has(target) == is_newly_cited(document, origins, target)
  }

  var cited = List<Size>()
  for kept, origin in origins {
    if origin is none and document.clauses[kept].is_in_notice() {
      cited.append(targets_of(document, kept))
    }
  }

  cited
}

// What the notices have done to one clause. `changed_by` has the names of those that gave it its
// wording, and `remarks` has the clauses of kept text that have cited it.
pub data Trace { changed_by: List<Text> = [], remarks: List<Size> = [] }

// There's one for each clause, or none at all until the first notice.
pub fn carried_traces(
  traces: [Trace],
  before: Document,
  after: Document,
  origins: [Size?],
) -> List<Trace> {
  require origins.size == after.size()
  claim result.size == if after.notices.is_empty() { 0 } else { after.size() }

  // A clause has each remark that's newly made on it, and keeps those that it had.
  claim every index, trace in result {
    every kept, origin in origins {
      is_remark = match origin {
        none => points_at(after, kept, index)
        some(from) =>
          origins[index] is some(was) and traces.get(was) is some(it) and it.remarks.has(from)
      }

      if is_remark and after.clauses[kept].is_in_notice() { trace.remarks.has(kept) }
    }
  }

  // A clause of the request that a notice has added or reworded has the notice's name.
  claim every index, trace in result {
    if after.notices.get(before.notices.size) is some(notice)
        and not after.clauses[index].is_in_notice() {
      trace.changed_by.has(notice.name)
        or (origins[index] is some(from) and before.wording(from) == after.wording(index))
    }
  }

  if after.notices.is_empty() { return [] }
  kept_text = kept_text_of(after)
  List.filled_by(after.size(), index => {
    earlier = trace_of(traces, origins[index])
    remarks = kept_text.filter(kept => {
      is_cited = kept.targets.has(index)
      from = origins[kept.clause] else return is_cited

      // A clause that has only come by a cited number isn't the one that the notice meant.
      earlier.remarks.has(from)
        or (is_cited
          and not (origins[index] is some(was) and basis_of(before, was) == basis_of(after, index)))
    })

    Trace {
      changed_by: changed_by(earlier.changed_by, before, after, origins[index], index),
      remarks: remarks.map(kept => kept.clause),
    }
  })
}

fn trace_of(traces: [Trace], origin: Size?) -> Trace {
  traces.get(origin else return Trace {}) else Trace {}
}

data Kept { clause: Size, targets: Set<Size> }

fn kept_text_of(document: Document) -> List<Kept> {
  claim every index, clause in document.clauses {
    if clause.is_in_notice() { result.any(it => it.clause == index) }
  }

  claim every it in result {
    every target: Size {
      it.targets.has(target) == points_at(document, it.clause, target)
    }
  }

  var found = List<Kept>()
  for index, clause in document.clauses {
    if clause.is_in_notice() {
      found.push(Kept { clause: index, targets: Set.of(targets_of(document, index)) })
    }
  }

  found
}

fn changed_by(
  names: [Text],
  before: Document,
  after: Document,
  origin: Size?,
  index: Size,
) -> List<Text> {
  place = after.clauses[index].place
  is_reworded = not (origin is some(from) and before.wording(from) == after.wording(index))

  // Once a reissue or an edit has reworded it, the words are no longer a notice's.
  notice = after.notices.get(before.notices.size) else return if is_reworded { [] } else { names }
  is_moved = origin is some(from)
    and before.clauses[from].place.path != place.path
    and before.clauses[from].place.headings() != place.headings()
  if place.notice == "" and (is_reworded or is_moved) { names + [notice.name] } else { names }
}
