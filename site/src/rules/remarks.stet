// Kept text that cites a clause is a remark on it. A remark reopens verdicts when its notice
// arrives, and stays with its clause from then on, even if that's renumbered.
import ./basis { basis_of, citations_for }
import ./document { Document }

// Whether a clause, or any of its lead-ins, cites `target`.
pub spec fn points_at(document: Document, index: Size, target: Size) -> Bool {
  any citation in citations_for(document, index) { citation.targets.has(target) }
}

pub fn targets_of(document: Document, index: Size) -> List<Size> {
  claim every target: Size { result.has(target) == points_at(document, index, target) }

  citations_for(document, index).flat_map(citation => citation.targets)
}

// Whether text that this amendment has brought in a notice cites a clause.
spec fn is_newly_cited(document: Document, origins: [Size?], target: Size) -> Bool {
  any kept, origin in origins {
    origin is none and document.clauses[kept].is_in_notice() and points_at(document, kept, target)
  }
}

// Whether such text cites a clause, or cites something that the clause cites too.
pub spec fn is_remarked_on(document: Document, origins: [Size?], index: Size) -> Bool {
  is_newly_cited(document, origins, index) or any target: Size {
    points_at(document, index, target) and is_newly_cited(document, origins, target)
  }
}

pub fn remarked_on(document: Document, origins: [Size?]) -> List<Bool> {
  require origins.size == document.size()
  claim result.size == document.size()
  claim every index, is_so in result { is_so == is_remarked_on(document, origins, index) }

  var cited = Set<Size>()
  for kept, origin in origins {
    if origin is not none or not document.clauses[kept].is_in_notice() { continue }
    for target in targets_of(document, kept) { cited.add(target) }
  }

  if cited.is_empty() { return List.filled(document.size(), false) }
  List.filled_by(document.size(), index => {
    cited.has(index) or targets_of(document, index).any(target => cited.has(target))
  })
}

// What the notices have done to one clause. `changed_by` has the names of those that gave it its
// wording, and `remarks` has the clauses of kept text that have cited it.
pub data Trace { changed_by: List<Text> = [], remarks: List<Size> = [] }

// There's one for each clause, or none at all until the first notice.
pub fn carried_traces(
  traces: [Trace],
  before: Document,
  after: Document,
  origins: [Size?],
) -> List<Trace> {
  require origins.size == after.size()

  if after.notices.is_empty() { return [] }
  var citing = List.filled(after.size(), List<Size>()), moved = Map<Size, Size>()
  for index, origin in origins {
    if not after.clauses[index].is_in_notice() { continue }
    if origin is some(from) { moved[from] = index }
    for target in targets_of(after, index) { citing[target].push(index) }
  }

  List.filled_by(after.size(), index => {
    earlier = traces.get(origins[index] else traces.size) else Trace {}

    // A clause that has only come by a cited number isn't the one that the notice meant.
    is_as_it_was = not citing[index].is_empty()
      and origins[index] is some(from)
      and basis_of(before, from) == basis_of(after, index)
    fresh = citing[index].filter(kept => origins[kept] is none or not is_as_it_was)
    Trace {
      changed_by: changed_by(earlier.changed_by, before, after, origins[index], index),
      remarks: Set.of(earlier.remarks.filter_map(it => moved.get(it)) + fresh).into_list().sorted(),
    }
  })
}

fn changed_by(
  names: [Text],
  before: Document,
  after: Document,
  origin: Size?,
  index: Size,
) -> List<Text> {
  place = after.clauses[index].place
  is_reworded = not (origin is some(from) and before.wording(from) == after.wording(index))

  // Once a reissue or an edit has reworded it, the words are no longer a notice's.
  notice = after.notices.get(before.notices.size) else return if is_reworded { [] } else { names }
  is_moved = origin is some(from)
    and before.clauses[from].place.path != place.path
    and before.clauses[from].place.headings() != place.headings()
  if place.notice == "" and (is_reworded or is_moved) { names + [notice.name] } else { names }
}
