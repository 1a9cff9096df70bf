// All the wording that a verdict rests on. It has no section numbers or line breaks, so a clause
// that has only been renumbered or laid out again has the same basis.
import ./document { Citation, Document }

pub data Basis {
  heading: Text,
  // This is none in a basis that was saved before outer headings counted.
  outer_headings: List<Text>? = none,
  lead_ins: List<Text>,
  wording: Text,
  cited: List<Text>,
  // The headings of each cited clause, or none where they're those of the one before it.
  cited_headings: List<List<Text>?> = [],
}

// A basis that was saved without these headings is taken to have had those of a later one.
pub fn Basis.completed_from(self, later: Basis) -> Basis {
  if @outer_headings is not none { return self }
  Basis { ..self, outer_headings: later.outer_headings, cited_headings: later.cited_headings }
}

pub fn Basis.cites_as(self, other: Basis) -> Bool {
  @cited == other.cited and @cited_headings == other.cited_headings
}

// Whether `other` is one of some targets, or leads in to one.
spec fn is_among(document: Document, targets: [Size], other: Size) -> Bool {
  any target in targets {
    target == other or document.clauses[target].lead_ins.has(other)
  }
}

// Whether a clause, or any of its lead-ins, cites `other` or an item that `other` leads in to.
spec fn cites(document: Document, index: Size, other: Size) -> Bool {
  clause = document.clauses[index]
  is_cited_in(document, clause.citations, other) or any lead_in in clause.lead_ins {
    is_cited_in(document, document.clauses[lead_in].citations, other)
  }
}

spec fn is_cited_in(document: Document, citations: [Citation], other: Size) -> Bool {
  any citation in citations { is_among(document, citation.targets, other) }
}

pub fn basis_of(document: Document, index: Size) -> Basis {
  spec own = document.clauses[index]
  claim result.wording == document.wording(index) and result.heading == own.place.heading
  claim result.outer_headings == own.place.outer_headings
  claim result.lead_ins == own.lead_ins.map(lead_in => document.wording(lead_in))

  // It has all that's cited, and nothing else, which would reopen the clause without cause.
  claim every other: Size {
    if cites(document, index, other) { result.cited.has(document.wording(other)) }
  }

  claim every text in result.cited {
    any other: Size {
      cites(document, index, other) and text == document.wording(other)
    }
  }

  (clause, cited) = (document.clauses[index], cited_by(document, index))
  Basis {
    heading: clause.place.heading,
    outer_headings: clause.place.outer_headings,
    lead_ins: wordings(document, clause.lead_ins),
    wording: document.wording(index),
    cited: wordings(document, cited),
    cited_headings: headings_of(document, cited),
  }
}

// A cited attachment may have hundreds of clauses under one heading, and a basis is saved.
fn headings_of(document: Document, indexes: [Size]) -> List<List<Text>?> {
  all = indexes.map(index => document.clauses[index].place.headings())
  List.filled_by(all.size, at => if at > 0 and all[at] == all[at - 1] { none } else { all[at] })
}

// If two clauses have one basis, then each clause that they cite is under the same headings.
pub proof fn cites_under_same_headings(
  before: Document,
  from: Size,
  after: Document,
  index: Size,
  at: Size,
) {
  require from < before.size() and index < after.size() and at < cited_by(after, index).size
  require basis_of(before, from) == basis_of(after, index)
  claim cited_by(before, from).get(at) is some(was)
    and before.clauses[was].place.headings()
      == after.clauses[cited_by(after, index)[at]].place.headings()

  if at > 0 {
    cites_under_same_headings(before, from, after, index, at - 1)
  }
}

pub fn wordings(document: Document, indexes: [Size]) -> List<Text> {
  indexes.map(index => document.wording(index))
}

// The clauses that one cites, itself or through its lead-ins.
pub fn cited_by(document: Document, index: Size) -> List<Size> {
  claim every other: Size { result.has(other) == cites(document, index, other) }

  citations = citations_for(document, index)
  cited = citations.flat_map(citation => with_lead_ins(document, citation.targets))
  prove every other: Size { cited.has(other) == is_cited_in(document, citations, other) }
  cited
}

pub fn citations_for(document: Document, index: Size) -> List<Citation> {
  claim every other: Size {
    is_cited_in(document, result, other) == cites(document, index, other)
  }

  clause = document.clauses[index]
  clause.lead_ins.flat_map(lead_in => document.clauses[lead_in].citations) + clause.citations
}

// A cited item means little without the words that introduce it. The targets may be in several
// lists, as when two in one section each have an item (a).
pub fn with_lead_ins(document: Document, targets: [Size]) -> List<Size> {
  claim every other: Size { result.has(other) == is_among(document, targets, other) }

  Set.of(targets.flat_map(target => document.clauses[target].lead_ins + [target])).into_list()
}
