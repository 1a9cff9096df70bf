// All the wording that a verdict rests on. It has no section numbers or line breaks, so a clause
// that has only been renumbered or laid out again has the same basis.
import ./document { Citation, Document }

pub data Basis { heading: Text, lead_ins: List<Text>, wording: Text, cited: List<Text> }

pub fn basis_of(document: Document, index: Size) -> Basis {
  spec own = document.clauses[index]
  claim result.wording == document.wording(index) and result.heading == own.place.heading
  claim every lead_in in own.lead_ins { result.lead_ins.has(document.wording(lead_in)) }
  claim every citation in own.citations {
    every target in citation.targets { result.cited.has(document.wording(target)) }
  }

  clause = document.clauses[index]
  Basis {
    heading: clause.place.heading,
    lead_ins: wordings(document, clause.lead_ins),
    wording: document.wording(index),
    cited: wordings(document, cited_by(document, index)),
  }
}

pub fn wordings(document: Document, indexes: [Size]) -> List<Text> {
  indexes.map(index => document.wording(index))
}

// The clauses that one cites, itself or through its lead-ins.
pub fn cited_by(document: Document, index: Size) -> List<Size> {
  claim every citation in document.clauses[index].citations {
    every target in citation.targets { result.has(target) }
  }

  citations_for(document, index).flat_map(citation => with_lead_ins(document, citation.targets))
}

pub fn citations_for(document: Document, index: Size) -> List<Citation> {
  clause = document.clauses[index]
  clause.lead_ins.flat_map(lead_in => document.clauses[lead_in].citations) + clause.citations
}

// A cited item means little without the words that introduce it.
pub fn with_lead_ins(document: Document, targets: [Size]) -> List<Size> {
  first = targets.first() else return []
  document.clauses[first].lead_ins + targets
}
