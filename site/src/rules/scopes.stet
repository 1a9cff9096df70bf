// The parts of a document that an amendment can replace by themselves.
import ../reading/line_breaks { with_line_feeds }
import ./document { Document }
import ./paths { is_item }

// A section with all that's under it, as bytes of the source.
pub data Scope { key from: Size, to: Size, title: Text }

pub fn scopes(document: Document) -> List<Scope> {
  var found = List<Scope>()
  for first, clause in document.clauses {
    if clause.is_in_notice() or not begins_section(document, first) { continue }
    var last = first
    while last + 1 < document.size() and is_inside(document, last + 1, first) { last += 1 }
    text = with_line_feeds(document.source[clause.start..document.end(last)]).trim_end()
    found.push(Scope {
      from: clause.start,
      to: clause.start + text.size,
      title: clause.place.title(),
    })
  }

  found
}

fn begins_section(document: Document, index: Size) -> Bool {
  clause = document.clauses[index]
  if clause.role == :heading { return true }
  number = clause.place.path.last() else return false
  not clause.marker.is_empty()
    and not is_item(number)
    and (index == 0 or not document.clauses[index - 1].place.path.starts_with(clause.place.path))
}

fn is_inside(document: Document, index: Size, first: Size) -> Bool {
  (clause, opening) = (document.clauses[index], document.clauses[first])
  if clause.role == :running_line or clause.is_in_notice() { return false }

  // A heading with no number reaches only as far as the next heading.
  if opening.marker.is_empty() or opening.place.path.is_empty() { return clause.role != :heading }
  clause.place.path.starts_with(opening.place.path)
}

pub fn Scope.text(self, document: Document) -> Str { document.source[@from..@to] }

// The whole request, with new text in place of this section's.
pub fn Scope.replaced(self, document: Document, text: Str) -> Text {
  "{document.source[..@from]}{text.trim()}{document.request()[@to..]}"
}
