// A request as it's compared at an amendment: sections that hold items and sentences, and items
// that hold more of those.
import ./document { Clause, Document }
import ./paths { is_item, section_and_items, step_label }

// `key` is its body with its headings and lead-ins. Ticking a box doesn't make another clause of
// it.
pub data Member { index: Size, clause: Clause, body: Text, key: Text }

pub type Level = section | item | clause

// A section's `number` is its path, and an item's is its label. A bullet or a clause has none.
pub data Unit { level: Level, number: List<Text> = [], members: List<Member> }

pub fn Unit.text(self) -> Text { @members.map(it => it.body).join("\n") }

pub fn Unit.is_headed(self) -> Bool { @members[0].clause.role == :heading }

pub fn key_of(document: Document, index: Size) -> Text {
  clause = document.clauses[index]
  bodies = (clause.lead_ins + [index]).map(it => document.body(it))
  ([clause.place.notice] + clause.place.headings() + bodies).join("\n")
}

// A subsection isn't inside its section here, so that it can be followed to any other.
pub fn sections_of(document: Document) -> List<Unit> {
  var sections = List<Unit>()
  for index, clause in document.clauses {
    if clause.is_in_notice() or clause.is_page_furniture() { continue }
    number = section_and_items(clause.place.path).0
    member = Member { index, clause, body: document.body(index), key: key_of(document, index) }

    if edit sections.last() is some(last) and last.number == number {
      last.members.push(member)
    } else {
      sections.push(Unit { level: :section, number, members: [member] })
    }
  }

  sections
}

// The items and the clauses that are straight inside it. A clause has only itself.
pub fn Unit.parts(self) -> List<Unit> {
  var parts = List<Unit>()
  for at, member in @members {
    clause = member.clause
    if edit parts.last() is some(last) and last.holds(clause) {
      last.members.push(member)
    } else if begins_item(clause) and (at > 0 or @level == :section) {
      label = clause.place.path.last_items(1).filter(is_item)
      is_labeled = label is [it] and clause.marker.contains(step_label(it))
      parts.push(Unit {
        level: :item,
        number: if is_labeled { label } else { [] },
        members: [member],
      })
    } else {
      parts.push(Unit { level: :clause, members: [member] })
    }
  }

  parts
}

fn begins_item(clause: Clause) -> Bool {
  clause.role == :item and (clause.is_first or not clause.marker.is_empty())
}

// Whether a clause that comes next is a later sentence of this item, or is under it.
fn Unit.holds(self, clause: Clause) -> Bool {
  first = @members[0]
  @level == :item
    and (clause.lead_ins.any(it => first.index <= it and @members.any(own => own.index == it))
      or (clause.role == :item
        and not begins_item(clause)
        and clause.lead_ins == first.clause.lead_ins))
}
