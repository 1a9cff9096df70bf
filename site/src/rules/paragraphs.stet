// A request as it's compared at an amendment: sections that hold items and sentences, and items
// that hold more of those.
import ./document { Clause, Document }
import ./paths { is_item, section_and_items, step_label }

// `key` is its body with its headings and lead-ins. Ticking a box doesn't make another clause of
// it.
pub data Member { index: Size, clause: Clause, body: Text, key: Text }

fn Member.is_request_text(self) -> Bool {
  not (@clause.is_in_notice() or @clause.is_page_furniture())
}

// The bodies that both requests have just once are `singles`. Those that either has more than once
// are `stock`, as "A resume must be attached." may be, and don't show which clause is which.
pub data Census { singles: Set<Text>, stock: Set<Text> }

pub fn census_of(before: [Member], after: [Member]) -> Census {
  (was, now) = (body_counts(before), body_counts(after))
  Census {
    singles: Set.of(was.keys().filter(it => was[it] == 1 and now.get(it) == 1)),
    stock: Set.of(was.keys().filter(it => was[it] > 1) + now.keys().filter(it => now[it] > 1)),
  }
}

fn body_counts(members: [Member]) -> Map<Text, Int> {
  var counts = Map<Text, Int>()
  for member in members {
    if member.is_request_text() { counts.get_or_insert(member.body, 0) += 1 }
  }

  counts
}

pub type Level = section | item | clause

// A section's `number` is its path, and an item's is its label. A bullet or a clause has none.
pub data Unit { level: Level, number: List<Text> = [], members: List<Member> }

pub fn Unit.text(self) -> Text { @members.map(it => it.body).join("\n") }

pub fn Unit.is_headed(self) -> Bool { @members[0].clause.role == :heading }

// A member for each clause, in order.
pub fn members_of(document: Document) -> List<Member> {
  bodies = List.filled_by(document.size(), index => document.body(index))
  List.filled_by(document.size(), index => {
    clause = document.clauses[index]
    chain = (clause.lead_ins + [index]).map(it => bodies[it])
    key = ([clause.place.notice] + clause.place.headings() + chain).join("\n")
    Member { index, clause, body: bodies[index], key }
  })
}

// A subsection isn't inside its section here, so that it can be followed to any other.
pub fn sections_of(members: [Member]) -> List<Unit> {
  var sections = List<Unit>()
  for member in members {
    if not member.is_request_text() { continue }
    number = section_and_items(member.clause.place.path).0
    if edit sections.last() is some(last) and last.number == number {
      last.members.push(member)
    } else {
      sections.push(Unit { level: :section, number, members: [member] })
    }
  }

  sections
}

// The items and the clauses that are straight inside it. A clause has only itself.
pub fn Unit.parts(self) -> List<Unit> {
  var parts = List<Unit>()
  for at, member in @members {
    clause = member.clause
    if edit parts.last() is some(last) and last.holds(clause) {
      last.members.push(member)
    } else if begins_item(clause) and (at > 0 or @level == :section) {
      label = clause.place.path.last_items(1).filter(is_item)
      is_labeled = label is [it] and clause.marker.contains(step_label(it))
      parts.push(Unit {
        level: :item,
        number: if is_labeled { label } else { [] },
        members: [member],
      })
    } else {
      parts.push(Unit { level: :clause, members: [member] })
    }
  }

  parts
}

fn begins_item(clause: Clause) -> Bool {
  clause.role == :item and (clause.is_first or not clause.marker.is_empty())
}

// Whether a clause that comes next is a later sentence of this item, or is under it.
fn Unit.holds(self, clause: Clause) -> Bool {
  first = @members[0]
  @level == :item
    and (clause.lead_ins.any(it => first.index <= it and @members.any(own => own.index == it))
      or (clause.role == :item
        and not begins_item(clause)
        and clause.lead_ins == first.clause.lead_ins))
}
