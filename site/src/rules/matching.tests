import ../reading/reader { Scrap, read, text_from }
import ./bid { Bid }
import ./matrix { rows }
import ./notices { all_mandatory, noticed }
import ./review { open_wordings, review_of }

fn origins(before: Str, after: Str) -> List<Size?> { origins_of(read(before), read(after)) }

test "clauses are followed through a move, a rewording, an addition and a removal" {
  before = "Bids close in May.\nSend ten paper copies.\nWe like boats.\nSign it."
  after = "Sign it.\nBids close in May.\nParking is free.\nSend six paper copies."
  expect origins(before, after) == [3, 0, none, 1]
}

test "the same words under two lead-ins are told apart" {
  before = "You must send:\n- a map\n\nYou may send:\n- a map"
  expect origins(before, "You may send:\n- a map") == [2, 3]
}

test "no old clause is given twice" (first: List<Scrap>, second: List<Scrap>) {
  found = origins("{text_from(first)} End.", "{text_from(second)} End.").filter_map(it => it)
  expect Set.of(found).size == found.size
}

pub const key_staff = """
  2. Key staff
  2.1 The bidder must name a project manager. A resume must be attached.
  2.2 The bidder must name a lead engineer. A resume must be attached.
  """

// All four clauses are mandatory, and only the manager's resume is met.
pub fn with_manager_cv() -> Bid {
  var bid = all_mandatory(Bid { name: "Ferries", review: review_of(key_staff) })
  bid.review.locate(2, "Manager CV")
  bid
}

fn resumes(bid: Bid) -> List<Text> {
  rows(bid, [])
    .filter(it => it.quote.contains("resume"))
    .map(it => "{it.section.cut(' ').0} | {it.status} | {it.location}")
}

fn lost_locations(bid: Bid) -> List<Text> {
  bid.amendments[0].changes.filter(it => it.location != "").map(it => "{it.section}: {it.location}")
}

const new_engineer = `2. In Section 2.2, replace "lead engineer" with "chief engineer".`

test "a deleted paragraph's location goes to the record, and not to the same words in the next" {
  bid = noticed(with_manager_cv(), "1. Section 2.1 is deleted.\n{new_engineer}")
  expect resumes(bid) == ["2.2 | To do | "]
  expect lost_locations(bid) == ["2.1 Key staff: Manager CV"]
}

test "a reworded clause keeps its location, though the next paragraph has its old words" {
  first = `1. In Section 2.1, replace "resume" with "signed resume".`
  expect resumes(noticed(with_manager_cv(), "{first}\n{new_engineer}"))
    == ["2.1 | Reopened | Manager CV", "2.2 | To do | "]
}

test "a new paragraph doesn't take the work of one that was dropped" {
  surveyor = "2.3 The bidder must name a surveyor. A resume must be attached."
  lines = key_staff.lines()
  bid = with_manager_cv().amended(read("{lines[0]}\n{lines[2]}\n{surveyor}"))
  expect open_wordings(bid.review)
    == ["The bidder must name a surveyor.", "A resume must be attached."]
  expect rows(bid, []).map(it => "{it.section}: {it.status}")
    == ["2.2 Key staff: To do", "2.2 Key staff: To do"]
  expect lost_locations(bid) == ["2.1 Key staff: Manager CV"]
}

test "work follows its paragraph to a new number" {
  bid = with_manager_cv().amended(read("\n{key_staff}".replace("\n2.", "\n3.")))
  expect open_wordings(bid.review) == []
  expect resumes(bid) == ["3.1 | Met | Manager CV", "3.2 | To do | "]
}
