import ../reading/reader { Scrap, read, text_from }

fn origins(before: Str, after: Str) -> List<Size?> { origins_of(read(before), read(after)) }

test "clauses are followed through a move, a rewording, an addition and a removal" {
  before = "Bids close in May.\nSend ten paper copies.\nWe like boats.\nSign it."
  after = "Sign it.\nBids close in May.\nParking is free.\nSend six paper copies."
  expect origins(before, after) == [3, 0, none, 1]
}

test "the same words under two lead-ins are told apart" {
  before = "You must send:\n- a map\n\nYou may send:\n- a map"
  expect origins(before, "You may send:\n- a map") == [2, 3]
}

test "no old clause is given twice" (first: List<Scrap>, second: List<Scrap>) {
  found = origins("{text_from(first)} End.", "{text_from(second)} End.").filter_map(it => it)
  expect Set.of(found).size == found.size
}
