import ../rules/notices { plan_for }
import ../testing/bids { open_wordings, review_of }

table Ending | line: Str           | goes_on_in: (Bool, Bool, Bool) {
  of         | "A map of"          | (true, true, true)
  for_word   | "A map for"         | (true, true, false)
  section    | "A map in Section"  | (true, false, false)
  your       | "A map of your"     | (false, true, false)
  and_or     | "A map and/or"      | (false, true, false)
  comma      | "A map,"            | (false, true, false)
  late_comma | "A map of the bay," | (false, true, true)
  when_word  | "A map of when"     | (false, false, true)
  next_item  | "A map; and"        | (false, false, false)
  capital    | "Plan A"            | (false, false, false)
  hyphened   | "A sign-in"         | (true, false, true)
}

test "the same ending may go on in prose, in a list or above an instruction" {
  ending = each(Ending.all)
  line = ending.line
  expect (calls_for_more(line), breaks_off(line), leaves_sentence_open(line)) == ending.goes_on_in
}

test "a line below an instruction carries it on by its first word, even in capitals" {
  expect carries_on_sentence(each("from the scoring", "EXCEPT AS BELOW", "(Price)", "(a) is gone"))
  expect not carries_on_sentence(each("We thank you.", "(a) A map", "2. Delete Section 3."))
}

test "an item may end in “when”, but goes on after “for”" {
  review = review_of("""
    1. Content
    Each proposal must include:
    A plan of who does what and when
    A letter for
    Harbor District
    """)
  expect open_wordings(review)
    == ["A plan of who does what and when", "A letter for Harbor District"]
}

// Whether each instruction that's read in a notice would be applied.
fn applied_below(line: Str) -> List<Bool> {
  request = "1. Format\nBids must be typed.\n2. Price\nFees must be fixed."
  plan_for(request, "{line}\nSection 2 is deleted.", []).steps.map(it => it.is_applied())
}

test "a line of a notice may end in “for”, but goes on after “when”" {
  expect applied_below("Here is the change that you asked for") == [true]
  expect applied_below("We will tell you when") == []
}
