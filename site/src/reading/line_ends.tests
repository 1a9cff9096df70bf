import ../rules/notices { plan_for }
import ../testing/bids { open_wordings, review_of }

test "an item may end in “when”, but goes on after “for”" {
  review = review_of("""
    1. Content
    Each proposal must include:
    A plan of who does what and when
    A letter for
    Harbor District
    """)
  expect open_wordings(review)
    == ["A plan of who does what and when", "A letter for Harbor District"]
}

// Whether each instruction that's read in a notice would be applied.
fn applied_below(line: Str) -> List<Bool> {
  request = "1. Format\nBids must be typed.\n2. Price\nFees must be fixed."
  plan_for(request, "{line}\nSection 2 is deleted.", []).steps.map(it => it.is_applied())
}

test "a line of a notice may end in “for”, but goes on after “when”" {
  expect applied_below("Here is the change that you asked for") == [true]
  expect applied_below("We will tell you when") == []
}
