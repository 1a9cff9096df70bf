import ../rules/basis { cited_by, wordings }
import ../rules/checklist { checklist }
import ../rules/review { find, open_wordings, review_of }
import ./page_breaks { amended, met }

fn sections_of(source: Str) -> List<Text> { checklist(met(source).review).map(it => it.section) }

// The wording of all that's cited by the clause which begins with these words.
fn cited(source: Str, start: Str) -> List<Text> {
  review = review_of(source)
  wordings(review.document, cited_by(review.document, find(review, start)))
}

pub const two_parts = """
  PART 1 – INSTRUCTIONS
  1. Timetable
  1.1 Tenders must arrive by noon.
  2. Submission
  2.1 Tenders must be signed.
  PART 2 – SPECIFICATION
  1. Staff
  1.1 The Supplier shall name a manager.
  2. Services
  2.1 The Supplier shall deliver six workshops.
  2.2 The Supplier shall report on the workshops in paragraph 2.1.
  2.3 Reports shall be signed as in paragraph 2.1 of Part 1.
  """

test "where two parts use the same number, every section names its part" {
  expect sections_of(two_parts) == [
    "Part 1, 1.1 Timetable",
    "Part 1, 2.1 Submission",
    "Part 2, 1.1 Staff",
    "Part 2, 2.1 Services",
    "Part 2, 2.2 Services",
    "Part 2, 2.3 Services",
  ]
}

test "a citation means the clause in the part that it names, or else in its own" {
  expect cited(two_parts, "The Supplier shall report")
    == ["The Supplier shall deliver six workshops."]
  expect cited(two_parts, "Reports") == ["Tenders must be signed."]
}

test "an amendment to one part reopens nothing in another that doesn't cite it" {
  bid = met(two_parts)
  expect open_wordings(amended(bid, "six", "eight").review) == [
    "The Supplier shall deliver eight workshops.",
    "The Supplier shall report on the workshops in paragraph 2.1.",
  ]
  expect open_wordings(amended(bid, "must be signed", "must be signed in ink").review)
    == ["Tenders must be signed in ink.", "Reports shall be signed as in paragraph 2.1 of Part 1."]
}

test "where no number is used in two parts, sections don't name them" {
  expect sections_of("""
    PART 1 – INSTRUCTIONS
    1.1 Tenders must arrive by noon.
    PART 2 – SPECIFICATION
    2.1 The Supplier shall deliver six workshops.
    """)
    == ["1.1 INSTRUCTIONS", "2.1 SPECIFICATION"]
}
