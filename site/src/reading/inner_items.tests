import ../rules/review { queue_lines, review_of }
import ../rules/sweep { swept_quotes }
import ./reader { shape }

pub const sub_numbered = """
  4.2 Content
  Each proposal must include:
  1. A cover letter.
  1.1 The name of the firm.
  1.2 The signature of an officer.
  2. A work plan.
  3. Three references.
  4.3 Award
  The Board meets monthly.
  """

test "a list goes on after the sub-numbers of an item, with or without full stops" {
  stop = each(".", "")
  source = sub_numbered.replace(".\n", "{stop}\n")
  review = review_of(source)
  lead_in = "Content | Each proposal must include:"
  expect queue_lines(review) == [
    "4.2(1) {lead_in} > A cover letter{stop}",
    "4.2(1)(1.1) {lead_in} > A cover letter{stop} > The name of the firm{stop}",
    "4.2(1)(1.2) {lead_in} > A cover letter{stop} > The signature of an officer{stop}",
    "4.2(2) {lead_in} > A work plan{stop}",
    "4.2(3) {lead_in} > Three references{stop}",
  ]
  expect swept_quotes(review) == ["4.2 Content", "4.3 Award", "The Board meets monthly."]
  expect shape(source).last() == "4.3 Award | The Board meets monthly."
}
