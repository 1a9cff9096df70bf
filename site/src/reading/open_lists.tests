import ../rules/checklist { checklist }
import ../rules/review { queue_lines, review_of }
import ../rules/sweep { swept_quotes }
import ./outline { cut_item, sections_below, services }
import ./page_breaks { amended, met, statuses }

test "the sentence under each bullet is queued with the lead-in and the bullet" {
  review = review_of(services)
  expect queue_lines(review)
    == [
      "Stakeholder engagement",
      "Stakeholder engagement > Twelve interviews, held in person.",
      "Community survey",
      "Community survey > A survey in English and Spanish.",
      "Final plan",
      "Final plan > Twenty bound copies.",
    ].map(it => "2 Scope | The Consultant shall provide the following services: > {it}")
  expect swept_quotes(review) == ["2. Scope", "3. Background", "The County has nine departments."]
}

test "the end of an item that a page cut off is queued under it" {
  first = "A cover letter that is addressed to the City's Project"
  expect queue_lines(review_of(cut_item))
    == [first, "{first} > Manager and signed by an officer.", "A work plan.", "A fee form."].map(
      it => "4.2 Content | Each proposal must include: > {it}"
    )
}

test "the sentence under a letter is in that letter's section" {
  review = review_of(sections_below)
  rest = "PROPOSAL CONTENT | Proposals must include each of the sections below."
  expect queue_lines(review) == [
    "III(A) {rest} > Letter of Transmittal",
    "III(A) {rest} > Letter of Transmittal > A letter signed by an officer.",
    "III(B) {rest} > References",
    "III(B) {rest} > References > Three public clients, with telephone numbers.",
  ]
  expect swept_quotes(review).last() == "The Board meets monthly."
}

pub const content = """
  4.2 Content
  Each proposal must include:
  A. Cover Letter
  A letter signed by an officer.
  B. References
  Three public clients, with telephone numbers.
  4.3 Price
  Fees must be fixed.
  """

test "what's under an item is on the checklist, and is reopened with it or by itself" {
  bid = met(content)
  entries = checklist(bid.review)
  expect entries.map(it => it.section)
    == ["4.2(A) Content", "4.2(A) Content", "4.2(B) Content", "4.2(B) Content", "4.3 Price"]
  expect entries[3].quote == "Three public clients, with telephone numbers."
  expect entries[3].lead_ins == ["Each proposal must include:", "B. References"]
  expect statuses(amended(bid, "Three", "Five")) == ["Met", "Met", "Met", "Reopened", "Met"]
  expect statuses(amended(bid, "B. References", "B. Local References"))
    == ["Met", "Met", "Reopened", "Reopened", "Met"]
}
