import ../testing/bids { met, queue_lines, reading_of, reissued, review_of, statuses }

fn texts(source: Str) -> List<Text> { blocks_of(source).map(block => block.text) }

test "lines that a PDF wrapped are one block" {
  wrapped =
    "The consultant shall deliver the draft report to the Harbor\nAuthority, and then\nwait."
  expect texts("1.1 Scope\n{wrapped}\nIt ends here.") == ["1.1 Scope", wrapped, "It ends here."]
}

test "a number that wraps to the start of a line isn't a marker" {
  expect texts("Whoever signs the offer shall follow the steps in Section\n4.2 Signing.").size == 1
  expect texts("Every bid has to reach the office, by hand, no later than March\n10. Hurry.").size
    == 1
  expect texts("Send three\n(3) copies.").size == 1
  expect texts("1. A price for all of the work that is described in this section\n2. A plan").size
    == 2
  expect texts("Send:\n(1) a schedule\n(2) a plan").size == 3
}

test "a line that ends in a month doesn't take in the next section" {
  expect texts("A sample of a report that was finished on or before 5 March\n4.3 Price").size == 2
}

test "a bullet on a line of its own joins its text" {
  expect texts("Send:\r\n•\r\nA plan\r\n•\r\nA price") == ["Send:", "•\r\nA plan", "•\r\nA price"]
}

test "an indented sentence stays with its item" {
  expect texts("(a) A plan.\n    Sign it.\nThat's all.")
    == ["(a) A plan.\n    Sign it.", "That's all."]
}

test "short lines under a colon stay apart" {
  expect texts("Send:\na plan\na price") == ["Send:", "a plan", "a price"]
}

expect texts(" \n\n") == []

test "a figure that a PDF wrapped stays in its sentence, and an amendment to it reopens that" {
  sentence =
    "The text of every proposal must be set in 11-point type and must use\n1.5 line spacing."
  bid = met("4.1 Format\n{sentence}\nMargins must be one inch.")
  expect queue_lines(bid.review)
    == ["4.1 Format | {sentence.replace("\n", " ")}", "4.1 Format | Margins must be one inch."]
  expect statuses(reissued(bid, "1.5", "2.5")) == ["Reopened", "Met"]
}

test "a sentence that names an attachment at the start of a line doesn't begin it" {
  sentence = each(
    "Each bidder that wishes to be considered must complete, sign and return\nAttachment B.",
    "Attachment B (Price Form) must be signed.",
  )
  expect queue_lines(review_of("4.1 Forms\n{sentence}\n4.2 Price\nFees must be fixed."))
    == ["4.1 Forms | {sentence.replace("\n", " ")}", "4.2 Price | Fees must be fixed."]
}

const verbs: List<Text> = ["use", "sign and return", "meet the terms within", "follow"]

// Each has a word that could be a section's number, an item's or an attachment's name.
const objects: List<Text> = [
  "1.5 line spacing", "WCAG 2.1 Level AA", "Attachment B", "Attachment B (Price Form)",
  "Attachment B – Price Form", "Section 6.2", "Section 4.2", "Sections 4.2 and 6.2", "Section 6",
  "twenty-five (25) pages", "Room 210", "the line (503) 555-0100", "the part of 10 Working Days",
]

const endings: List<Text> = [".", ". Margins must be one inch.", " in all of its pages."]

type Verb = Int where 0 <= it < verbs.size
type Object = Int where 0 <= it < objects.size
type Ending = Int where 0 <= it < endings.size

fn request_with(paragraph: Str) -> Text {
  """
    3.4 Terms
    We pay.
    4.1 Format
    {paragraph}
    4.2 Price
    Bids must fit 30 pages.
    6.2 Signing
    Use ink.
    Attachment B – Price Form
    State a fee.
    """
}

test "a paragraph reads the same wherever a full line of it wraps" (
  verb: Verb,
  object: Object,
  ending: Ending,
) {
  opening =
    "{each("", "Bidders shall:\n(a) ")}Each firm that wishes to be thought about for this work must"
  words = "{verbs[verb]} {objects[object]}{endings[ending]}".split(' ').list()
  expected = reading_of(request_with("{opening} {words.join(" ")}"))
  for at in 1..words.size {
    // A dash there is a bullet, and a sentence on a new line of an item is text under it.
    if words[at] is "–" | "Margins" { continue }
    wrapped = "{opening} {words[..at].join(" ")}\n{words[at..].join(" ")}"
    expect reading_of(request_with(wrapped)) == expected
  }
}

test "a sentence that begins with any number or reference is whole, and begins no section" {
  opening = each(
    "1.5 line spacing",
    "Attachment B",
    "Attachment B (Price Form)",
    "Attachment B – Price Form",
    "Attachment B, Price Form,",
    "Section 6.2 (Signing)",
  )
  sentence = "{opening} must be used."
  expect queue_lines(review_of(request_with("{each("", "We read all.\n")}{sentence}")))
      .first_items(2)
    == ["4.1 Format | {sentence}", "4.2 Price | Bids must fit 30 pages."]
}

test "a section still begins below a long item that has no full stop" {
  (line, section) = each(
    ("4.2 Fees must be fixed.", "4.2"),
    ("4.4. Fees must be fixed.", "4.4"),
    ("4.1.1 Fees must be fixed.", "4.1.1"),
    ("7.1 Fees must be fixed.", "7.1"),
    ("2.3 Fees\nFees must be fixed.", "2.3"),
    ("Section 5 Fees\nFees must be fixed.", "5"),
    ("Attachment B – Fees\nFees must be fixed.", "Attachment B"),
    (
      "Attachment B – Fees, Rates, Taxes, Tolls and Other Sums That Fall Due\nSign it.",
      "Attachment B",
    ),
  )
  item = "• A cover letter that is signed by an officer who can bind the firm"
  document = review_of("3.4 We pay.\n4.1 Send:\n{item}\n{line}").document
  expect document.quote(2) == item and document.clauses.last()?.place.label() == section
}
