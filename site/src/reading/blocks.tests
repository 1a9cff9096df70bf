import ../rules/review { queue_lines, review_of }
import ./page_breaks { amended, met, statuses }

fn texts(source: Str) -> List<Text> { blocks_of(source).map(block => block.text) }

test "lines that a PDF wrapped are one block" {
  wrapped =
    "The consultant shall deliver the draft report to the Harbor\nAuthority, and then\nwait."
  expect texts("1.1 Scope\n{wrapped}\nIt ends here.") == ["1.1 Scope", wrapped, "It ends here."]
}

test "a number that wraps to the start of a line isn't a marker" {
  expect texts("Whoever signs the offer shall follow the steps in Section\n4.2 Signing.").size == 1
  expect texts("Every bid has to reach the office, by hand, no later than March\n10. Hurry.").size
    == 1
  expect texts("Send three\n(3) copies.").size == 1
  expect texts("1. A price for all of the work that is described in this section\n2. A plan").size
    == 2
  expect texts("Send:\n(1) a schedule\n(2) a plan").size == 3
}

test "a line that ends in a month doesn't take in the next section" {
  expect texts("A sample of a report that was finished on or before 5 March\n4.3 Price").size == 2
}

test "a bullet on a line of its own joins its text" {
  expect texts("Send:\r\n•\r\nA plan\r\n•\r\nA price") == ["Send:", "•\r\nA plan", "•\r\nA price"]
}

test "an indented sentence stays with its item" {
  expect texts("(a) A plan.\n    Sign it.\nThat's all.")
    == ["(a) A plan.\n    Sign it.", "That's all."]
}

test "short lines under a colon stay apart" {
  expect texts("Send:\na plan\na price") == ["Send:", "a plan", "a price"]
}

expect texts(" \n\n") == []

test "a figure that a PDF wrapped stays in its sentence, and an amendment to it reopens that" {
  sentence =
    "The text of every proposal must be set in 11-point type and must use\n1.5 line spacing."
  bid = met("4.1 Format\n{sentence}\nMargins must be one inch.")
  expect queue_lines(bid.review)
    == ["4.1 Format | {sentence.replace("\n", " ")}", "4.1 Format | Margins must be one inch."]
  expect statuses(amended(bid, "1.5", "2.5")) == ["Reopened", "Met"]
}

test "a sentence that names an attachment at the start of a line doesn't begin it" {
  sentence = each(
    "Each bidder that wishes to be considered must complete, sign and return\nAttachment B.",
    "Attachment B (Price Form) must be signed.",
  )
  expect queue_lines(review_of("4.1 Forms\n{sentence}\n4.2 Price\nFees must be fixed."))
    == ["4.1 Forms | {sentence.replace("\n", " ")}", "4.2 Price | Fees must be fixed."]
}
