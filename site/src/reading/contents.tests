import ../testing/bids { entry_sections }

test "a contents page with no dots, or a list of the attachments, begins no section" {
  body = "1. Introduction\nBids must be signed.\n2. Scope\nYou must mow."
  source = each(
    "Contents\n1. Introduction\n2. Scope\nAttachment A – Price Form\n\n{body}",
    "Contents\n1. Introduction 3\n1.1 Aim 3\n2. Scope 4\n\n{body}",
    body.replace("2. Scope", "Attachment A – Price Form\nAttachment B – Terms\n2. Scope"),
  )
  expect entry_sections(source) == ["1 Introduction", "2 Scope"]
}

// The ways to number a request's headings.
table Scheme | headings: List<Text> {
  points     | ["1. Aims", "1.1 Riders", "2. Scope", "2.1 Boats"]
  named      | ["Section 1 – Aims", "1.1 Riders", "Section 2 – Scope", "2.1 Boats"]
  numerals   | ["I. Aims", "A. Riders", "II. Scope", "A. Boats"]
  unpointed  | ["1 Aims", "1.1 Riders", "2 Scope", "2.1 Boats"]
}

const attachment_headings: List<Text> = [
  "Attachment A – Prices",
  "Attachment B – Terms",
  "Attachment C – Maps",
]

type Attached = Int where 0 <= it <= attachment_headings.size

fn attachments(count: Attached) -> List<Text> { attachment_headings[..count] }

fn with_text(headings: [Text]) -> Text { headings.map(it => "{it}\nYou must row.\n").join("") }

test "any contents page leaves every clause in the section that it would have without one" (
  scheme: Scheme,
  listed: Attached,
  pasted: Attached,
  is_spaced: Bool,
) {
  (title, page) = (each("Contents", "TABLE OF CONTENTS"), each("", " 7", " ....... 7", "\t7"))
  lines = [Text(title)] + (scheme.headings + attachments(listed)).map(it => it + page)
  body = with_text(scheme.headings + attachments(pasted))
  contents = lines.join(if is_spaced { "\n\n" } else { "\n" })
  expect entry_sections("{contents}\n\n{body}") == entry_sections(body)
}

test "so does a list of the attachments, after any section" (scheme: Scheme, pasted: Attached) {
  (after, listed) = (each(2, 4), attachments(each(2, 3)))
  above = with_text(scheme.headings[..after])
  below = with_text(scheme.headings[after..] + attachments(pasted))
  expect entry_sections("{above}{listed.join("\n")}\n{below}") == entry_sections(above + below)
}

test "an attachment begins, though it's below an empty one or is headed again on each page" {
  source = each("Attachment A – Reserved\n#", "#\nWe pay.\n#", "#\n#")
  expect entry_sections(
    "1. Work\nWe row.\n{source.replace("#", "Attachment B – Terms")}\n1. Sign it."
  ) == ["Attachment B(1) Terms"]
}
