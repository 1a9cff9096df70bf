import ../reading/notice_lines { pages_of_notice }
import ../reading/passages { passages_of }
import ../testing/bids { shape }
import ../testing/requests { numbered_request, request }

// The request once a notice's first instruction is carried out.
fn after(source: Str, notice: Str) -> Text {
  (text, margins) = pages_of_notice(notice).unbroken()
  :instruction(instruction) = passages_of(text, margins)[0].kind else panic("it's no instruction")
  edited_by(Edited(source), instruction).request.source
}

test "a deletion takes out its place's lines, and renumbers nothing" {
  expect after(request, "Delete Section 2.2(a).") == request.replace("(a) A cover letter.\n", "")
  expect after(request, "Delete Section 2.3.")
    == request.replace("2.3 Price\nFees must be fixed.\n", "")
  expect after("1. Work\nSend: (a) a map; (b) a key; (c) a box.\nThanks.", "Delete Section 1(b).")
    == "1. Work\nSend: (a) a map; (c) a box.\nThanks."
  expect after("1. Work\nMow it.", "Delete Section 1.") == ""
}

test "what's replaced keeps its number and heading, unless the new text begins with that number" {
  (place, text, was, now) = each(
    ("2.3", "Pay by the hour.", "Fees must be fixed.", "Pay by the hour."),
    ("2.3", "2.3 Rates\nPay us.", "Price\nFees must be fixed.", "Rates\nPay us."),
    ("2.3", "Section 2.3 Pay us.", "Price\nFees must be fixed.", "Pay us."),
    ("2.3", "2.3.1 Pay us.", "Fees must be fixed.", "2.3.1 Pay us."),
    ("2.3", "3. Pay us.", "Fees must be fixed.", "3. Pay us."),
    ("2.2(b)", "A map.", "A work plan.", "A map."),
    ("2.2(b)", "(b) A map.", "A work plan.", "A map."),
    ("2.2(b)", "2.2(b) A map.", "A work plan.", "A map."),
  )
  expect after(request, "Section {place} is amended to read:\n{text}") == request.replace(was, now)
}

test "a heading stays, wherever it's written" {
  (opening, place) = each(
    ("2.3 Price. ", "Section 2.3"),
    ("2.3 ", "Section 2.3"),
    ("2.3 What You Must Pay\n", "Section 2.3"),
    ("Attachment B\nPrice Form\n", "Attachment B"),
    ("2. Bids\nSend:\n(a) Cover Letter\n", "Section 2(a)"),
    ("2. Bids\nSend:\n(a) Cover Letter. ", "Section 2(a)"),
  )
  rest = if place.ends_with(")") { "\n(b) Map\nDraw it." } else { "" }
  expect after(
    "{opening}Fees must be fixed. Pay us.{rest}",
    "{place} is amended to read: Pay twice.",
  ) == "{opening}Pay twice.{rest}"
}

test "new text goes at the end of its place, level with its list" {
  notice = "Add the following to the end of Section"
  expect after(request, "{notice} 2.2:\n(d) A map.")
    == request.replace("references.", "references.\n(d) A map.")
  expect after(request, "{notice} 2.2(c):\nName them.")
    == request.replace("references.", "references. Name them.")
  expect after(request, "{notice} 2:\nPay us.") == request.replace("fixed.", "fixed.\nPay us.")
  expect after("1. Work\nSend:\n    - A map", "{notice} 1:\n- A key")
    == "1. Work\nSend:\n    - A map\n    - A key"
  expect after(numbered_request, "3. {notice} 2.2:\n4. A map.")
    == numbered_request.replace("references.", "references.\n4. A map.")
}

test "a blank line is left where an edit would run the text around it together" {
  source = "1. Dates\nSoon.\n2. Bids\nSend:\n1. A map.\n2. A key.\n3. A box.\n3. Fees\nPay us."
  expect shape(after(source, "Delete Section 2(3).")).last() == "3 Fees | Pay us."
  expect shape(
    after("1. Bids\nSend: (a) a map; (b) a key; (c) a box. Sign it.", "Delete Section 1(c).")
  ).last() == "1 Bids | Sign it."
}

test "old words match whole, across line and page breaks, and the page break stays" {
  swap = `In Section 2.1, replace "20 PAGES" with "25 pages".`
  expect after(request.replace("20 ", "20\r\n  "), swap) == request.replace("20 ", "25 ")
  expect after(request.replace("20 ", "20\nPage 1\n"), swap)
    == request.replace("20 ", "25 ").replace("numbered.", "numbered.\nPage 1")
  source = "1. Work\nSend twenty-\nfive of the firm’s maps, and five keys for 5,000 or 5 days."
  expect after(source, `In Section 1, replace "five" with "six".`)
    == source.replace(" five keys", " six keys")
  expect after(source, `In Section 1, replace "5" with "6".`) == source.replace("5 days", "6 days")
  expect after(source, `In Section 1, replace "twenty-five of the firm's" with "two".`)
    .contains("Send two maps")
}

test "a page break outlasts the text that's deleted or replaced around it" {
  source = "1. Work\nMow\nPage 1\nDraft\nit.\n2. Fees\nPay\nPage 2\nDraft\nus."
  expect shape(after(source, "Delete Section 1."))
    == ["2 Fees | Pay us.", "Page header or footer | Draft"]
  expect shape(after(source, "Section 1 is amended to read: Rake it."))
    == ["1 Work | Rake it.", "2 Fees | Pay us.", "Page header or footer | Draft"]
}

test "nothing is guessed" {
  expect after(request, "Section 7.4 is deleted.") fails Refusal.no_place
  expect after("{request}\n2.3 Tax", "Section 2.3 is deleted.") fails Refusal.several_places(2)
  expect after(request, "Section 2.1 (last sentence) is deleted.") fails Refusal.unclear_place
  expect after(
    request,
    "Section 2.3 is amended to read: \"Pay us.",
  ) fails Refusal.unclosed_quotation
  expect after(
    request,
    each(
      "Section 2.3 is amended to read:",
      `Section 2.3 is amended to read: ""`,
      "1. Section 2.3 is amended to read:\n2. Thanks.",
      "1. Add the following to the end of Section 2.2:\n2. Thanks.",
      `In Section 2.3, replace "fixed" with "".`,
    ),
  ) fails Refusal.no_new_text
  expect after(
    request,
    "In Section 2.3, replace “{each("fix", "2.3", "")}” with “x”.",
  ) fails Refusal.no_old_words
  expect after(
    request,
    `In Section 2.1, replace "must" with "may".`,
  ) fails Refusal.repeated_old_words(2)
  expect after(
    request,
    `In Section 2.1, replace "Pages" with "Sides".`,
  ) fails Refusal.repeated_old_words(2)
}

test "new text is refused if words follow its closing quotation mark on the same line" {
  head = each("Section 2.3 is amended to read:", "Add the following to the end of Section 2.3:")
  text = each(
    `"Fees" means all charges.`,
    `"Fees" means all "charges"`,
    "“Fees”, in this request, are charges.",
    "‘Fees’ means all charges.",
    `"Phase 2" means the survey.`,
    `"Pay us." Thanks.`,
    `"Pay us"; and`,
    `"Fees": 500`,
    `"Frais" à`,
    "\"Pay us.\nPay soon.\" (Thanks.)",
  )
  expect after(request, "{head}{each(" ", "\n")}{text}") fails Refusal.words_after_quotation
}

test "punctuation may follow the closing mark, and so may words on the next line" {
  mark = each("", ".", ";", ",", " .", ").", "…", " —\u{a0}")
  next = each("", "\nThanks.", "\r\nThanks.", "\rThanks.", "\u{2028}Thanks.", "\nPage 1\nThanks.")
  expect after(request, "Section 2.3 is amended to read:\n\"Pay us\"{mark}{next}")
    == request.replace("Fees must be fixed.", "Pay us")
}

test "inches, an apostrophe and an inner quotation aren't the closing mark" {
  (open, text, close) = each(
    ("\"", `Leave 1" margins.`, "\""),
    ("‘", "Pay the bidders’ fees.", "’"),
    ("“", "The “Fees” are fixed.", "”"),
  )
  expect after(request, "Section 2.3 is amended to read: {open}{text}{close}")
    == request.replace("Fees must be fixed.", text)
  expect after(
    request,
    "Section 2.3 is amended to read: ‘Pay the firm’s fee.",
  ) fails Refusal.unclosed_quotation
}

test "a change of words may have another sentence after it" {
  expect after(request, `In Section 2.3, replace "fixed" with "capped". Thanks.`)
    == request.replace("fixed", "capped")
}
