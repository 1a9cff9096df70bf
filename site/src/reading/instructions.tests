// An instruction as "action path / quoted words | what's left", or "" if there's none.
fn reading(text: Str) -> Text {
  head = head_at(text, 0) else return ""
  parts = ["{head.action.name} {head.name.path.join(">")}"] + head.name.other_words + head.quoted
  "{parts.join(" / ")} |{text[head.end..]}"
}

const known: List<(Text, Text)> = [
  ("Section 2.3 is deleted.", "delete 2>3"),
  ("Delete Section 2.3.", "delete 2>3"),
  ("Section 2.3 is hereby deleted in its entirety.", "delete 2>3"),
  ("Delete Section 2.3, in its entirety.", "delete 2>3"),
  ("Section 2.3 is deleted and replaced with the following:", "replace 2>3"),
  ("Section 2.3 is hereby deleted in its entirety and replaced with the following:", "replace 2>3"),
  ("Section 2.3 is amended in its entirety to read:", "replace 2>3"),
  ("Section 2.3 is revised to read as follows:", "replace 2>3"),
  ("Delete Section 2.3 and replace it with:", "replace 2>3"),
  ("Add the following to the end of Section 2.3:", "append 2>3"),
  (`In Section 2.3, replace "a b" with "c".`, "swap 2>3 / a b / c"),
  ("In Section 2.3 replace “a” with “the “c” d”.", "swap 2>3 / a / the “c” d"),
  (`Replace "20" with "25" in Section 2.3.`, "swap 2>3 / 20 / 25"),
  ("Section 1.1 of Part 2 is deleted.", "delete Part 2>1>1"),
  ("Delete Section 1.1 of Part 2.", "delete Part 2>1>1"),
  ("Part 2, Section 1.1 is deleted.", "delete Part 2>1>1"),
  ("Delete Sec. 2 of Attachment B.", "delete Attachment B>2"),
  ("Delete Attachment No. 2.", "delete Attachment 2"),
  ("Delete item (c) of Section 2.2.", "delete 2>2>(c)"),
  ("Item 3 of Section 2.2 is deleted.", "delete 2>2>(3)"),
  ("§2.2(c) of the RFP is deleted.", "delete 2>2>(c)"),
  ("Section 2.2 (a) is deleted.", "delete 2>2>(a)"),
  ("Delete Section 2.3 (Price).", "delete 2>3 / price"),
  ("Section 3 (Scope of Work) is deleted.", "delete 3 / scope / work"),
]

test "each form is read, in any capitals and wherever it wraps" {
  (text, expected) = known[each(0..known.size)]
  cased = each(text, text.upper_ascii(), text.lower_ascii())
  for at, byte in " {cased}".bytes {
    if byte != ' ' { continue }
    wrapped = if at == 0 { copy cased } else { "{cased[..at - 1]}\n{cased[at..]}" }
    expect reading("{wrapped}\nMore.").lower_ascii() == "{expected} |\nMore.".lower_ascii()
  }
}

test "an instruction ends with its sentence, or with its line" {
  expect reading("Section 2.3 is deleted. Ignore it.") == "delete 2>3 | Ignore it."
  expect reading("Delete Section 2.3\nDelete Section 2.1") == "delete 2>3 |\nDelete Section 2.1"
  expect reading(`Section 2.3 is amended to read "Pay."`) == `replace 2>3 | "Pay."`
  expect reading(`In Section 2.1, replace "a" with "b."`) == "swap 2>1 / a / b |"
  expect reading(`In Section 2.1, replace "a." with "b."`) == "swap 2>1 / a. / b. |"
  expect reading("Section 2.3 is replaced with the following\nSection 2.3 Fees")
    == "replace 2>3 |\nSection 2.3 Fees"
  expect reading(`In Section 2.1, replace "a" with`) == "swap 2>1 / a |"
}

test "a sentence that says more or less than an instruction isn't one" {
  expect reading(
    each(
      "Section 2.3 is deleted from the scoring.",
      "Section 2.3 is deleted\nonly for small firms.",
      "Section 2.3 is not deleted.",
      "Section 2.3 is deleted?",
      "Section 2.3 says when a file is deleted.",
      "The last sentence of Section 2.3 is deleted.",
      "Section 2.3 is deleted and replaced with\nAttachment C.",
      "Section 2.3 Price\nSection 2.3 is deleted.",
      `In Section 2.1, replace "a" with "b" and "c" with "d".`,
      `In Section 2.1, replace "a" with "b" wherever it appears.`,
      "Section 2.3 is replaced with the\nPrice Form.",
      "2.4 Old Files are deleted.",
      "Delete it.",
      "",
    )
  ) == ""
}

test "words that may narrow or widen a name are kept, to check against the place's title" {
  expect reading("Section 2.1 (last sentence) is deleted.") == "delete 2>1 / last / sentence |"
  expect reading("Sections 2.1 and 2.3 are deleted.") == "delete 2>1 / and / 2.3 |"
  expect reading("Delete Section 4 and Appendix A.") == "delete 4 / and / A |"
}

test "inches and apostrophes don't close a quotation" {
  expect reading(`In Section 1, replace "1" wide" with "2" wide".`)
    == `swap 1 / 1" wide / 2" wide |`
  expect reading("In Section 1, replace ‘bidders’ fees’ with ‘the firm’s fee’.")
    == "swap 1 / bidders’ fees / the firm’s fee |"
}

test "no text stops the reading of an instruction" (text: Text) {
  _ = head_at(each("", "Delete Section 2", "In Section 1, replace \"") + text, 0)
}
