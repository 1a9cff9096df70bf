import ../testing/bids { read }
import ../testing/requests { Scrap, text_from }
import ./document { on_one_line }

test "a section takes in its subsections and its lists, and nothing after them" {
  document = read("1. Work\n1.1 You must:\n(a) mow.\n1.2 Rake it.\n\n2. Fees\nNone.\n")
  found = scopes(document)
  expect found.map(it => Text(it.text(document))) == [
    "1. Work\n1.1 You must:\n(a) mow.\n1.2 Rake it.",
    "1.1 You must:\n(a) mow.",
    "1.2 Rake it.",
    "2. Fees\nNone.",
  ]
  expect found[1].replaced(document, "1.1 Rest.\n")
    == "1. Work\n1.1 Rest.\n1.2 Rake it.\n\n2. Fees\nNone.\n"
}

test "headings with no numbers are sections too" {
  document = read("WORK\nMow it.\n\nFEES\nNone.")
  expect scopes(document).map(it => Text(it.text(document))) == ["WORK\nMow it.", "FEES\nNone."]
}

test "the last section runs to the end, and not to a header that's before it" {
  document = read("Page 1\nDraft\nMow it.\nPage 2\nDraft\n\nFEES\nNone.")
  expect scopes(document).map(it => Text(it.text(document))) == ["FEES\nNone."]
}

test "any section that's put back as it was leaves the request as it was" (picks: List<Scrap>) {
  document = read("{text_from(picks)}\n9.1 End.")
  for scope in scopes(document) {
    expect on_one_line(scope.replaced(document, scope.text(document)))
      == on_one_line(document.source)
  }
}
