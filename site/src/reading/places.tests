import ../testing/requests { request }
import ./names { name_of }
import ./reader { outline_of }

// The text of each place that a name could mean.
fn places(source: Str, written: Str) -> List<Text> {
  name = name_of(written) else panic("that's no name")
  outline = outline_of(source, names_parts: name.path.any(is_part)) else panic("there's no text")
  extents_of(outline, name)
    .filter(it => has_title(outline, it, name))
    .map(it => Text(source[outline.quoted(it.first).from..outline.quoted(it.last).to]))
}

pub const parts = """
  Part 1 Instructions
  1.1 Copies
  Bidders must send two copies.
  1.2 Language
  Bids must be in English.
  Part 2 Services
  1.1 Surveys
  The Consultant shall survey 400 residents.
  1.2 Workshops
  The Consultant shall hold two workshops.
  """

test "a place covers all that's under it, and nothing after it" {
  expect places(request, "Section 2.3") == ["2.3 Price\nFees must be fixed."]
  expect places(
    request,
    each("Section 2.2(b)", "SECTION 2.2(B)", "2.2.b", "item (b)", "Section 2.2 (b)"),
  ) == ["(b) A work plan."]
  [whole] = places(request, "Section 2") else panic("it's not one place")
  expect whole.starts_with("2. Proposals") and whole.ends_with("Fees must be fixed.")
  expect places(request, each("Section 7.4", "Section 2.2(d)", "Attachment B", "Part 2")) == []
}

test "a number that's used twice is two places" {
  expect places(parts, "Section 1.1").size == 2
  expect places("1.1 Mow it.\n1.1 Rake it.", "Section 1.1").size == 2
  expect places("1. Work\nSend:\n(a) A map.\nKeep:\n(a) A key.", "Section 1(a)").size == 2
  expect places("1. Work\nSend:\n1. A map.\n2. A key.\n\n2. Fees\nPay.", "Item 2").size == 2
}

test "a named part is the only one looked in, even if no two parts share a number" {
  expect places(parts, "Section 1.1 of Part 2")
    == ["1.1 Surveys\nThe Consultant shall survey 400 residents."]
  source = "Part 1 Rules\n1.1 Sign it.\nPart 2 Work\n2.1 Mow it."
  expect places(source, "Section 1.1 of Part 2") == []
  expect places(source, "Part 2") == ["Part 2 Work\n2.1 Mow it."]
}

test "an attachment has its own sections and parts, and doesn't stand for one that's missing" {
  source =
    "1. Work\nMow it.\nExhibit A Forms\n1. Tax\nPay it.\nExhibit A-1 Bank\nName it.\nExhibit B Map"
  expect places(source, "Section 1") == ["1. Work\nMow it."]
  expect places(source, "Exhibit A, Section 1") == ["1. Tax\nPay it."]
  expect places(source, "Exhibit A")
    == ["Exhibit A Forms\n1. Tax\nPay it.\nExhibit A-1 Bank\nName it."]
  expect places(source, "Exhibit B-1") == []
}

test "a section takes in those that it's around, and leaves the next one's heading" {
  source = "SECTION III WORK\n3.1 Mow it.\n3.2 Rake it.\nSECTION IV FEES\n4.1 Pay us."
  expect places(source, "Section III") == ["SECTION III WORK\n3.1 Mow it.\n3.2 Rake it."]
  expect places("1. Work\nMow it.\n\nPART TWO\n2. Fees\nPay.", "Section 1") == ["1. Work\nMow it."]
}

test "an item and a section with one number are told apart by how they're written" {
  source = "2. Bids\nSend:\n(1) A map.\n(2) A key.\n2.1 Fees\nPay."
  expect places(source, "Section 2(1)") == ["(1) A map."]
  expect places(source, "Section 2.1") == ["2.1 Fees\nPay."]
}

test "other words in a name have to be the place's title" {
  expect places(
    request,
    each("Section 2.3 (Price)", "Section 2.3, Price", "Section 2.2(c) (References)"),
  ).size == 1
  expect places(
    request,
    each("Section 2.1 (last sentence)", "Sections 2.1 and 2.3", "Section 2.1 of Addendum 1"),
  ) == []
}
