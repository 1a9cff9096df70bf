import ../testing/bids { cited_wordings, entry_sections, met, open_wordings, reissued, review_of }

const two_parts = """
  PART 1 – INSTRUCTIONS
  1. Timetable
  1.1 Tenders must arrive by noon.
  2. Submission
  2.1 Tenders must be signed.
  PART 2 – SPECIFICATION
  1. Staff
  1.1 The Supplier shall name a manager.
  2. Services
  2.1 The Supplier shall deliver six workshops.
  2.2 The Supplier shall report on the workshops in paragraph 2.1.
  2.3 Reports shall be signed as in paragraph 2.1 of Part 1.
  """

test "where two parts use the same number, every section names its part" {
  expect entry_sections(two_parts) == [
    "Part 1, 1.1 Timetable",
    "Part 1, 2.1 Submission",
    "Part 2, 1.1 Staff",
    "Part 2, 2.1 Services",
    "Part 2, 2.2 Services",
    "Part 2, 2.3 Services",
  ]
}

test "a citation means the clause in the part that it names, or else in its own" {
  expect cited_wordings(two_parts, "The Supplier shall report")
    == ["The Supplier shall deliver six workshops."]
  expect cited_wordings(two_parts, "Reports") == ["Tenders must be signed."]
}

test "an amendment to one part reopens nothing in another that doesn't cite it" {
  bid = met(two_parts)
  expect open_wordings(reissued(bid, "six", "eight").review) == [
    "The Supplier shall deliver eight workshops.",
    "The Supplier shall report on the workshops in paragraph 2.1.",
  ]
  expect open_wordings(reissued(bid, "must be signed", "must be signed in ink").review)
    == ["Tenders must be signed in ink.", "Reports shall be signed as in paragraph 2.1 of Part 1."]
}

test "where no number is used in two parts, sections don't name them" {
  expect entry_sections("""
    PART 1 – INSTRUCTIONS
    1.1 Tenders must arrive by noon.
    PART 2 – SPECIFICATION
    2.1 The Supplier shall deliver six workshops.
    """)
    == ["1.1 INSTRUCTIONS", "2.1 SPECIFICATION"]
}

table Naming | heading: Str     | labels: List<Text> {
  numbered   | "PART @ – TERMS" | ["1", "2", "3"]
  lettered   | "Part @: Terms"  | ["A", "B", "C"]
  roman      | "## Part @"      | ["I", "II", "III"]
}

// The ways to cite a paragraph, with # for its number and @ for its part.
table Citing   | text: Str {
  plain        | "paragraph #"
  bare         | "#"
  of_part      | "paragraph # of Part @"
  in_part      | "Section # in Part @"
  bracketed    | "clause # (Part @)"
  after_comma  | "paragraph #, Part @"
  with_title   | "paragraph # (Terms) of Part @"
  part_first   | "Part @, paragraph #"
  part_no_stop | "Part @ Section #"
  as_listed    | "Part @, #"
}

type PartIndex = Int where 0 <= it < 3
type Number = Int where 1 <= it <= 3

test "in any parts, no two clauses share a section, and a citation finds just what it means" (
  naming: Naming,
  used: List<(PartIndex, Number)>,
  citing: Citing,
  citing_part: PartIndex,
  named_part: PartIndex,
  cited_number: Number,
) {
  // The first two parts both have a 4.1.
  clauses = used.map(((part, number)) => (Int(part), Int(number))) + [(0, 4), (1, 4)]
  reference = citing.text.replace("#", "{cited_number}.1").replace("@", naming.labels[named_part])
  var source = "", sections = List<Text>(), meant = List<Text>()
  for part, label in naming.labels {
    source.add("{naming.heading.replace("@", label)}\n")
    for number in 1..=4 {
      if not clauses.has((part, number)) { continue }
      wording = "Crew {part}{number} shall row."
      source.add("{number}.1 {wording}\n")
      sections.push("Part {label}, {number}.1")
      is_meant = if citing.text.has('@') {
        part == named_part
      } else {
        part == citing_part or not clauses.has((citing_part, cited_number))
      }

      if number == cited_number and is_meant { meant.push(wording) }
    }

    if part == citing_part { source.add("5.1 We do as in {reference}.\n") }
  }

  review = review_of(source)
  expect review.queue().map(index => review.document.clauses[index].place.label()) == sections
  expect cited_wordings(source, "We do") == meant
}

test "parts are named whether they number headings, paragraphs or letters" {
  (text, number) = each(
    ("1. Work\nSign it.", ", 1 Work"),
    ("A. Work\nSign it.", ", A Work"),
    ("1. Sign it.", "(1) TERMS"),
  )
  expect entry_sections("PART 1 TERMS\n{text}\nPART 2 TERMS\n{text}")
    == ["Part 1{number}", "Part 2{number}"]
}

test "two parts that only have lists with the same letters aren't named" {
  expect entry_sections("PART 1\nSend:\n(a) a map.\n1.1 Sign it.\nPART 2\nSend:\n(a) a key.")
    == ["1(a)", "1.1", "2(a)"]
}

test "a list of the parts doesn't begin them" {
  listed = "Part 1 – Instructions\nPart 2 – Specification\n"
  source = each(
    "CONTENTS\n{listed}{two_parts}",
    "CONTENTS\n{listed.replace("\n", " ..... 3\n")}{two_parts}",
    two_parts.replace("2. Submission", "We have two parts.\n{listed}2. Submission"),
    two_parts.replace("2. Submission", "We have:\nPart A – Maps\nPart B – Keys\n2. Submission"),
  )
  expect entry_sections(source) == entry_sections(two_parts)
}

const with_exhibit = """
  PART 1
  1.1 Sign it.
  Exhibit A
  Part 1
  1.1 Send a map.
  Part 2
  1.1 Send a key.
  1.2 We mean paragraph 1.1 of Part 1.
  PART 3
  3.1 You see paragraph 1.1 of Part 2 of Exhibit A.
  """

test "an exhibit may have parts of its own" {
  expect entry_sections(with_exhibit)
    == ["Part 1, 1.1", "Exhibit A, Part 1, 1.1", "Exhibit A, Part 2, 1.1"]
  expect cited_wordings(with_exhibit, "We mean") == ["Send a map."]
  expect cited_wordings(with_exhibit, "You see") == ["Send a key."]
}

// What a sentence in a third part cites, each as "label: how many clauses".
fn labels(sentence: Str) -> List<Text> {
  document = review_of("{two_parts}\nPART 3 – TERMS\n{sentence}").document
  document.clauses[document.size() - 1].citations.map(it => "{it.label}: {it.targets.size}")
}

test "a citation of several parts says which is which, and a range keeps to each" {
  expect labels("See paragraph 2.1.") == ["Part 1, Paragraph 2.1: 1", "Part 2, Paragraph 2.1: 1"]
  expect labels("See paragraphs 1.1 to 2.1.")
    == ["Part 1, Paragraph 1.1 to 2.1: 3", "Part 2, Paragraph 1.1 to 2.1: 3"]
  expect labels("See Part 1, Section 1, Part 2, Section 2.")
    == ["Part 1, Section 1: 2", "Part 2, Section 2: 4"]
}

test "a whole part can be cited, and a clause that its part doesn't have is missing" {
  expect labels("See Part 2.") == ["Part 2: 7"]
  expect labels("As in Part 2, 1.5 million come.") == ["Part 2: 7"]
  expect labels("See Parts 1 and 2.") == ["Part 1: 5", "Part 2: 7"]
  expect labels("See Part 1, Section 2 of Part 2.") == ["Part 1: 5", "Part 2, Section 2: 4"]
  expect labels("See paragraph 2.3 of Part 1.") == ["Part 1, Paragraph 2.3: 0"]
  expect labels("See Section 2 of Part 1 of the Housing Act.") == []
}

test "a citation that names a part means just that clause, even where sections don't name theirs" {
  opening = "PART 1\n1.1 Sign it.\n1.2 Seal it.\nPART 2\n2.1 We mean"
  reference = each("paragraph 1.1 of Part 1", "Part 1, paragraph 1.1")
  expect cited_wordings("{opening} {reference}.", "We mean") == ["Sign it."]
}
