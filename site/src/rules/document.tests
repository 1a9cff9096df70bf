fn divided(source: Str, starts: [Size]) -> Document? {
  Document.of(source, starts.map(start => Clause { start }))
}

test "a clause runs to the start of the next, and is quoted as it was written" {
  document = divided("One  is\nwrapped. Two.\n", [0, 17]) else panic("that's a division")
  expect document.quote(0) == "One  is\nwrapped."
  expect document.wording(0) == "One is wrapped."
  expect document.quote(1) == "Two."
}

test "the wording leaves out the marker" {
  document = Document.of("(a)\u{a0}a plan", [Clause { start: 0, marker: "(a)" }])
  expect document?.wording(0) == "a plan"
}

test "clauses that would lose, repeat or split text are refused" {
  expect divided("abc", []) is none
  expect divided("abc", [1]) is none
  expect divided("abc", [0, 2, 1]) is none
  expect divided("abc", [0, 3]) is none
  expect divided("é", [0, 1]) is none
}

test "a page break or a running line can't lie outside its text" {
  expect Document.of("abc", [Clause { start: 0, page_breaks: [Span { from: 1, to: 4 }] }]) is none
  expect Document.of("éa", [Clause { start: 0, page_breaks: [Span { from: 1, to: 2 }] }]) is none
  expect Document.of("abc", [Clause { start: 0, end: 1 }]) is none
  expect Document.of("abc", [Clause { start: 0 }, Clause { start: 1, end: 4 }]) is none
  expect Document.of("abc", [Clause { start: 0 }, Clause { start: 1, end: 2 }, Clause { start: 2 }])
    is none
}

test "a clause can't refer to one that isn't there" {
  expect Document.of("abc", [Clause { start: 0, lead_ins: [0] }]) is none
  citations = [Citation { label: "Section 2", targets: [1] }]
  expect Document.of("abc", [Clause { start: 0, citations }]) is none
}

expect Place { path: ["4", "2", "(b)"], heading: "Limits" }.title() == "4.2(b) Limits"
expect Place { path: ["Attachment B", "1"] }.title() == "Attachment B, 1"
expect Place { path: ["(a)"], heading: "Scope" }.title() == "Scope (a)"
expect Place { heading: "Scope" }.title() == "Scope"
expect Place {}.title() == "Opening text"

// The claims on amendments compare wordings, so they'd miss a change that the wording leaves out.
const words: List<Text> = [
  "not", "Not", "30", "3.0", "-3", "$3", "3%", "(a)", "é", "e", ";", ".", "“a”", "and/or", "≤",
]

const gaps: List<Text> = [" ", "  ", "\n", "\r\n", "\t", "\u{a0}", "\u{c}"]

type WordPick = Int where 0 <= it < words.size
type GapPick = Int where 0 <= it < gaps.size

test "a wording has each word and sign as it was written, and loses only the marker and the layout" (
  picks: List<(GapPick, WordPick, Bool)>,
) {
  marker = each("", "(a)")
  var source = Text(marker), page_breaks = List<Span>()
  for (gap, word, has_break) in picks {
    source.add("{gaps[gap]}{words[word]}")
    if not has_break { continue }
    from = source.size
    source.add("\nPage 3 of 30\n")
    page_breaks.push(Span { from, to: source.size })
  }

  document = Document.of("{source} end", [Clause { start: 0, marker, page_breaks }])
  expect document?.wording(0) == (picks.map(it => words[it.1]) + ["end"]).join(" ")
}

test "a long clause is quoted and worded to its end" {
  source = "{"Bids must be signed, ".repeat(500)}unless late."
  document = divided(source, [0]) else panic("that's a division")
  expect document.quote(0) == source and document.wording(0) == source
}
