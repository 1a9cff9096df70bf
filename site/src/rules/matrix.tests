import ../testing/bids { met }

const scraps: List<Text> = [
  "plan", " ", ",", ";", "\"", "'", "\n", "\r\n", "\t", "-", "+", "=", "@", "4.10", "é", "“",
]

type Scrap = Int where 0 <= it < scraps.size
type Cell = List<Scrap> where it.size <= 6

fn text_of(cell: Cell) -> Text { cell.map(pick => scraps[pick]).join("") }

test "any rows read back from the download, each cell in its column" (
  drawn: List<(Cell, Cell, Cell, Cell, Cell)>,
) {
  listed = drawn.map(((section, lead_in, quote, owner, location)) => Row {
    clause: 0,
    order: "",
    section: text_of(section),
    lead_in: text_of(lead_in),
    quote: text_of(quote),
    kind: "Scored",
    owner: text_of(owner),
    status: "Reopened",
    notes: ["One.", "Two."],
    location: text_of(location),
  })

  lines = csv.rows(as_csv(listed), ',')
  expect lines[0]
    == ["Section", "Lead-in", "Requirement", "Verdict", "Owner", "Status", "Notes", "Answered in"]
  expect lines.size == listed.size + 1
  for at, row in listed {
    expect lines[at + 1].map(cell => csv.unescape_formula(cell)) == [
      row.section,
      row.lead_in,
      row.quote,
      "Scored",
      row.owner,
      "Reopened",
      "One. Two.",
      row.location,
    ]

    // Excel would run such a cell.
    expect not lines[at + 1].any(cell => cell.starts_with("=") or cell.starts_with("@"))
  }
}

test "a location is guarded where Excel would run it, or take it for a number or a date" {
  (typed, written) = each(
    ("Tab 3, p. 12", "Tab 3, p. 12"),
    ("12", "12"),
    ("=Fee form, “Total”", "'=Fee form, “Total”"),
    ("+Annex", "'+Annex"),
    ("- see Tab 2", "'- see Tab 2"),
    ("@Tab 2", "'@Tab 2"),
    ("4.10", "'4.10"),
    ("3-4", "'3-4"),
  )
  var bid = met("Sign it.")
  bid.review.locate(0, typed)
  expect csv.rows(as_csv(rows(bid, [])), ',')[1].last() == written
}
