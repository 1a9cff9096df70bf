const scraps: List<Text> = [
  "plan", " ", ",", ";", "\"", "'", "\n", "\r\n", "\t", "-", "+", "=", "@", "4.10", "é", "“",
]

type Scrap = Int where 0 <= it < 16
type Cell = List<Scrap> where it.size <= 6

fn text_of(cell: Cell) -> Text { cell.map(pick => scraps[pick]).join("") }

test "any rows read back from the download, each cell in its column" (
  drawn: List<(Cell, Cell, Cell, Cell)>,
) {
  listed = drawn.map(((section, lead_in, quote, owner)) => Row {
    clause: 0,
    order: "",
    section: text_of(section),
    lead_in: text_of(lead_in),
    quote: text_of(quote),
    kind: "Scored",
    owner: text_of(owner),
    status: "Reopened",
    notes: ["One.", "Two."],
  })

  lines = csv.rows(as_csv(listed), ',')
  expect lines[0] == ["Section", "Lead-in", "Requirement", "Verdict", "Owner", "Status", "Notes"]
  expect lines.size == listed.size + 1
  for at, row in listed {
    expect lines[at + 1].map(cell => csv.unescape_formula(cell))
      == [row.section, row.lead_in, row.quote, "Scored", row.owner, "Reopened", "One. Two."]

    // Excel would run such a cell.
    expect not lines[at + 1].any(cell => cell.starts_with("=") or cell.starts_with("@"))
  }
}
