import ../testing/bids { open_wordings, review_of, swept_quotes }
import ./basis { wordings }

test "a lead-in with no list under it is swept" {
  expect swept_quotes(review_of("Bids must follow:\nSection 1 Terms\nWe pay."))
    .has("Bids must follow:")
}

test "a table's row that looks like a line of the contents page is swept" {
  source = "1.1 Work\t2\n1.2 Fees ..... 3\n\n1.1 WORK\n1.1.1 Bound copies\t10\n1.1.2 Sign it."
  expect swept_quotes(review_of(source)) == ["1.1 WORK", "1.1.1 Bound copies\t10"]
}

fn cards(source: Str) -> List<Text> {
  review = review_of(source)
  stretches(review).map(it => "{it.title}: {wordings(review.document, it.clauses).join(" / ")}")
}

test "a heading goes with the next text, or else with the last, and has no tick of its own" {
  expect cards("1. Work\nSign it.\n2. Fees\nNone.\n3. Law\nOurs.\n4. End\nSend it.")
    == ["2 Fees: Work / Fees / None.", "3 Law: Law / Ours. / End"]
  expect cards("1. Work\n{"We mow. ".repeat(longest_stretch)}\n2. End").size == 1
  expect cards("1. Work\n{"We mow. ".repeat(longest_stretch + 1)}").size == 2
  expect cards("1.1 Work\nPage 1\nDraft\n1.2 Fees\nPage 2\nDraft")
    == ["1.1 Work: Work / Fees", "Page header or footer: Draft"]
}

test "a table of scores with dots is queued under its lead-in, and is swept if it has none" {
  rows: List<Text> = ["5.1 Approach ........ 40", "5.2 Price ........ 60"]
  source = "5. Evaluation\n#\n{rows.join("\n")}\n6. Award"
  expect open_wordings(review_of(source.replace("#", "Bids are scored on:")))
    == ["Approach ........ 40", "Price ........ 60"]
  expect swept_quotes(review_of(source.replace("#\n", "")))
    == ["5. Evaluation", rows[0], rows[1], "6. Award"]
}

const leaders: List<Text> = [" ........ ", "…… ", " . . . . ", "\t", "      "]

type Leader = Int where 0 <= it < leaders.size

// The claims leave out page marks, so this says which lines may be one.
test "a row that ends in a number is left out only if it lists a heading that comes later" (
  leader: Leader,
  has_contents: Bool,
  is_last: Bool,
) {
  number = each("5.#", "5.1.#", "Section #", "#.")
  lead_in =
    each("", "We look at these.\n", "Bids are scored on:\n", "Bids must have the following.\n")

  // One row has the title of a real section.
  rows = List.filled_by(2, at => {
    "{number.replace("#", "{at + 1}")} {["Approach", "Price"][at]}{leaders[leader]}{40 + at}"
  })

  contents = if has_contents {
    "4.1 Aims{leaders[leader]}2\n4.2 Price{leaders[leader]}3\n\n"
  } else {
    ""
  }

  (sections, table) =
    ("4.1 Aims\nWe sail.\n4.2 Price\nWe pay.\n", "5.0 Scores\n{lead_in}{rows.join("\n")}\n")
  review =
    review_of(if is_last { "{contents}{sections}{table}" } else { "{contents}{table}{sections}" })
  queued = review.queue().map(index => Text(review.document.quote(index)))
  shown = queued + swept_quotes(review)
  expect rows.all(row => shown.has(row))
    and not shown.any(it => it.ends_with("2") or it.ends_with("3"))
  if lead_in.ends_with(":\n") and number != "Section #" { expect rows.all(row => queued.has(row)) }
}
