import test_tabs { css, in_row }
import ../testing/tabs { begin, clause }

with test_tabs

const request = """
  1. Format
  Bids must be signed. We like boats. A stapled bid is void.
  2. Fees
  Bids shall include:
  (a) a price.
  3. Parking
  It's free.
  """

test "the sweep has just the text that isn't queued, and keeps it after it's been read" {
  tab = begin(request)
  tab.click("Sweep")
  unflagged: List<Text> = [
    "1. Format",
    "We like boats.",
    "A stapled bid is void.",
    "2. Fees",
    "3. Parking",
    "It's free.",
  ]
  expect tab.texts(css("li p")) == unflagged and tab.is_visible("6 sentences to read")
  expect tab.texts(css("article h2")) == ["1 Format", "3 Parking"]
  tab.click("Read 1 Format")
  expect tab.is_visible("3 sentences to read")
  tab.click("Read 3 Parking")
  expect tab.is_visible("All read") and tab.texts(css("li p")) == unflagged
}

test "a sentence that's found in the sweep joins the queue, unless she takes it back" {
  tab = begin(request)
  for key in ["m", "m"] { tab.press(key) }
  tab.click("Sweep")
  tab.click(in_row("We like boats.", "Queue it"))
  tab.click(in_row("A stapled bid is void.", "Queue it"))
  tab.click(in_row("We like boats.", "Queued"))
  tab.click("1 clause is waiting in the queue.")
  expect clause(tab) == "A stapled bid is void." and tab.is_visible("You added this to the queue.")
}

test "a heading with nothing under it is swept, in case it's an obligation" {
  tab = begin("4. Rules\n4.1 No Late Bids\n4.2 Signing\nSign in ink.")
  tab.click("Sweep")
  expect tab.texts(css("li p")) == ["4. Rules", "4.1 No Late Bids", "4.2 Signing"]
}

test "a running header is swept once, even from inside sentences, and can go on the checklist" {
  tab = begin("""
    Bids must go to the
    Page 1 of 3
    No faxes
    City Clerk, and the
    Page 2 of 3
    No faxes
    Mayor.
    """)
  expect clause(tab)
    == "Bids must go to the Page 1 of 3 No faxes City Clerk, and the Page 2 of 3 No faxes Mayor."
  tab.press("b")
  tab.click("Sweep")
  expect tab.texts(css("li p")) == ["No faxes"]
  tab.click("Queue it")
  tab.click("1 clause is waiting in the queue.")
  tab.press("m")
  tab.click("Checklist")
  expect tab.texts(css(".exact")) == ["No faxes"]
  expect tab.texts(css("tbody a")) == ["Page header or footer"]
}

const with_headings = """
  4.3 Submittal
  Proposals must be sealed.

  NO FAXED OR EMAILED PROPOSALS

  Proposals must be signed.

  4.5 Bond
  4.5.1 Bid bond required with every proposal
  4.5.2 The bond must name the City.
  """

test "an obligation that looks like a heading can be queued from the sweep, and is then listed" {
  lines: List<Text> = [
    "NO FAXED OR EMAILED PROPOSALS",
    "4.5.1 Bid bond required with every proposal",
  ]
  tab = begin(with_headings)
  for _ in 0..3 { tab.press("b") }
  tab.click("Sweep")
  expect lines.all(line => tab.texts(css("li p")).has(line))
  for line in lines { tab.click(in_row(line, "Queue it")) }
  tab.click("2 clauses are waiting in the queue.")
  for _ in lines { tab.press("m") }
  tab.click("Checklist")
  expect tab.texts(css(".exact")) == lines
  expect tab.texts(css("tbody a"))
    == ["4.3 NO FAXED OR EMAILED PROPOSALS", "4.5.1 Bid bond required with every proposal"]
}

test "the page doesn't say that all has been read while a heading is unread or newly reworded" {
  all_done = "Every sentence has been decided or read, and every conflict has a ruling."
  tab = begin(with_headings)
  for _ in 0..3 { tab.press("m") }
  expect not tab.is_visible(all_done)
  tab.click("Sweep")
  tab.click(css("article input"))
  expect tab.is_visible("All read")
  tab.click("Checklist")
  expect tab.is_visible(all_done)
  tab.click("Amendments")
  tab.paste(
    "The amended text",
    with_headings.replace("bond required", "bond of ten percent required"),
  )
  tab.click("See what changes")
  tab.click("Apply it")
  expect not tab.is_visible(all_done)
  tab.click("Sweep 1 sentence")
  expect tab.texts(css("article:not(.swept) li p"))
    .has("4.5.1 Bid bond of ten percent required with every proposal")
}
