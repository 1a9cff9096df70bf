import test_tabs { css, in_row }
import ../app { begin }
import ./queue { clause }

with test_tabs

const request = """
  1. Format
  Bids must be signed. We like boats. A stapled bid is void.
  2. Fees
  Bids shall include:
  (a) a price.
  3. Parking
  It's free.
  """

test "the sweep has just the text that isn't queued, and keeps it after it's been read" {
  tab = begin(request)
  tab.click("Sweep")
  unflagged: List<Text> = ["We like boats.", "A stapled bid is void.", "It's free."]
  expect tab.texts(css("li p")) == unflagged and tab.is_visible("3 sentences to read")
  expect tab.texts(css("article h2")) == ["1 Format", "3 Parking"]
  tab.click("Read 1 Format")
  expect tab.is_visible("1 sentence to read")
  tab.click("Read 3 Parking")
  expect tab.is_visible("All read") and tab.texts(css("li p")) == unflagged
}

test "a sentence that's found in the sweep joins the queue, unless she takes it back" {
  tab = begin(request)
  for key in ["m", "m"] { tab.press(key) }
  tab.click("Sweep")
  tab.click(in_row("We like boats.", "Queue it"))
  tab.click(in_row("A stapled bid is void.", "Queue it"))
  tab.click(in_row("We like boats.", "Queued"))
  tab.click("1 clause is waiting in the queue.")
  expect clause(tab) == "A stapled bid is void." and tab.is_visible("You added this to the queue.")
}

test "a heading with nothing under it is swept, in case it's an obligation" {
  tab = begin("4. Rules\n4.1 No Late Bids\n4.2 Signing\nSign in ink.")
  tab.click("Sweep")
  expect tab.texts(css("li p")) == ["4.1 No Late Bids"]
}

test "a running header is swept once, even from inside sentences, and can go on the checklist" {
  tab = begin("""
    Bids must go to the
    Page 1 of 3
    No faxes
    City Clerk, and the
    Page 2 of 3
    No faxes
    Mayor.
    """)
  expect clause(tab)
    == "Bids must go to the Page 1 of 3 No faxes City Clerk, and the Page 2 of 3 No faxes Mayor."
  tab.press("b")
  tab.click("Sweep")
  expect tab.texts(css("li p")) == ["No faxes"]
  tab.click("Queue it")
  tab.click("1 clause is waiting in the queue.")
  tab.press("m")
  tab.click("Checklist")
  expect tab.texts(css(".exact")) == ["No faxes"]
  expect tab.texts(css("tbody a")) == ["Page header or footer"]
}
