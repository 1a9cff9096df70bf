import test_tabs { BrowserTab, css }
import ../testing/tabs { begin }

with test_tabs

// There's a page break in a lead-in, in an item, and in a sentence that's cited and not queued.
const request = """
  1. Reports
  Bids must go to the
  Page 1 of 12
  City Clerk with:
  (a) a plan of at most 25
  Page 2 of 12
  pages, as in Section 2.
  2. Limits
  The plan must not exceed 20 pages. We send it to the
  Page 3 of 12
  Mayor.
  """

// Each page number that shows is faint, and nothing else is.
fn expect_faint(tab: BrowserTab, pages: [Int]) {
  faint = tab.texts(css(".page-break"))
  expect faint == pages.map(page => "Page {page} of 12")
  expect tab.screen().split_text(" of 12").list().size - 1 == faint.size
}

test "a page break inside a quote is faint wherever the quote is shown, and the quote stays exact" {
  tab = begin(request)

  // The card has a lead-in, an item and what that cites. The request is beside it.
  expect_faint(tab, [1, 2, 3, 1, 2, 3])
  expect tab.texts(css("article blockquote"))
    == ["(a) a plan of at most 25 Page 2 of 12 pages, as in Section 2."]
  tab.press("r")
  expect tab.texts(css("dialog .page-break")) == ["Page 2 of 12"]
  tab.click("Cancel")
  tab.press("m")
  tab.click("Conflicts")
  expect_faint(tab, [1, 2])
  expect tab.texts(css(".pair mark")) == ["25", "pages", "20 pages"]
  tab.click("Ask the client")
  tab.click("Questions")
  expect_faint(tab, [1, 2])
  tab.click("Sweep")
  expect_faint(tab, [3])
  tab.click("Checklist")
  expect_faint(tab, [1, 2])
  expect tab.texts(css(".requirement p")) == [
    "Bids must go to the Page 1 of 12 City Clerk with:",
    "(a) a plan of at most 25 Page 2 of 12 pages, as in Section 2.",
  ]
}
