import test_tabs { css, role }
import ../testing/tabs { begin, clause }

with test_tabs

const request = """
  1.1 Send two copies.
  1.2 The cover letter must be signed.
  1.3 Your cover letter shall be signed.
  """

test "a repeat is picked from the checklist, with the likeliest first" {
  tab = begin(request)
  for key in ["m", "m", "r"] { tab.press(key) }
  expect tab.texts(css("[role=option] b")) == ["1.2", "1.1"]
  tab.type("Search the checklist", "copies")
  tab.press("enter")
  tab.press("k")
  expect tab.is_visible("Repeat of 1.1")
}

test "a likely repeat is pointed out, and comes back if its original leaves the checklist" {
  tab = begin(request)
  tab.press("m")
  expect not tab.is_visible("It's a repeat")
  tab.press("m")
  tab.click("It's a repeat")
  expect tab.is_visible("The queue is clear")
  for key in ["k", "k", "b"] { tab.press(key) }
  expect clause(tab) == "1.3 Your cover letter shall be signed."
}

test "with nothing on the checklist, nothing can be a repeat" {
  tab = begin(request)
  tab.click("Repeat")
  expect tab.has_text(role(:dialog), "Nothing else is on the checklist yet.")
  tab.click("Cancel")
  expect tab.is_visible("0 of 3 decided")
}
