import test_tabs { css }
import ../testing/tabs { begin }

with test_tabs

const request = """
  1.1 Bids shall include:
  (a) a local map;
  (b) the form in Annex C.
  1.2 Bids are due May 1.
  1.3 Bids close May 3.
  """

test "her own questions, missing references and conflicts make one letter" {
  tab = begin(request)
  tab.type("Question for the client", "Which scale?")
  tab.click("Mandatory")
  expect tab.value("Question for the client") == ""
  tab.click("Questions")
  tab.click("Ask for it")
  tab.click("See the conflicts")
  tab.click("Ask the client")
  tab.click("Questions")
  expect tab.count(css(".question")) == 3 and not tab.is_visible("Worth asking")
  tab.click("Copy all")
  expect tab.copied() == """
    1. Section 1.2 gives “May 1” for the proposal deadline, but Section 1.3 gives “May 3”. Please confirm which applies.
       Section 1.2: “1.2 Bids are due May 1.”
       Section 1.3: “1.3 Bids close May 3.”

    2. Which scale?
       Section 1.1(a): “1.1 Bids shall include: … (a) a local map;”

    3. We can't find Annex C in the request. Could you send it, or tell us where it is?
       Section 1.1(b): “1.1 Bids shall include: … (b) the form in Annex C.”

    """
}

test "dropping a conflict's question leaves the conflict to settle" {
  tab = begin(request)
  tab.click("Conflicts")
  tab.click("Ask the client")
  tab.click("Questions")
  tab.click("Drop question 1")
  expect tab.is_visible("1 conflict is still to settle.") and not tab.is_visible("Copy all")
}

test "a half-written question outlasts a reload, and is undone in one step" {
  tab = begin(request)
  tab.press("q")
  for key in ["m", "a", "p"] { tab.press(key) }
  tab.click("Undo")
  expect tab.value("Question for the client") == "" and tab.is_disabled("Undo")
  tab.click("Redo")
  tab.reload()
  expect tab.value("Question for the client") == "map" and tab.is_visible("0 of 4 decided")
}

test "dropping one of her questions keeps the others, which can be downloaded" {
  tab = begin(request)
  tab.type("Question for the client", "Which scale?")
  tab.click("Next clause")
  tab.type("Question for the client", "Which form?")
  tab.click("Questions")
  tab.click("Drop question 1")
  tab.click("Download")
  expect tab.downloads()[0].text().lines()
    == ["1. Which form?", "   Section 1.1(b): “1.1 Bids shall include: … (b) the form in Annex C.”"]
}

test "a conflict's question shows both clauses, and background text offers no question" {
  tab = begin(request)
  tab.click("Next clause")
  tab.click("Background")
  tab.click("Conflicts")
  tab.click("Ask the client")
  tab.click("Questions")
  expect tab.texts(css("ol blockquote"))
    == ["1.2 1.2 Bids are due May 1.", "1.3 1.3 Bids close May 3."]
  expect not tab.is_visible("Worth asking")
}
