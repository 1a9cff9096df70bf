import test_tabs { css, open_tab }
import ../reading/open_lists { content }
import ../testing/tabs { begin, clause }

with test_tabs

const request = """
  4. Format
  4.1 Bids shall include:
  (a) a plan for:
      (i) summer;
  (b) a price, as in Section 4.2 and Attachment C.
  4.2 Prices
  Prices are scored. We like boats.
  """

test "each item comes up by itself, under its lead-ins" {
  tab = begin(request)
  expect clause(tab) == "(a) a plan for:"
  expect tab.texts(css(".lead-in")) == ["4.1 Bids shall include:"]
  expect tab.texts(css("article mark")) == ["shall"]
  tab.click("Background")
  expect clause(tab) == "(i) summer;" and tab.is_visible("4.1(a)(i) Format")
  expect tab.texts(css(".lead-in")) == ["4.1 Bids shall include:", "(a) a plan for:"]
}

test "a clause comes with what it cites, or says that that's missing" {
  tab = begin(request)
  tab.press("j")
  tab.press("j")
  expect tab.texts(css(".cited p")) == ["4.2 Prices", "Prices are scored.", "We like boats."]
  expect tab.is_visible(
    "Section 4.1(b) refers to Attachment C, which the pasted text doesn't have."
  )
}

test "verdicts are counted and drawn, and last through a reload" {
  tab = begin(request)
  for key in ["m", "m", "s"] { tab.press(key) }
  tab.reload()
  expect tab.texts(css(".tally > *"))
    == ["3 of 4 decided", "2 mandatory", "1 scored", "0 background", "0 repeat"]
  states = [1, 2, 3, 4].map(n => tab.attribute(css(".ticks i:nth-child({n})"), "data-state"))
  expect states == ["mandatory", "mandatory", "scored", "open"]
  expect tab.texts(css(".count[data-screen=queue]")) == ["1"]
  tab.press("b")
  expect tab.is_visible("The queue is clear")
}

test "a skipped clause comes round again" {
  tab = begin(request)
  tab.click("Next clause")
  for _ in 0..3 { tab.press("m") }
  expect clause(tab) == "(a) a plan for:"
}

test "undo goes back to the clause, and redo goes on" {
  tab = begin(request)
  tab.press("s")
  tab.click("Undo")
  expect clause(tab) == "(a) a plan for:" and tab.is_visible("0 of 4 decided")
  expect tab.is_disabled("Undo")
  tab.click("Redo")
  expect clause(tab) == "(i) summer;" and tab.is_visible("1 of 4 decided")
}

test "undo reaches back just 100 steps" {
  set_time_limit(5m)
  tab = begin(List.filled_by(102, n => "1.{n + 1} Crew {n} shall wash the deck.").join("\n"))
  for _ in 0..102 { tab.press("m") }
  expect tab.is_visible("102 of 102 decided")
  for _ in 0..100 { tab.click("Undo") }
  expect tab.is_disabled("Undo") and tab.is_visible("2 of 102 decided")
  expect clause(tab) == "1.3 Crew 2 shall wash the deck."
}

test "a double click or a held key gives only one verdict" {
  tab = begin(request)
  tab.double_click("Mandatory")
  tab.key_down("b")
  tab.key_repeat("b")
  tab.key_up("b")
  expect tab.is_visible("2 of 4 decided")
}

test "two tabs work on one bid, and neither can undo the other's verdict" {
  first = begin(request)
  second = open_tab(first.address())
  first.press("m")
  second.press("s")
  expect first.is_visible("2 of 4 decided") and first.is_disabled("Undo")
  expect second.is_visible("1 mandatory") and second.is_visible("1 scored")
}

test "the request is highlighted by verdict, and any sentence in it can be given one" {
  tab = begin(request)
  tab.press("s")
  tab.click(css(".source span", text: "We like boats."))
  expect clause(tab) == "We like boats."
  tab.press("m")
  expect tab.texts(css(".source [data-state=mandatory]")) == ["We like boats."]
  expect tab.texts(css(".source [data-state=scored]")) == ["(a) a plan for:"]
  expect tab.texts(css(".source [aria-current=true]")) == ["(i) summer;"]
  expect tab.is_visible("2 of 5 decided")
}

test "on a phone, the request opens in a sheet" {
  tab = begin(request)
  tab.resize(390, 800)
  tab.click("Show in the request")
  tab.click(css(".source span", text: "We like boats."))
  expect clause(tab) == "We like boats." and tab.count(css("dialog")) == 0
}

test "a new owner is kept if she goes straight to a verdict, and then has a key" {
  tab = begin(request)
  tab.type("New owner", "Sam")
  tab.click("Mandatory")
  expect tab.attribute("Sam", "aria-pressed") == "false" and tab.value("New owner") == ""
  tab.press("1")
  expect tab.attribute("Sam", "aria-pressed") == "true"
  tab.press("k")
  expect tab.attribute("Sam", "aria-pressed") == "true"
  tab.click("Sam")
  expect tab.attribute("Sam", "aria-pressed") == "false"
}

test "a name's letters aren't verdicts, and its case doesn't make a second person" {
  tab = begin(request)
  tab.press("o")
  for key in ["S", "a", "m", "enter", "j", "o", "s", "a", "m", "enter"] { tab.press(key) }
  expect tab.count(css(".owners button")) == 1 and tab.attribute("Sam", "aria-pressed") == "true"
  expect tab.is_visible("0 of 4 decided")
}

test "after a verdict, she can go back and give the clause an owner" {
  tab = begin(request)
  tab.press("m")
  expect tab.is_visible("You marked 4.1(a) mandatory, with no owner.")
  tab.click("Go back to it")
  tab.type("New owner", "Sam")
  tab.click("Next clause")
  expect tab.is_visible("You marked 4.1(a) mandatory, for Sam.")
}

test "page breaks show in the request, where a header can be taken in hand" {
  tab = begin("Page 1\nNo faxes\nSign it.\nPage 2\nNo faxes\nSeal it.")
  expect tab.texts(css("#source small")) == ["Page 1", "No faxes", "Page 2", "No faxes"]
  tab.click(css("#source small:last-child span"))
  expect clause(tab) == "No faxes"
}

test "a sentence under an item comes up with the list's lead-in and the item, and is listed so" {
  tab = begin(content)
  for _ in 0..3 { tab.press("m") }
  expect clause(tab) == "Three public clients, with telephone numbers."
  expect tab.texts(css(".lead-in")) == ["Each proposal must include:", "B. References"]
  expect tab.is_visible("4.2(B) Content") and tab.has_text(css(".why"), "written under an item")
  tab.press("m")
  tab.click("Checklist")
  expect tab.texts(css(".requirement p")).last_items(2) == [
    "Each proposal must include: … B. References",
    "Three public clients, with telephone numbers.",
  ]
}

test "an item comes with all that it and its lead-in cite, and a cited item with its own lead-in" {
  tab = begin("""
    1.1 Bids shall follow Section 2.1 and include:
    (a) a price, as in Section 2.2(a) and Section 2.3.
    2.1 We use ink.
    2.2 We read:
    (a) maps;
    (b) charts.
    2.3 We pay monthly.
    """)
  tab.press("j")
  expect clause(tab) == "(a) a price, as in Section 2.2(a) and Section 2.3."
  expect tab.texts(css(".cited p"))
    == ["2.1 We use ink.", "2.2 We read:", "(a) maps;", "2.3 We pay monthly."]
}
