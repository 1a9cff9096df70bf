import test_tabs { css, role }
import ../rules/earlier_bids { bid_with_headings, bid_with_parts, earlier_bid }
import ../testing/tabs { begin, opened }

with test_tabs

fn saved_copy() -> Text {
  tab = begin("Sign it. Send it. Bids must be blue.")
  tab.type("New owner", "Ana")
  tab.click("Mandatory")
  tab.click("More")
  tab.click("Save a copy to a file")
  tab.downloads()[0].text()
}

test "a saved copy opens in another browser, with its verdicts and owners" {
  text = saved_copy()
  other = opened(text, browser: "colleague")
  expect other.is_visible("1 of 3 decided") and other.count(role(:button, "Ana")) == 1
}

test "a bid that an earlier version saved opens with its verdicts, owners and questions" {
  tab = opened(earlier_bid)
  tab.reload()
  expect tab.is_visible("5 of 5 decided")
  expect tab.texts(css(".count[data-screen=questions]")) == ["2"]
  tab.click("Checklist")
  expect tab.is_visible("5 requirements, 5 met, 4 with no owner")
}

test "so does one that was saved before parts were named" {
  tab = opened(bid_with_parts)
  tab.reload()
  expect tab.is_visible("8 of 8 decided")
  expect tab.texts(css(".count[data-screen=questions]")) == ["2"]
  tab.click("Checklist")
  expect tab.is_visible("8 requirements, 8 met, 7 with no owner")
}

test "so does one that was saved before outer headings counted, and its card shows no new ones" {
  set_time_limit(2m)
  tab = opened(bid_with_headings)
  tab.reload()
  expect tab.is_visible("5 of 6 decided") and tab.texts(css(".difference h4")) == ["Its wording"]
  expect tab.texts(css(".count[data-screen=questions]")) == ["2"]
  for (from, to, shown) in [
    ("4.3 Content", "4.4 Content", "Its wording"),
    ("Optional", "Required", "Its wording, The headings around it"),
  ] {
    tab.click("Amendments")
    tab.click("Edit the current text")
    tab.type("The amended text", tab.value("The amended text").replace(from, to))
    tab.click("See what changes")
    tab.click("Apply it")
    tab.click(css(".source [role=button]", text: "The Consultant shall hold three workshops."))
    expect tab.texts(css(".difference h4")).join(", ") == shown
  }
}

test "a copy that breaks the rules is refused" {
  text = saved_copy()
  broken = text.replace(`"verdict":"mandatory"`, `"verdict":{"repeat":1}`)
  expect broken != text
  other = opened(broken, browser: "colleague")
  expect other.has_text(css(".toast"), "isn't a bid that this page saved")
}

test "the help sheet lists the keys, which do nothing while it's open" {
  tab = begin("Sign it.")
  tab.press("?")
  expect tab.has_text(role(:dialog), "Mandatory")
  tab.press("m")
  tab.click("Close")
  expect tab.is_visible("0 of 1 decided")
}
