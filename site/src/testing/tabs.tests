// Helpers for the tests that drive the page.
import test_tabs { BrowserTab, css, open_tab }
import ../desk { Screen }

// Opens the page and pastes a request into it.
pub fn begin(request: Str) -> BrowserTab {
  tab = open_tab("/")
  tab.paste("The client's request", request)
  tab.type("Name of the bid", "Ferries")
  tab.click("Find the obligations")
  tab
}

// Opens the page, and a saved copy of a bid in it.
pub fn opened(saved: Str, browser: Str = "hers") -> BrowserTab {
  tab = open_tab("/", browser: browser)
  tab.add_file("Ferries.json", "application/json", saved.bytes)
  tab.type(css(".saved-copy input"), "Ferries.json")
  tab
}

// The quote of the clause in hand.
pub fn clause(tab: BrowserTab) -> Text { tab.texts(css("article blockquote")).join("") }

// The count beside a screen's link, or "" if it has none.
pub fn count_on(tab: BrowserTab, screen: Screen) -> Text {
  tab.texts(css(".count[data-screen={screen.name}]")).join("")
}
