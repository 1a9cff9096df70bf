// Links between the screens of the open bid. They use only the query string, so that any host of
// plain files can serve the page.
import ../desk { Screen }
import ../rules/document { Document }

pub fn address(screen: Screen) -> Href { "?bid={desk.bid_id}&screen={screen.name}" }

// A clause's section, as a link that takes it in hand.
pub view ClauseLink(document: Document, index: Size) {
  <a class="clause-link" href={address(:queue)} on.click={desk.choose(index)}>
    {document.clauses[index].place.title()}
  </a>
}
