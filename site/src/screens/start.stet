// The first screen: paste a request, try the sample, or go back to a saved bid.
import icons { Icon }
import json
import unicode
import uploads
import widgets/dialog
import widgets/toasts
import ../desk
import ../reading/reader { read_request }
import ../rules/bid { Bid }
import ../rules/review { Review }
import ../sample/sample { sample_bid }
import ./files { DocumentField }

pub view Start() {
  <main class="start">
    <header>
      <div>
        <h1>"Is this a " <mark>"requirement?"</mark></h1>
        <p>
          "One overlooked sentence can lose a bid. Paste the client's request, and go through its "
          "obligations one at a time. You end with a compliance checklist in the client's own "
          "words, and a list of questions to send back."
        </p>
        <button class="primary" on.click={desk.add(sample_bid())}>
          "Try it on a sample"
          <Icon name={icons.arrow_right}/>
        </button>
      </div>
      <Specimen/>
    </header>
    if not desk.bid_id.is_empty() {
      <p class="alert warning" role="alert">
        "That bid isn't in this browser. Bids stay on the device where they were pasted."
      </p>
    }
    if desk.is_incomplete {
      <p class="alert warning" role="alert">
        "Some of what's saved in this browser couldn't be read."
      </p>
    }
    if not desk.bids.is_empty() { <SavedBids/> }
    <div class="stack"><NewBid/><SavedCopy/></div>
  </main>
}

// A picture of the idea: one sentence, three obligations.
view Specimen() {
  <figure class="paper" aria-hidden="true">
    <b>"4.1 Contents"</b>
    <p>"Each proposal " <u>"shall"</u> " include:"</p>
    <p class="item">
      <span data-state="mandatory">"(a) a signed cover letter;"</span>
      <small data-state="mandatory">"Mandatory · Priya"</small>
    </p>
    <p class="item">
      <span data-state="scored">"(b) a plan for each task;"</span>
      <small data-state="scored">"Scored · Tomás"</small>
    </p>
    <p class="item">
      <span data-state="open">"(c) résumés, as in Section 4.2."</span>
      <small data-state="open">"Reopened"</small>
    </p>
    <b>"4.2 Page limits"</b>
    <p>"Résumés must not exceed " <del>"three"</del> " " <ins>"two"</ins> " pages."</p>
  </figure>
}

view NewBid() {
  var name = ""
  var text = ""
  var is_missing_text = false

  fn begin() {
    document = read_request(@text) else {
      @is_missing_text = true
      return
    }

    title = if @name.is_blank() { unicode.truncate(document.wording(0), 60) } else { @name.trim() }
    desk.add(Bid {
      name: if title.is_empty() { "Untitled" } else { title },
      review: Review(document),
    })
  }

  <form class="stack" on.submit={begin()}>
    <h2>"Start on a request"</h2>
    <DocumentField
      label="The client's request"
      placeholder="Paste the whole request here, straight from the PDF or the Word file."
      text={@text}
      on.write={@text = value}
    >
      <input aria-label="Name of the bid" placeholder="Name it (optional)" value={edit @name}/>
      <button class="primary">"Find the obligations"</button>
    </DocumentField>
    if @is_missing_text and read_request(@text) is none {
      <p class="danger" role="alert">"Paste the request's text first."</p>
    }
  </form>
}

view SavedCopy() {
  action open(file: File) {
    skip if running

    if await Files.read_text(file) is some(text) and json.try_decode<Bid>(text) is some(bid) {
      desk.add(bid)
    } else {
      toasts.show("That file isn't a bid that this page saved, or it's damaged.", kind: :error)
    }
  }

  <p class="saved-copy muted">
    "Nothing is sent anywhere. Your work is saved in this browser. "
    <uploads.FileButton
      class="link"
      accept=".json"
      multiple={false}
      on.files={if value.first() is some(file) { open(file) }}
    >
      "Open a saved copy"
    </uploads.FileButton>
  </p>
}

view SavedBids() {
  action delete(id: Text, name: Text) {
    skip if running

    detail = "Its verdicts, owners and questions go with it. This can't be undone."
    if await dialog.confirm("Delete “{name}”?", detail, accept: "Delete", is_destructive: true) {
      desk.remove(id)
    }
  }

  <section class="stack">
    <h2>"Your bids"</h2>
    <ul class="list" tabindex="-1">
      for id in desk.bids.keys().sorted_by(id => (desk.bids.get(id)?.name else "", id)) {
        bid = desk.bids.get(id) else continue
        queue = bid.review.queue()
        <li>
          <div>
            <a href="?bid={id}">{bid.name}</a>
            <small>"{queue.count(it => not bid.review.is_open(it))} of {queue.size} decided"</small>
          </div>
          <button class="ghost icon" aria-label="Delete {bid.name}" on.click={delete(id, bid.name)}>
            <Icon name={icons.trash_2}/>
          </button>
        </li>
      }
    </ul>
  </section>
}
