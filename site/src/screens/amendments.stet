// Taking in an amendment, and the record of those so far.
import icons { Icon }
import router
import widgets/dialog
import ../desk
import ../reading/reader { read_request }
import ../rules/bid { Bid }
import ../rules/document { Document }
import ../rules/scopes { Scope, scopes }
import ../sample/sample
import ./change_list { ChangeList }
import ./files { DocumentField }
import ./links { address }

// The draft is kept here, and not in a view, so that she can look at other screens while she types.
var scope: Scope? = none
var text = ""
var problem: Text? = none

// The amended document, once she has asked to see what it changes.
var proposed: Document? = none

live current_source = desk.bid?.review.document.source else ""

// A draft is for one version of one document.
task drop_draft {
  restart on desk.bid_id, @current_source

  (@scope, @text, @problem, @proposed) = (none, "", none, none)
}

pub view Amendments(bid: Bid) {
  <main class="flow">
    <header>
      <hgroup>
        <h1>"Amendments"</h1>
        <p>"Changed clauses go back in the queue, with those that cite them or depend on them."</p>
      </hgroup>
    </header>
    if @proposed is some(document) {
      <Preview bid={bid} document={document}/>
    } else {
      <Draft document={bid.review.document}/>
      for amendment in bid.amendments.reversed() key amendment.number {
        <section class="stack">
          <h2>"Amendment {amendment.number}"</h2>
          <ChangeList amendment={amendment}/>
        </section>
      }
    }
  </main>
}

view Draft(document: Document) {
  live sections = scopes(document)

  fn is_edited() -> Bool {
    not @text.is_blank() and @text != (@scope?.text(document) else "")
  }

  action start_from(take chosen: Scope?, wording: Text) {
    skip if running

    if is_edited()
        and not await dialog.confirm("Discard the text that you've entered?", accept: "Discard") {
      return
    }

    (@scope, @text, @problem) = (chosen, wording, none)
  }

  fn choose_section(from: Str) {
    chosen = copy @sections.first_where(it => "{it.from}" == from)
    start_from(chosen, chosen?.text(document) else "")
  }

  fn compare() {
    source = if @scope is some(section) { section.replaced(document, @text) } else { copy @text }
    if source.trim() == document.source.trim() {
      @problem = "That's the same as the current text."
    } else if read_request(source) is some(amended) {
      (@proposed, @problem) = (amended, none)
    } else {
      @problem = "Paste the amended text first."
    }
  }

  <form class="stack" on.submit={compare()}>
    <div class="row scope">
      <label>
        "What did the client change?"
        <select
          value={if @scope is some(section) { "{section.from}" } else { "" }}
          on.change={choose_section(value)}
        >
          <option value="">"They reissued the whole request"</option>
          for section in @sections { <option value="{section.from}">{section.title}</option> }
        </select>
      </label>
      <button type="button" class="ghost" on.click={start_from(none, document.source)}>
        <Icon name={icons.pencil}/>
        "Edit the current text"
      </button>
      if sample.amended(document.source) is some(amended) {
        <button type="button" on.click={start_from(none, amended)}>
          "Use the sample's amendment"
        </button>
      }
    </div>
    <DocumentField
      label="The amended text"
      placeholder="Paste the whole request as it now reads. If you have only a notice of changes, pick a section above, or edit the current text."
      text={edit @text}
    >
      <button class="primary">"See what changes"</button>
    </DocumentField>
    if @problem is some(message) { <p class="danger" role="alert">{message}</p> }
  </form>
}

view Preview(bid: Bid, document: Document) {
  live amendment = bid.amended(document).amendments[bid.amendments.size]

  fn apply() {
    desk.amend(@proposed.take() else return)
    router.push(address(:queue))
  }

  <div class="row">
    <h2 tabindex="-1" autofocus>"Amendment {@amendment.number}, before it's applied"</h2>
    <button class="end" on.click={@proposed = none}>"Back to the text"</button>
    <button class="primary" on.click={apply()}>"Apply it"</button>
  </div>
  if @amendment.count(:removed) * 2 > bid.review.size() {
    <p class="alert warning" role="alert">
      "This would remove most of the request. If you pasted a notice of changes, go back and make "
      "them in the current text."
    </p>
  }
  <ChangeList amendment={@amendment}/>
}
