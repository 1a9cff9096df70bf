// Taking in an amendment, and the record of those so far.
import icons { Icon }
import router
import ../desk
import ../reading/reader { read_request }
import ../rules/bid { Bid }
import ../rules/document { Document }
import ../rules/drafts { Draft }
import ../rules/scopes { scopes }
import ../sample/sample
import ./change_list { ChangeList }
import ./files { DocumentField, may_discard }
import ./links { address }

var problem: Text? = none

// The amended document, once she has asked to see what it changes.
var proposed: Document? = none

live current_source = desk.bid?.review.document.source else ""

// A preview is of one draft, for one version of one document.
task drop_preview {
  restart on desk.bid_id, @current_source, desk.draft

  (@problem, @proposed) = (none, none)
}

pub view Amendments(bid: Bid) {
  <main class="flow">
    <header>
      <hgroup>
        <h1>"Amendments"</h1>
        <p>"Changed clauses go back in the queue, with those that cite them or depend on them."</p>
      </hgroup>
    </header>
    if @proposed is some(document) {
      <Preview bid={bid} document={document}/>
    } else {
      <DraftForm document={bid.review.document}/>
      for amendment in bid.amendments.reversed() key amendment.number {
        <section class="stack">
          <h2>"Amendment {amendment.number}"</h2>
          <ChangeList amendment={amendment}/>
        </section>
      }
    }
  </main>
}

view DraftForm(document: Document) {
  live sections = scopes(document)
  live scope = desk.draft.scope_among(document, @sections)

  action start_from(take fresh: Draft) {
    skip if running

    if desk.draft.is_edited() and not await may_discard() { return }
    desk.set_draft(fresh)
  }

  fn choose_section(from: Str) {
    chosen = @sections.first_where(it => "{it.from}" == from)
    start_from(if chosen is some(section) { Draft.of_section(document, section) } else { Draft {} })
  }

  fn compare() {
    if desk.draft.section is not none and @scope is none {
      @problem = "The section has changed since you began. Copy your text, and pick it again."
      return
    }

    text = desk.draft.text
    source = if @scope is some(section) { section.replaced(document, text) } else { copy text }
    if source.trim() == document.source.trim() {
      @problem = "That's the same as the current text."
    } else if read_request(source) is some(amended) {
      (@proposed, @problem) = (amended, none)
    } else {
      @problem = "Paste the amended text first."
    }
  }

  <form class="stack" on.submit={compare()}>
    <div class="row scope">
      <label>
        "What did the client change?"
        <select
          value={if @scope is some(section) { "{section.from}" } else { "" }}
          on.change={choose_section(value)}
        >
          <option value="">"They reissued the whole request"</option>
          for section in @sections { <option value="{section.from}">{section.title}</option> }
        </select>
      </label>
      <button type="button" class="ghost" on.click={start_from(Draft { text: document.source })}>
        <Icon name={icons.pencil}/>
        "Edit the current text"
      </button>
      if sample.amended(document.source) is some(amended) {
        <button type="button" on.click={start_from(Draft { text: amended })}>
          "Use the sample's amendment"
        </button>
      }
    </div>
    <DocumentField
      label="The amended text"
      placeholder="Paste the whole request as it now reads. If you have only a notice of changes, pick a section above, or edit the current text."
      text={desk.draft.text}
      on.write={desk.set_draft(Draft { ..desk.draft, text: value })}
    >
      <button class="primary">"See what changes"</button>
    </DocumentField>
    if @problem is some(message) { <p class="danger" role="alert">{message}</p> }
  </form>
}

view Preview(bid: Bid, document: Document) {
  live amendment = bid.amended(document).amendments[bid.amendments.size]

  fn apply() {
    desk.amend(@proposed.take() else return)
    router.push(address(:queue))
  }

  <div class="row">
    <h2 tabindex="-1" autofocus>"Amendment {@amendment.number}, before it's applied"</h2>
    <button class="end" on.click={@proposed = none}>"Back to the text"</button>
    <button class="primary" on.click={apply()}>"Apply it"</button>
  </div>
  if @amendment.count(:removed) * 2 > bid.review.size() {
    <p class="alert warning" role="alert">
      "This would remove most of the request. If you pasted a notice of changes, go back and make "
      "them in the current text."
    </p>
  }
  <ChangeList amendment={@amendment}/>
}
