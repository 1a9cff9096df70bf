// Taking in an amendment, and the record of those so far.
import icons { Icon }
import router
import ../desk
import ../reading/reader { with_request }
import ../rules/bid { Bid }
import ../rules/document { Document, on_one_line }
import ../rules/drafts { Draft }
import ../rules/notices { Objection, objection_to, offered_name }
import ../rules/scopes { scopes }
import ../sample/sample
import ./change_list { ChangeList }
import ./files { DocumentField, may_discard }
import ./links { address }
import ./notice { NoticePreview, NoticeRecord }

var problem: Text? = none

// The amended document, once she has asked to see what it changes.
var proposed: Document? = none

// Whether she has asked to see what a notice does.
var shows_notice = false

live current_source = desk.bid?.review.document.source else ""

// Ticking an instruction is part of the preview, and doesn't end it.
live previewed_draft = Draft { ..desk.draft, unticked: [] }

// A preview is of one draft, for one version of one document.
task drop_preview {
  restart on desk.bid_id, @current_source, @previewed_draft

  (@problem, @proposed, @shows_notice) = (none, none, false)
}

fn apply(take document: Document) {
  (@proposed, @shows_notice) = (none, false)
  desk.amend(document)
  router.push(address(:queue))
}

fn notice_name(document: Document) -> Text { desk.draft.name else offered_name(document) }

table advice_on(objection: Objection) -> Str {
  :no_text   => "Paste the notice first."
  :no_name   => "Give the notice a name."
  :used_name => "An earlier notice has that name. Give this one another."
}

pub view Amendments(bid: Bid) {
  <main class="flow">
    <header>
      <hgroup>
        <h1>"Amendments"</h1>
        <p>"Changed clauses go back in the queue, with those that cite them or depend on them."</p>
      </hgroup>
    </header>
    if @proposed is some(document) {
      <Preview bid={bid} document={document}/>
    } else if @shows_notice {
      <NoticePreview
        bid={bid}
        name={notice_name(bid.review.document)}
        text={desk.draft.text}
        unticked={desk.draft.unticked}
        on.untick={desk.set_draft(Draft { ..desk.draft, unticked: value })}
        on.back={@shows_notice = false}
        on.apply={if @shows_notice { apply(value) }}
      />
    } else {
      <DraftForm document={bid.review.document}/>
      for amendment in bid.amendments.reversed() key amendment.number {
        <section class="stack">
          <h2>{amendment.title()}</h2>
          if bid.review.document.notices.first_where(it => it.name == amendment.notice)
              is some(notice) {
            <NoticeRecord notice={notice}/>
          }
          <ChangeList amendment={amendment}/>
        </section>
      }
    }
  </main>
}

view DraftForm(document: Document) {
  live sections = scopes(document)
  live scope = desk.draft.scope_among(document, @sections)

  action start_from(take fresh: Draft) {
    skip if running

    if desk.draft.is_edited() and not await may_discard() { return }
    desk.set_draft(fresh)
  }

  fn choose_section(from: Str) {
    if from == "notice" {
      // She may have pasted the notice already, unless her draft begins as the request does.
      is_pasted = desk.draft.section is none
        and not desk.draft.text.starts_with(document.request().first_chars(200))
      if is_pasted {
        return desk.set_draft(Draft { ..desk.draft, is_notice: true })
      }

      return start_from(Draft { is_notice: true })
    }

    chosen = @sections.first_where(it => "{it.from}" == from)
    start_from(if chosen is some(section) { Draft.of_section(document, section) } else { Draft {} })
  }

  fn compare() {
    if desk.draft.is_notice {
      objection = objection_to(document, notice_name(document), desk.draft.text)
      (@problem, @shows_notice) = (objection.map(it => Text(advice_on(it))), objection is none)
      return
    }

    if desk.draft.section is not none and @scope is none {
      @problem = "The section has changed since you began. Copy your text, and pick it again."
      return
    }

    text = desk.draft.text
    source = if @scope is some(section) { section.replaced(document, text) } else { copy text }
    if source.trim() == document.request().trim() {
      @problem = "That's the same as the current text."
    } else if not on_one_line(source).is_empty()
        and with_request(document, source) is some(amended) {
      (@proposed, @problem) = (amended, none)
    } else {
      @problem = "Paste the amended text first."
    }
  }

  <form class="stack" on.submit={compare()}>
    <div class="row scope">
      <label>
        "What did the client change?"
        <select
          value={
            if desk.draft.is_notice {
              "notice"
            } else if @scope is some(section) {
              "{section.from}"
            } else {
              ""
            }
          }
          on.change={choose_section(value)}
        >
          <option value="">"They reissued the whole request"</option>
          <option value="notice">"They sent a notice of changes"</option>
          for section in @sections { <option value="{section.from}">{section.title}</option> }
        </select>
      </label>
      if desk.draft.is_notice {
        <label>
          "Name of the notice"
          <input
            value={notice_name(document)}
            on.input={desk.set_draft(Draft { ..desk.draft, name: value })}
          />
        </label>
      } else {
        <button type="button" class="ghost" on.click={choose_section("notice")}>
          <Icon name={icons.mail}/>
          "Paste a notice"
        </button>
        <button
          type="button"
          class="ghost"
          on.click={start_from(Draft { text: document.request() })}
        >
          <Icon name={icons.pencil}/>
          "Edit the current text"
        </button>
        if sample.amended(document.request()) is some(amended) {
          <button type="button" on.click={start_from(Draft { text: amended })}>
            "Use the sample's amendment"
          </button>
        }
      }
    </div>
    <DocumentField
      label={if desk.draft.is_notice { "The notice" } else { "The amended text" }}
      placeholder={
        if desk.draft.is_notice {
          "Paste the notice as the client sent it, with its changes and any questions and answers."
        } else {
          "Paste the whole request as it now reads. Or else paste a notice, pick a section above, or edit the current text."
        }
      }
      text={desk.draft.text}
      on.write={desk.set_draft(Draft { ..desk.draft, text: value, unticked: [] })}
    >
      <button class="primary">"See what changes"</button>
    </DocumentField>
    if @problem is some(message) { <p class="danger" role="alert">{message}</p> }
  </form>
}

view Preview(bid: Bid, document: Document) {
  live amendment = bid.amended(document).amendments[bid.amendments.size]

  <div class="row">
    <h2 tabindex="-1" autofocus>"Amendment {@amendment.number}, before it's applied"</h2>
    <button class="end" on.click={@proposed = none}>"Back to the text"</button>
    <button class="primary" on.click={apply(@proposed.take() else return)}>"Apply it"</button>
  </div>
  if @amendment.count(:removed) * 2
      > bid.review.document.clauses.count(it => not it.is_in_notice()) {
    <p class="alert warning" role="alert">
      "This would remove most of the request. If you pasted a notice of changes, go back and "
      "press “Paste a notice”."
    </p>
  }
  <ChangeList amendment={@amendment}/>
}
