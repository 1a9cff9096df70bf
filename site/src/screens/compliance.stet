// The compliance checklist.
import browser
import icons { Icon }
import extra/data_table { DataTable }
import ../desk
import ../findings
import ../rules/bid { Bid }
import ../rules/matrix { Row, as_csv, no_owner, rows }
import ../rules/review { Review }
import ./links { ClauseLink }
import ./loose_ends { LooseEnds }
import ./quote { Chain, Quote }

const columns = [
  data_table.column("order", "Section", width: 160, searchable: false),
  data_table.column("quote", "Requirement", sortable: false, also_shows: ["lead_in", "section"]),
  data_table.column("kind", "Verdict", filter: true, width: 110),
  data_table.column("owner", "Owner", filter: true, width: 160),
  data_table.column("status", "Status", filter: true, width: 110),
  data_table.column("location", "Answered in", width: 200),
]

pub view Checklist(bid: Bid) {
  live listed = rows(bid, findings.conflicts)
  live table = data_table.table(@listed, row => "{row.clause}", columns, is_paged: false)

  <main class="flow">
    <header>
      <hgroup>
        <h1>"Compliance checklist"</h1>
        <p role="status">{summary(@listed)}</p>
      </hgroup>
      if not @listed.is_empty() {
        <div class="row actions">
          <button on.click={Window.print()}><Icon name={icons.printer}/>"Print"</button>
          <button
            class="primary"
            on.click={Files.download(File([as_csv(@listed)], "{bid.name} checklist.csv"))}
          >
            <Icon name={icons.download}/>
            "Download for Excel"
          </button>
        </div>
      }
    </header>
    <LooseEnds review={bid.review}/>
    if @listed.is_empty() {
      <p class="empty">"Each clause that you mark mandatory or scored is listed here."</p>
    } else {
      <DataTable table={@table} label="Checklist" class="checklist sheet-table">
        view cell(row, field) { <Cell review={bid.review} row={row} field={field}/> }
      </DataTable>
    }
  </main>
}

fn summary(listed: [Row]) -> Text {
  met = listed.count(row => row.status == "Met")
  unowned = listed.count(row => row.owner == no_owner)
  "{listed.size.with_noun("requirement", "requirements")}, {met} met, {unowned} with no owner"
}

// Leaving a location's field takes it, and then a filter or a sort may move the rows from under the
// pointer. So a press on a row's link or tick doesn't leave the field until it has become a click.
fn is_typing() -> Bool { desk.typed_location is not none }

view Cell(review: Review, row: Row, field: Str) {
  mark = review.marks.get(row.clause) else return
  label = review.document.clauses[row.clause].place.label()

  match field {
    "order" => <span on.mousedown={if is_typing() { event.prevent_default() }}>
      <ClauseLink document={review.document} index={row.clause}/>
    </span>
    "quote" => <div class="requirement">
      lead_ins = review.document.clauses[row.clause].lead_ins
      if not lead_ins.is_empty() {
        <p class="quote muted"><Chain document={review.document} clauses={lead_ins}/></p>
      }
      <p class="quote exact"><Quote document={review.document} index={row.clause}/></p>
      for at, note in row.notes key at { <small>{note}</small> }
    </div>
    "kind" => <span class="badge" data-state={mark.latest_kind()?.name}>{row.kind}</span>
    "owner" => <select
      aria-label="Owner of {label}"
      class.unowned={mark.owner.is_empty()}
      value={mark.owner}
      on.change={desk.assign(row.clause, value)}
    >
      <option value="">{no_owner}</option>
      for name in desk.team { <option value={name}>{name}</option> }
    </select>
    "location" => <Location row={row} label={label}/>
    else => if mark.verdict is none {
      <span class="badge" data-state="open">{row.status}</span>
    } else {
      <Tick row={row} label={label} is_done={mark.is_done}/>
    }
  }
}

view Tick(row: Row, label: Str, is_done: Bool) {
  // A click here first takes the location that she was typing, which may tick the box. It has to do
  // what she meant when she pressed, or it would untick the box and clear that location.
  var meant: Bool? = none

  fn set_done(is_checked: Bool) {
    if is_typing() {
      desk.keep_location()
      Window.focus("met-{row.clause}")
    }

    desk.set_done(row.clause, @meant.take() else is_checked)
  }

  <label
    on.pointerdown={@meant = not is_done}
    on.mousedown={if is_typing() { event.prevent_default() }}
    on.keydown={@meant = none}
  >
    <input
      id="met-{row.clause}"
      type="checkbox"
      aria-label="Met {label}"
      checked={is_done}
      on.change={set_done(checked)}
    />
    {row.status}
  </label>
}

view Location(row: Row, label: Str) {
  live text = if desk.typed_location is some(typed) and typed.clause == row.clause {
    typed.text
  } else {
    row.location
  }

  <div class="location" id="location-{row.clause}" tabindex="-1">
    // Enter leaves the field, so that the keys for Undo are the page's again.
    <input
      aria-label="Answered in, for {label}"
      placeholder="Section and page"
      autocomplete="off"
      enterkeyhint="done"
      value={@text}
      on.input={desk.type_location(row.clause, value)}
      on.blur={desk.keep_location()}
      on.keydown.enter={Window.focus("location-{row.clause}")}
      on.keydown.escape={desk.drop_location()}
    />
    // On paper, a field would cut off a long location.
    <span class="printed">{row.location}</span>
    if row.status == "To do" and not row.location.is_empty() {
      <small>"Given before it was reopened. Tick it if it still holds."</small>
    }
  </div>
}
