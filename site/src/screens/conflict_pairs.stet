// The page limits and dates that disagree, side by side.
import fields
import icons { Icon }
import extra/data_table
import ../desk
import ../findings
import ../reading/figures { Figure }
import ../rules/bid { Bid }
import ../rules/conflicts { Conflict, Ruling, figure_text, ruling_label, subject_of }
import ../rules/document { Document, Span }
import ../rules/groups { Group, large_groups }
import ./links { ClauseLink, address }
import ./quote { Quote }

pub view Conflicts(bid: Bid) {
  <main class="flow" tabindex="-1">
    <header>
      <hgroup>
        <h1>"Conflicts"</h1>
        <p>
          "Where the request gives two page limits, or two dates, for what seems to be one thing."
        </p>
      </hgroup>
    </header>
    if findings.conflicts.is_empty() {
      <p class="empty">"No page limits or dates were found to disagree."</p>
    }
    for group in large_groups(findings.conflicts, bid.rulings) { <DismissAll group={group}/> }
    for conflict in findings.conflicts row_height 230 {
      <Pair
        document={bid.review.document}
        conflict={conflict}
        ruling={bid.rulings.get(conflict.id)}
      />
    }
    if not findings.figures.is_empty() { <AllFigures document={bid.review.document}/> }
  </main>
}

fn capitalized(text: Str) -> Text {
  "{text.first_bytes(1).upper_ascii()}{text[text.first_bytes(1).size..]}"
}

view DismissAll(group: Group) {
  label = "Mark all {group.count.with_commas()} “Not a conflict”"

  <p class="note dismiss-all" data-state="open">
    <span><b>{capitalized(group.subject)}</b>" has many pairs to settle."</span>
    <button
      aria-label="{label}: {group.subject}"
      on.click={desk.dismiss_all(findings.conflicts, group.subject)}
    >
      {label}
    </button>
  </p>
}

view Pair(document: Document, conflict: Conflict, ruling: Ruling?) {
  <article class="pair stack" aria-label={conflict.subject()}>
    <h2>
      {capitalized(conflict.subject())}
      if ruling is none { <span class="badge" data-state="open">"To settle"</span> }
    </h2>
    <div class="sides">
      <Side document={document} figure={conflict.first} is_overruled={ruling == :second_governs}/>
      <span class="versus" aria-hidden="true">"≠"</span>
      <Side document={document} figure={conflict.second} is_overruled={ruling == :first_governs}/>
    </div>
    <div class="row" role="group" aria-label="Ruling">
      for choice in Ruling.all {
        <button
          aria-pressed={ruling == choice}
          on.click={desk.rule(conflict.id, if ruling == choice { none } else { choice })}
        >
          {ruling_label(document, conflict, choice)}
        </button>
      }
    </div>
  </article>
}

view Side(document: Document, figure: Figure, is_overruled: Bool) {
  <div class="side paper" class.overruled={is_overruled}>
    <ClauseLink document={document} index={figure.clause}/>
    for lead_in in document.clauses[figure.clause].lead_ins key lead_in {
      <p class="muted"><Quote document={document} index={lead_in}/></p>
    }
    <p>
      <Quote
        document={document}
        index={figure.clause}
        marked={[Span { from: figure.from, to: figure.to }]}
      />
    </p>
  </div>
}

data FigureRow { position: Size, subject: Text, figure: Text, clause: Size }
FigureRow is fields.Fields

const columns = [
  data_table.column("subject", "For", sortable: false),
  data_table.column("figure", "It says", sortable: false),
  data_table.column("section", "In", has_data: false),
]

fn figure_rows(document: Document, figures: [Figure]) -> List<FigureRow> {
  rows = List.filled_by(figures.size, position => FigureRow {
    position,
    subject: capitalized(subject_of(figures[position])),
    figure: figure_text(document, figures[position]),
    clause: figures[position].clause,
  })

  rows.sorted_by(row => row.subject)
}

view AllFigures(document: Document) {
  live rows = figure_rows(document, findings.figures)
  live table = data_table.table(@rows, row => "{row.position}", columns, is_paged: false)

  <section>
    <h2>"Every limit and date that was found"</h2>
    <p class="muted">
      "The page can only guess what each is for, so look for a clash that it has missed."
    </p>
    <data_table.Table table={@table} label="Limits and dates" class="figures sheet-table">
      view cell(row, field) {
        match field {
          "subject" => "{row.subject}"
          "figure" => <b class="quote">{row.figure}</b>
          else => <ClauseLink document={document} index={row.clause}/>
        }
      }
    </data_table.Table>
  </section>
}

// Tells someone who's looking at a clause that another disagrees with it.
pub view ConflictNotes(bid: Bid, index: Size) {
  document = bid.review.document

  for conflict in findings.conflicts if conflict.involves(index) {
    ruling = bid.rulings.get(conflict.id)
    if ruling == :no_conflict { continue }
    other = conflict.other_than(index)
    <p class="note" data-state="open">
      <Icon name={icons.triangle_alert}/>
      <span>
        "{document.clauses[other.clause].place.name()} says "
        <q class="quote">{figure_text(document, other)}</q>
        "."
      </span>
      <a href={address(:conflicts)}>
        {if ruling is some(made) { ruling_label(document, conflict, made) } else { "Settle it" }}
      </a>
    </p>
  }
}
