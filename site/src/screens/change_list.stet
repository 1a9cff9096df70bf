// What an amendment changed, word by word.
import icons { Icon }
import extra/diff_view
import extra/prose_diff
import ../reading/boxes { empty_box, ticked_box }
import ../rules/basis { Basis, basis_of }
import ../rules/bid { Bid }
import ../rules/changes { Amendment, Change }

view Redline(before: Str, after: Str) {
  <diff_view.Prose
    class="quote redline"
    before={paragraphs(with_box(before, after))}
    after={paragraphs(with_box(after, before))}
  />
}

// An empty box is no part of a wording, but it's shown beside the ticked one.
fn with_box(text: Str, other: Str) -> Text {
  is_empty_box =
    other.starts_with(ticked_box) and not (text.is_empty() or text.starts_with(ticked_box))
  if is_empty_box { "{empty_box} {text}" } else { text }
}

fn paragraphs(text: Str) -> List<prose_diff.Paragraph> {
  if text.is_empty() { [] } else { prose_diff.from_text(text) }
}

pub view ChangeList(amendment: Amendment) {
  <dl class="stats">
    <div><dt>"Verdicts reopened"</dt><dd>{amendment.reopened_count()}</dd></div>
    <div><dt>"Reworded"</dt><dd>{amendment.count(:reworded)}</dd></div>
    <div><dt>"New"</dt><dd>{amendment.count(:added)}</dd></div>
    <div><dt>"Removed"</dt><dd>{amendment.count(:removed)}</dd></div>
  </dl>
  if amendment.changes.is_empty() {
    <p class="muted">
      "Every verdict stands. If a header or a footer has changed, it's in the sweep to read."
    </p>
  } else {
    <ul class="changes paper">
      for at, change in amendment.changes key at row_height 90 { <ChangeRow change={change}/> }
    </ul>
  }
}

view ChangeRow(change: Change) {
  <li class="change">
    <div class="row">
      <b>{change.section}</b>
      <span class="effect muted">{change.effect.label}</span>
      if change.was is some(kind) {
        owner = if change.owner.is_empty() { "" } else { " · {change.owner}" }
        <span class="badge end" data-state={kind.name}>"Was {kind.name}{owner}"</span>
      }
    </div>
    if change.before == change.after {
      <p>{change.after}</p>
    } else {
      <Redline before={change.before} after={change.after}/>
    }
    if not change.question.is_blank() { <small>"Your question was: {change.question}"</small> }
    if not change.location.is_empty() { <small>"It was answered in: {change.location}"</small> }
  </li>
}

// Tells someone who's looking at a clause why it's back in the queue.
pub view Reopened(bid: Bid, index: Size) {
  review = bid.review
  reopening = review.marks[index].reopening else return
  was = if reopening.was is some(kind) { " You had marked it {kind.name}." } else { "" }

  <section class="reopened" data-state="open">
    <h3>
      <Icon name={icons.history}/>
      match reopening.cause {
        :added(number) => "New in {name_of(bid, number)}."
        :amended(number, _) => "Reopened by {name_of(bid, number)}.{was}"
        :remarked_on(
          number
        ) => "Reopened by {name_of(bid, number)}, which refers to it or to what it cites.{was}"
        :in_doubt(
          number
        ) => "Reopened by {name_of(bid, number)}, since it may be another clause with the same words.{was}"
        :original_changed => "Reopened, because the clause that it repeated has changed or left the checklist."
      }
    </h3>
    if reopening.cause is :amended(_, before) {
      after = basis_of(review.document, index)
      <Differences before={before.completed_from(after)} after={after}/>
    }
  </section>
}

fn name_of(bid: Bid, number: Int) -> Text {
  notice = bid.amendments.first_where(it => it.number == number)?.notice else ""
  if notice.is_empty() { "amendment {number}" } else { notice }
}

view Differences(before: Basis, after: Basis) {
  <Difference label="Its wording" before={[before.wording]} after={[after.wording]}/>
  <Difference label="Its lead-in" before={before.lead_ins} after={after.lead_ins}/>
  <Difference label="What it cites" before={before.cited} after={after.cited}/>
  <Difference label="Its heading" before={[before.heading]} after={[after.heading]}/>
  <Difference
    label="The headings around it"
    before={[trail(before.outer_headings else [])]}
    after={[trail(after.outer_headings else [])]}
  />
  <Difference
    label="The headings of what it cites"
    before={before.cited_headings.filter_map(it => trail(try it))}
    after={after.cited_headings.filter_map(it => trail(try it))}
  />
  if before == after { <p>"It was changed and then changed back."</p> }
}

fn trail(headings: [Text]) -> Text { headings.filter(it => it != "").join(" › ") }

view Difference(label: Str, before: [Text], after: [Text]) {
  if before == after { return }
  <div class="difference">
    <h4>{label}</h4>
    <Redline before={before.join("\n")} after={after.join("\n")}/>
  </div>
}
