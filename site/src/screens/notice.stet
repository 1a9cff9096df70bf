// What a notice would do, and the record of one that has been applied.
import ../reading/line_breaks { with_line_feeds }
import ../rules/bid { Bid }
import ../rules/document { Document, Notice, on_one_line }
import ../rules/edits { Refusal }
import ../rules/notices { Step, plan_for, with_notice }
import ./change_list { ChangeList }

pub view NoticePreview(
  bid: Bid,
  name: Str,
  text: Str,
  unticked: [Size],
  on.untick: List<Size>,
  on.back,
  on.apply: Document,
) {
  live plan = plan_for(bid.review.document.request(), text, unticked)
  live proposed = with_notice(bid.review.document, name, @plan)
  live amendment = @proposed.map(it => bid.amended(it).amendments[bid.amendments.size])

  fn tick(from: Size, is_ticked: Bool) {
    on.untick(if is_ticked { unticked.filter(it => it != from) } else { unticked + [from] })
  }

  <div class="row">
    <h2 tabindex="-1" autofocus>"{on_one_line(name)}, before it's applied"</h2>
    <button class="end" on.click={on.back()}>"Back to the text"</button>
    <button class="primary" on.click={on.apply(@proposed else return)}>"Apply it"</button>
  </div>
  <p class="summary muted" role="status">{summary(@plan.steps)}</p>
  if not @plan.steps.is_empty() {
    <ol class="steps paper">
      for step in @plan.steps { <StepRow step={step} on.tick={tick(step.from, value)}/> }
    </ol>
  }
  if @amendment is some(amendment) { <ChangeList amendment={amendment}/> }
}

fn summary(steps: [Step]) -> Text {
  if steps.is_empty() {
    return "It has no instruction, so all of it is kept after the request."
  }

  applied = steps.count(it => it.is_applied())
  "{applied} of {steps.size.with_noun("instruction", "instructions")} will be applied. The rest of the notice is kept after the request."
}

view StepRow(step: Step, on.tick: Bool) {
  <li class="step">
    <label>
      <input
        type="checkbox"
        checked={step.is_applied()}
        disabled={step.outcome is :refused(_)}
        on.change={on.tick(checked)}
      />
      {step.words}
    </label>
    match step.outcome {
      :refused(refusal) => <p class="refusal warning">
        "It can't be applied. {reason(refusal, step.place)}"
      </p>
      :edit(before, after, is_ticked) => <div class="texts" class.unticked={not is_ticked}>
        <Wording label="Old text" text={before}/>
        <Wording label="New text" text={after}/>
      </div>
    }
  </li>
}

view Wording(label: Str, text: Str) {
  <div>
    <h3>{label}</h3>
    if text.is_empty() {
      <p class="muted">"None"</p>
    } else {
      <p class="lines" tabindex="0">{text}</p>
    }
  </div>
}

fn reason(refusal: Refusal, place: Str) -> Text {
  match refusal {
    :no_place => "There's no such section, item or attachment as {place}."
    :several_places(count) => "{place} could be {in_words(count)} places."
    :may_be_in(attachment) => "{place} could be two places: the request's own, or the one in {attachment}, which the notice names above it."
    :unclear_place => "“{place}” doesn't name just one whole section, item or attachment."
    :no_new_text => "Its new text is missing."
    :unclosed_quotation => "Its new text has no closing quotation mark."
    :words_after_quotation => "Words follow the closing quotation mark of its new text."
    :no_old_words => "The old words aren't there in {place}."
    :repeated_old_words(2) => "The old words are there twice in {place}."
    :repeated_old_words(count) => "The old words are there {count} times in {place}."
  }
}

fn in_words(count: Int) -> Text {
  if count == 2 { "two" } else { "{count}" }
}

// Some lines of a notice.
data Stretch { text: Text, is_applied: Bool }

fn stretches_of(notice: Notice) -> List<Stretch> {
  lines = with_line_feeds(notice.text)
  var stretches = List<Stretch>(), from: Size = 0
  for span in notice.applied {
    stretches.push(Stretch { text: lines[from..span.from], is_applied: false })
    stretches.push(Stretch { text: lines[span.from..span.to], is_applied: true })
    from = span.to
  }

  stretches.push(Stretch { text: lines[from..], is_applied: false })
  stretches.filter(it => not it.text.is_blank())
}

pub view NoticeRecord(notice: Notice) {
  <div class="record paper" role="group" aria-label="{notice.name} as it was sent">
    for at, stretch in stretches_of(notice) key at {
      <div class.applied={stretch.is_applied}>
        <p class="lines">{stretch.text.trim_end()}</p>
        if stretch.is_applied { <span class="badge success">"Applied"</span> }
      </div>
    }
  </div>
}
