// Saying which obligation a clause repeats.
import icons { Icon }
import text_search
import widgets/combobox { Combobox }
import widgets/dialog
import ../desk
import ../findings
import ../rules/repeats { likely_original, possible_originals }
import ../rules/review { Review }
import ./quote { Quote }

const most_shown = 30

fn describe(review: Review, index: Size) -> Text {
  "{review.document.clauses[index].place.label()} {review.document.wording(index)}"
}

pub view RepeatPicker(review: Review, index: Size, on.close) {
  var search = ""
  live originals = possible_originals(review, findings.terms, index)
  live matching = @originals.filter(it => text_search.contains(describe(review, it), @search))

  fn pick(original: Size) {
    desk.decide(index, :repeat(original))
    on.close()
  }

  <dialog.Dialog class="picker" aria-label="What does it repeat?" on.close={on.close()}>
    <h2>"What does it repeat?"</h2>
    <p class="quote"><Quote document={review.document} index={index}/></p>
    if @originals.is_empty() {
      <p class="muted">
        "Nothing else is on the checklist yet. Mark this one mandatory or scored, and call the next "
        "one the repeat."
      </p>
    } else {
      <Combobox
        aria-label="Search the checklist"
        placeholder="Search the checklist"
        autofocus
        mode={:always_open}
        no_options="Nothing on the checklist has those words."
        text={@search}
        options={@matching.first_items(most_shown)}
        on.input={@search = value}
        on.pick={pick(value)}
      >
        view row(original) {
          <span class="option">
            <b>{review.document.clauses[original].place.label()}</b>
            <span class="quote">{review.document.wording(original)}</span>
          </span>
        }
      </Combobox>
    }
    <footer><button on.click={on.close()}>"Cancel"</button></footer>
  </dialog.Dialog>
}

pub view RepeatHint(review: Review, index: Size) {
  if review.marks[index].verdict is not none { return }

  original = likely_original(review, findings.terms, index) else return

  // Two clauses that differ only in a figure are alike, but neither can stand for the other.
  if findings.conflicts.any(it => it.involves(index) and it.involves(original)) { return }

  <p class="note" data-state="repeat">
    <Icon name={icons.copy_icon}/>
    <span>
      "It reads like {review.document.clauses[original].place.label()}: "
      <q class="quote">{review.document.wording(original)}</q>
    </span>
    <button class="small" on.click={desk.decide(index, :repeat(original))}>"It's a repeat"</button>
  </p>
}
