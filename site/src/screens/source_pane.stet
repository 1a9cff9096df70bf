// The whole request, highlighted by verdict. A click on any sentence takes it in hand.
import ../desk
import ../rules/document { Document }
import ../rules/review { Review }
import ./quote { state_of }

// The clauses from `first` up to, but not including, `end`.
data Paragraph { key first: Size, end: Size }

fn paragraphs_of(document: Document) -> List<Paragraph> {
  var paragraphs = List<Paragraph>()
  for index, clause in document.clauses {
    if not clause.is_first and edit paragraphs.last() is some(last) {
      last.end = index + 1
    } else {
      paragraphs.push(Paragraph { first: index, end: index + 1 })
    }
  }

  paragraphs
}

// How far below the top of the pane the clause in hand is kept, so that what leads up to it shows.
const headroom = 200.0

pub view SourcePane(review: Review, on.choose) {
  live paragraphs = paragraphs_of(review.document)

  // What she clicked is in sight already, and shouldn't jump from under the pointer.
  var clicked: Size? = none

  task follow {
    restart on desk.current

    index = desk.current else return
    if @clicked.take() == index { return }
    paragraph = @paragraphs.last_where(it => it.first <= index) else return
    Window.scroll_to_row("source", "{paragraph.first}", -headroom)
  }

  fn choose(index: Size) {
    @clicked = index
    desk.choose(index)
    on.choose()
  }

  <section id="source" class="source paper" aria-label="The request" tabindex="0">
    for paragraph in @paragraphs row_height 56 {
      opening = review.document.clauses[paragraph.first]
      <p data-role={opening.role.name} style.margin-left="{opening.lead_ins.size * 18}px">
        for index in paragraph.first..paragraph.end {
          <span
            data-state={state_of(review, index)}
            class.heading={review.document.clauses[index].role == :heading}
            aria-current={desk.current == index}
            role="button"
            tabindex="0"
            on.click={choose(index)}
            on.keydown.enter={choose(index)}
          >
            {review.document.quote(index)}
          </span>
          " "
        }
      </p>
    }
  </section>
}
