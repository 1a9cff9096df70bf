// The whole request and what's kept of its notices, highlighted by verdict. A click on any sentence
// takes it in hand.
import ../desk
import ../reading/line_breaks { with_line_feeds }
import ../rules/document { Document, on_one_line }
import ../rules/review { Review }
import ./quote { Quote, state_of }

// The clauses from `first` up to, but not including, `end`. The first of a notice has its `name`.
data Paragraph { key first: Size, end: Size, name: Text }

fn paragraphs_of(document: Document) -> List<Paragraph> {
  var paragraphs = List<Paragraph>(), notice = ""
  for index, clause in document.clauses {
    if clause.role == :running_line { break }
    if clause.role == :applied { continue }
    if not clause.is_first and edit paragraphs.last() is some(last) {
      last.end = index + 1
    } else {
      name = if clause.place.notice == notice { "" } else { clause.place.notice }
      paragraphs.push(Paragraph { first: index, end: index + 1, name })
      notice = clause.place.notice
    }
  }

  paragraphs
}

// How far below the top of the pane the clause in hand is kept, so that what leads up to it shows.
const headroom = 200.0

pub view SourcePane(review: Review, on.choose) {
  live paragraphs = paragraphs_of(review.document)

  // What she clicked is in sight already, and shouldn't jump from under the pointer.
  var clicked: Size? = none

  task follow {
    restart on desk.current

    index = desk.current else return
    if @clicked.take() == index { return }
    clauses = review.document.clauses
    start = clauses.get(index)?.start else return
    paragraph = @paragraphs.last_where(it => clauses[it.first].start <= start) else return
    Window.scroll_to_row("source", "{paragraph.first}", -headroom)
  }

  fn choose(index: Size) {
    @clicked = index
    desk.choose(index)
    on.choose()
  }

  <section id="source" class="source paper" aria-label="The request" tabindex="0">
    for paragraph in @paragraphs row_height 56 {
      opening = review.document.clauses[paragraph.first]
      <p data-role={opening.role.name} style.margin-left="{opening.lead_ins.size * 18}px">
        if not paragraph.name.is_empty() { <b class="notice-name">{paragraph.name}</b> }
        for index in paragraph.first..paragraph.end {
          document = review.document
          quoted = document.quoted(index)
          <PageBreak
            review={review}
            text={document.source[document.clauses[index].start..quoted.from]}
            on.choose={choose(value)}
          />
          <Choice review={review} index={index} on.choose={choose(index)}>
            <Quote document={document} index={index}/>
          </Choice>
          " "
          <PageBreak
            review={review}
            text={document.source[quoted.to..document.end(index)]}
            on.choose={choose(value)}
          />
        }
      </p>
    }
  </section>
}

view Choice(review: Review, index: Size, children: view(), on.choose) {
  <span
    data-state={state_of(review, index)}
    class.heading={review.document.clauses[index].role == :heading}
    aria-current={desk.current == index}
    role="button"
    tabindex="0"
    on.click={on.choose()}
    on.keydown.enter={on.choose()}
  >
    children()
  </span>
}

// What lies between two quotes. A header or a footer is the same clause on every page.
view PageBreak(review: Review, text: Str, on.choose: Size) {
  for at, line in with_line_feeds(text).lines() key at {
    if on_one_line(line).is_empty() { continue }
    <small>
      if running_line_for(review.document, line) is some(index) {
        <Choice review={review} index={index} on.choose={on.choose(index)}>{line}</Choice>
      } else {
        {line}
      }
    </small>
  }
}

// The line may go on with a page number, so this takes the longest that it begins with.
fn running_line_for(document: Document, line: Str) -> Size? {
  try document.running_lines()
    .filter(index => on_one_line(line).starts_with(document.wording(index)))
    .max_by(index => document.wording(index).size)
}
