// The questions for the client, and the field in which one is written.
import browser
import icons { Icon }
import widgets/toasts
import ../desk
import ../findings
import ../rules/bid { Bid }
import ../rules/document { Document }
import ../rules/questions { Question, letter, missing_reference_question, questions, unasked }
import ../rules/review { Review }
import ./links { ClauseLink, address }
import ./quote { Chain }

pub view Questions(bid: Bid) {
  live asked = questions(bid, findings.conflicts)
  live text = letter(bid.review.document, @asked)

  action copy_all() {
    skip if running

    if await Clipboard.write(@text) {
      toasts.show("The questions are copied.", kind: :success)
    } else {
      toasts.show("This browser wouldn't copy them. Download them instead.", kind: :error)
    }
  }

  <main class="flow">
    <header>
      <hgroup>
        <h1>"Questions for the client"</h1>
        <p>"Each one quotes the clauses that it's about."</p>
      </hgroup>
      if not @asked.is_empty() {
        <div class="row">
          <button on.click={Files.download(File([@text], "{bid.name} questions.txt"))}>
            <Icon name={icons.download}/>
            "Download"
          </button>
          <button class="primary" on.click={copy_all()}>
            <Icon name={icons.copy_icon}/>"Copy all"
          </button>
        </div>
      }
    </header>
    if @asked.is_empty() {
      <p class="empty">
        "There are none yet. Write one under any clause in the queue, or ask about a conflict."
      </p>
    } else {
      <ol class="paper" tabindex="-1">
        for at, question in @asked key at {
          <Asked document={bid.review.document} number={at + 1} question={question}/>
        }
      </ol>
    }
    <WorthAsking review={bid.review}/>
  </main>
}

view Asked(document: Document, number: Int, question: Question) {
  fn drop() {
    match question.origin {
      :conflict(id) => desk.rule(id, none)
      :clause(index) => desk.ask(index, "")
    }
  }

  <li>
    <b>"{number}."</b>
    <div>
      <p class="question">{question.text}</p>
      for index in question.clauses {
        <blockquote>
          <ClauseLink document={document} index={index}/>" "
          <Chain document={document} clauses={document.clauses[index].lead_ins + [index]}/>
        </blockquote>
      }
    </div>
    // The next question slides under the pointer, so a double click would drop that too.
    <button
      class="ghost icon"
      aria-label="Drop question {number}"
      data-tip="Drop it"
      on.click={if event.click_count < 2 { drop() }}
    >
      <Icon name={icons.x}/>
    </button>
  </li>
}

view WorthAsking(review: Review) {
  clauses = unasked(review)

  if clauses.is_empty() and findings.unsettled == 0 { return }
  <section class="stack">
    <h2>"Worth asking"</h2>
    if findings.unsettled > 0 {
      <p class="note" data-state="open">
        <Icon name={icons.equal_not}/>
        <span>
          "{findings.unsettled.with_noun("conflict is", "conflicts are")} still to settle."
        </span>
        <a href={address(:conflicts)}>"See the conflicts"</a>
      </p>
    }
    for index in clauses { <MissingReference review={review} index={index}/> }
  </section>
}

pub view MissingReference(review: Review, index: Size) {
  question = missing_reference_question(review.document, index) else return
  clause = review.document.clauses[index]
  labels = clause.citations.filter(it => it.targets.is_empty()).map(it => it.label)

  <p class="note" data-state="background">
    <Icon name={icons.file_question_mark}/>
    <span>
      "{clause.place.name()} refers to {labels.join(" and ")}, which the pasted text doesn't have."
    </span>
    if review.marks[index].question.is_blank() {
      <button class="small" on.click={desk.ask(index, question)}>"Ask for it"</button>
    }
  </p>
}

pub view QuestionField(index: Size, question: Str) {
  <label class="field">
    <Icon name={icons.message_circle_question_mark}/>
    <textarea
      id="question"
      rows="1"
      aria-label="Question for the client"
      placeholder="Unclear? Write a question for the client."
      value={question}
      on.input={desk.type_question(index, value)}
      on.keydown.escape={Window.focus("work")}
    ></textarea>
  </label>
}
