// The queue: one clause at a time, and a verdict for each.
import icons { Icon }
import widgets/shortcuts { KeyCaps }
import ../desk
import ../rules/bid { Bid }
import ../rules/marks { Kind }
import ../rules/review { Review }
import ./clause_card { ClauseCard }
import ./quote { state_of }

pub view Queue(bid: Bid) {
  <main class="queue">
    <Work review={bid.review}/>
  </main>
}

view Work(review: Review) {
  <section class="work" aria-label="Queue">
    <Progress review={review}/>
    if desk.current is some(index) {
      <div class="reading" key={index}>
        <Position review={review} index={index}/>
        <ClauseCard review={review} index={index}/>
      </div>
      <footer><Verdicts review={review} index={index}/></footer>
    } else {
      <Cleared review={review}/>
    }
  </section>
}

// A tick for each clause in the queue, in the color of its verdict.
view Progress(review: Review) {
  queue = review.queue()

  <header>
    <div class="ticks" class.dense={queue.size > 120} aria-hidden="true">
      for index in queue {
        <i data-state={state_of(review, index)} class.here={desk.current == index}></i>
      }
    </div>
    <p class="tally">
      <strong role="status">
        "{queue.count(it => not review.is_open(it))} of {queue.size} decided"
      </strong>
      for kind in Kind.all {
        <span data-state={kind.name}>
          "{review.marks.count(mark => mark.verdict?.kind() == kind)} {kind.name}"
        </span>
      }
    </p>
  </header>
}

view Position(review: Review, index: Size) {
  <div class="row position">
    <h2>{review.document.clauses[index].place.title()}</h2>
    if review.marks[index].verdict is some(verdict) {
      <span class="badge" data-state={verdict.kind().name}>
        if verdict is :repeat(original) {
          "Repeat of {review.document.clauses[original].place.label()}"
        } else {
          {verdict.kind().label}
        }
      </span>
    }
    <button
      class="ghost icon end"
      aria-label="Previous clause"
      data-tip="Previous"
      data-tip-keys="K"
      on.click={desk.step(is_forward: false)}
    >
      <Icon name={icons.chevron_left}/>
    </button>
    <button
      class="ghost icon"
      aria-label="Next clause"
      data-tip="Next"
      data-tip-keys="J"
      on.click={desk.step(is_forward: true)}
    >
      <Icon name={icons.chevron_right}/>
    </button>
  </div>
}

pub table key_for(kind: Kind) -> shortcuts.Keys {
  :mandatory  => "m"
  :scored     => "s"
  :background => "b"
  :repeat     => "r"
}

pub fn give(kind: Kind) {
  index = desk.current else return
  match kind {
    :mandatory => desk.decide(index, :mandatory)
    :scored => desk.decide(index, :scored)
    :background => desk.decide(index, :background)
    :repeat => {}
  }
}

view Verdicts(review: Review, index: Size) {
  <div class="verdicts" role="group" aria-label="Verdict">
    for kind in Kind.all {
      // The second half of a double click would judge a clause that she hasn't seen.
      <button
        data-state={kind.name}
        aria-label={kind.label}
        aria-pressed={review.marks[index].verdict?.kind() == kind}
        on.click={if event.click_count < 2 { give(kind) }}
      >
        {kind.label}
        <KeyCaps keys={key_for(kind)}/>
      </button>
    }
  </div>
}

view Cleared(review: Review) {
  <div class="cleared">
    <Icon name={icons.check_check}/>
    if review.queue().is_empty() {
      <h2>"Nothing here reads like an obligation"</h2>
    } else {
      <h2>"The queue is clear"</h2>
    }
  </div>
}
