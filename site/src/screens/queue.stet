// The queue: one clause at a time, and a verdict for each.
import icons { Icon }
import extra/panes { Pane, Panes }
import widgets/dialog
import widgets/shortcuts { KeyCaps }
import ../desk
import ../rules/bid { Bid }
import ../rules/marks { Kind }
import ../rules/review { Review }
import ./clause_card { ClauseCard }
import ./links { address }
import ./loose_ends { LooseEnds }
import ./owner { OwnerPicker }
import ./quote { state_of }
import ./repeat { RepeatPicker }
import ./source_pane { SourcePane }

const layout = [
  Pane { label: "Queue", least: 440 },
  Pane { label: "Request", size: 480, least: 280 },
]

fn has_room_for_panes() -> Bool { Window.matches_media("(min-width: 900px)") }

var is_wide = has_room_for_panes()

// On a narrow screen, the request is in a sheet.
var shows_source = false

var is_picking_original = false

task follow_width {
  loop {
    await Window.wait_for(["resize"])
    @is_wide = has_room_for_panes()
  }
}

pub view Queue(bid: Bid) {
  // Back may have left the screen while one of these was open.
  task close_dialogs { (@is_picking_original, @shows_source) = (false, false) }

  <main class="queue">
    if @is_wide {
      <Panes panes={layout}>
        view pane(index) {
          if index == 0 { <Work bid={bid}/> } else { <SourcePane review={bid.review}/> }
        }
      </Panes>
    } else {
      <Work bid={bid}/>
      if @shows_source {
        <dialog.Sheet
          side={:bottom}
          class="source-sheet"
          aria-label="The request"
          on.close={@shows_source = false}
        >
          <SourcePane review={bid.review} on.choose={@shows_source = false}/>
        </dialog.Sheet>
      }
    }
  </main>
}

view Work(bid: Bid) {
  review = bid.review

  <section id="work" class="work" aria-label="Queue" tabindex="-1">
    <Progress review={review}/>
    if desk.current is some(index) {
      <div class="reading" key={index}>
        <Position review={review} index={index}/>
        <ClauseCard bid={bid} index={index}/>
      </div>
      <LastVerdict review={review}/>
      <footer>
        <OwnerPicker key={index} index={index} owner={review.marks[index].owner}/>
        <Verdicts review={review} index={index}/>
      </footer>
      if @is_picking_original {
        <RepeatPicker review={review} index={index} on.close={@is_picking_original = false}/>
      }
    } else {
      <Cleared review={review}/>
    }
  </section>
}

// A tick for each clause in the queue, in the color of its verdict.
view Progress(review: Review) {
  queue = review.queue()

  <header>
    <div class="ticks" class.dense={queue.size > 120} aria-hidden="true">
      for index in queue {
        <i data-state={state_of(review, index)} class.here={desk.current == index}></i>
      }
    </div>
    <p class="tally">
      <strong role="status">
        "{queue.count(it => not review.is_open(it))} of {queue.size} decided"
      </strong>
      for kind in Kind.all {
        <span data-state={kind.name}>
          "{review.marks.count(mark => mark.verdict?.kind() == kind)} {kind.name}"
        </span>
      }
    </p>
  </header>
}

view Position(review: Review, index: Size) {
  <div class="row position">
    <div class="row">
      <h2>{review.document.clauses[index].place.title()}</h2>
      if review.marks[index].verdict is some(verdict) {
        <span class="badge" data-state={verdict.kind().name}>
          if verdict is :repeat(original) {
            "Repeat of {review.document.clauses[original].place.label()}"
          } else {
            {verdict.kind().label}
          }
        </span>
      }
    </div>
    if not @is_wide {
      <button class="ghost icon" aria-label="Show in the request" on.click={@shows_source = true}>
        <Icon name={icons.file_text}/>
      </button>
    }
    <button
      class="ghost icon"
      aria-label="Previous clause"
      data-tip="Previous"
      data-tip-keys="K"
      on.click={desk.step(is_forward: false)}
    >
      <Icon name={icons.chevron_left}/>
    </button>
    <button
      class="ghost icon"
      aria-label="Next clause"
      data-tip="Next"
      data-tip-keys="J"
      on.click={desk.step(is_forward: true)}
    >
      <Icon name={icons.chevron_right}/>
    </button>
  </div>
}

// A verdict moves the queue on at once, so this says what it did, and leads back.
view LastVerdict(review: Review) {
  index = desk.last_decided else return
  mark = review.marks.get(index) else return
  kind = mark.verdict?.kind() else return

  if desk.current == index { return }

  owner = if not mark.owner.is_empty() {
    ", for {mark.owner}"
  } else if mark.is_obligation() {
    ", with no owner"
  } else {
    ""
  }

  <p class="last muted">
    <span>"You marked {review.document.clauses[index].place.label()} {kind.name}{owner}."</span>
    <button class="link" on.click={desk.choose(index)}>"Go back to it"</button>
  </p>
}

pub table key_for(kind: Kind) -> shortcuts.Keys {
  :mandatory  => "m"
  :scored     => "s"
  :background => "b"
  :repeat     => "r"
}

pub fn give(kind: Kind) {
  index = desk.current else return
  match kind {
    :mandatory => desk.decide(index, :mandatory)
    :scored => desk.decide(index, :scored)
    :background => desk.decide(index, :background)
    :repeat => @is_picking_original = true
  }
}

view Verdicts(review: Review, index: Size) {
  <div
    class="verdicts"
    role="group"
    aria-label="Verdict"
    on.keydown.enter={if event.repeat { event.prevent_default() }}
  >
    for kind in Kind.all {
      // The second half of a double click would judge a clause that she hasn't seen.
      <button
        data-state={kind.name}
        aria-label={kind.label}
        aria-pressed={review.marks[index].verdict?.kind() == kind}
        on.click={if event.click_count < 2 { give(kind) }}
      >
        {kind.label}
        <KeyCaps keys={key_for(kind)}/>
      </button>
    }
  </div>
}

view Cleared(review: Review) {
  <div class="cleared">
    <Icon name={icons.check_check}/>
    if review.queue().is_empty() {
      <h2>"Nothing here reads like an obligation"</h2>
    } else {
      <h2>"The queue is clear"</h2>
    }
    <LooseEnds review={review}/>
    <a class="button primary" href={address(:checklist)}>"See the checklist"</a>
  </div>
}
