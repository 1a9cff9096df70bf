// The text that nothing flagged, to read through once before the bid goes out.
import icons { Icon }
import ../desk
import ../rules/review { Review }
import ../rules/sweep { Stretch, stretches, unswept_count }
import ./links { address }
import ./quote { Quote }

pub view Sweep(review: Review) {
  live all = stretches(review)
  live unswept = unswept_count(review)

  <main class="flow">
    <header>
      <hgroup>
        <h1>"Final sweep"</h1>
        <p>
          "An obligation doesn't have to say “shall”. Read what wasn't flagged, and queue any that you find."
        </p>
      </hgroup>
      if not @all.is_empty() {
        <p
          class="badge"
          role="status"
          data-state={if @unswept > 0 { "open" } else { "background" }}
        >
          if @unswept > 0 {
            "{@unswept.with_noun("sentence", "sentences")} to read"
          } else {
            "All read"
          }
        </p>
      }
    </header>
    if @all.is_empty() {
      <p class="empty">"Every sentence is in the queue already."</p>
    }
    <div>
      for stretch in @all row_height 180 { <StretchCard review={review} stretch={stretch}/> }
    </div>
    open = review.open_count()
    if open > 0 {
      <p>
        <a href={address(:queue)}>
          "{open.with_noun("clause is", "clauses are")} waiting in the queue."
        </a>
      </p>
    }
  </main>
}

view StretchCard(review: Review, stretch: Stretch) {
  is_swept = stretch.is_swept(review)

  <article class="paper" class.swept={is_swept} aria-label={stretch.title}>
    <h2>{stretch.title}</h2>
    <ul>
      for index in stretch.clauses { <Sentence review={review} index={index}/> }
    </ul>
    <label>
      <input
        type="checkbox"
        aria-label="Read {stretch.title}"
        checked={is_swept}
        on.change={desk.set_swept(stretch.clauses, checked)}
      />
      "I've read this"
    </label>
  </article>
}

view Sentence(review: Review, index: Size) {
  is_raised = review.marks[index].is_raised

  <li data-state={if is_raised { "open" } else { "unflagged" }}>
    <p style.margin-left="{review.document.clauses[index].lead_ins.size}em">
      <span class.heading={review.document.clauses[index].role == :heading}>
        <Quote document={review.document} index={index}/>
      </span>
    </p>
    <button
      class="small ghost"
      aria-pressed={is_raised}
      on.click={desk.set_raised(index, not is_raised)}
    >
      <Icon name={if is_raised { icons.check } else { icons.highlighter }}/>
      if is_raised { "Queued" } else { "Queue it" }
    </button>
  </li>
}
