// One clause, with all that's needed to judge it: its lead-ins, and the clauses that it cites.
import icons { Icon }
import ../rules/basis { citations_for }
import ../rules/bid { Bid }
import ../rules/document { Citation, Document }
import ../rules/review { Review }
import ./change_list { Reopened }
import ./conflict_pairs { ConflictNotes }
import ./question_list { MissingReference, QuestionField }
import ./quote { Passage, WithCues }
import ./repeat { RepeatHint }

pub view ClauseCard(bid: Bid, index: Size) {
  (review, document) = (bid.review, bid.review.document)

  <article class="stack" aria-label="Clause">
    <div class="paper">
      for depth, lead_in in document.clauses[index].lead_ins key lead_in {
        <p class="lead-in" class.nested={depth > 0} style.margin-left="{depth * 20}px">
          <WithCues document={document} index={lead_in}/>
        </p>
      }
      depth = document.clauses[index].lead_ins.size
      <blockquote class.nested={depth > 0} style.margin-left="{depth * 20}px">
        <WithCues document={document} index={index}/>
      </blockquote>
    </div>
    if review.marks[index].reopening is none {
      <p class="why muted">{why_queued(review, index)}</p>
    } else {
      <Reopened bid={bid} index={index}/>
    }
    <Remarks document={document} clauses={bid.remarks_for(index)}/>
    <ConflictNotes bid={bid} index={index}/>
    <RepeatHint review={review} index={index}/>
    for citing in document.clauses[index].lead_ins + [index] {
      <MissingReference review={review} index={citing}/>
    }
    for at, citation in citations_for(document, index) key at {
      if not citation.targets.is_empty() { <Cited document={document} citation={citation}/> }
    }
    <QuestionField index={index} question={review.marks[index].question}/>
  </article>
}

fn why_queued(review: Review, index: Size) -> Text {
  clause = review.document.clauses[index]
  if not review.is_queued(index) {
    return "This isn't in the queue. Give it a verdict if it belongs there."
  }

  if clause.is_in_notice() and clause.role is :sentence | :item {
    return "It's from a notice, so it gets a verdict of its own."
  }

  if clause.lead_ins.any(lead_in => review.binds_its_items(lead_in)) {
    return if clause.role == :item {
      "Each item under this lead-in gets a verdict of its own."
    } else {
      "It's written under an item of this list, so it gets a verdict of its own."
    }
  }

  match clause.cue {
    some(:mandatory) => "The wording sounds mandatory."
    some(:scored) => "The wording sounds like something that's scored."
    some(:expected) => "It isn't worded as a rule, but the client may expect it."
    none if review.marks[index].is_raised => "You added this to the queue."
    none => "Its wording wasn't flagged, but it has a verdict."
  }
}

view Cited(document: Document, citation: Citation) {
  <section class="cited">
    <h3><Icon name={icons.link_2}/>"Refers to {citation.label}"</h3>
    <div class="scroller" tabindex="0" role="group" aria-label={citation.label}>
      <Passage document={document} clauses={citation.targets}/>
    </div>
  </section>
}

// What the notices have said of a clause, or of what it cites.
view Remarks(document: Document, clauses: [Size]) {
  for notice in document.notices key notice.name {
    own = clauses.filter(it => document.clauses[it].place.notice == notice.name)
    if own.is_empty() { continue }
    <section class="cited remark">
      <h3><Icon name={icons.mail}/>"{notice.name} says"</h3>
      <div class="scroller" tabindex="0" role="group" aria-label={notice.name}>
        <Passage document={document} clauses={own}/>
      </div>
    </section>
  }
}
