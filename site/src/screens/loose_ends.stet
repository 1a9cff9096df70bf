// What's still to do before the checklist can be relied on.
import icons { Icon }
import ../findings
import ../rules/review { Review }
import ../rules/sweep { unswept_count }
import ./links { address }

pub view LooseEnds(review: Review) {
  open = review.open_count()
  unswept = unswept_count(review)

  if open + findings.unsettled + unswept == 0 {
    <p class="note all-done">
      <Icon name={icons.circle_check}/>
      <span>"Every sentence has been decided or read, and every conflict has a ruling."</span>
    </p>
  } else {
    <p class="note loose-ends" data-state="open">
      <Icon name={icons.hourglass}/>
      <b>"Still to do:"</b>
      if open > 0 {
        <a href={address(:queue)}>"Decide {open.with_noun("clause", "clauses")}"</a>
      }
      if findings.unsettled > 0 {
        <a href={address(:conflicts)}>
          "Settle {findings.unsettled.with_noun("conflict", "conflicts")}"
        </a>
      }
      if unswept > 0 {
        <a href={address(:sweep)}>"Sweep {unswept.with_noun("sentence", "sentences")}"</a>
      }
    </p>
  }
}
