// Is This a Requirement: a queue that walks a proposal team through a client's request.
import icons { Icon }
import site
import widgets/dialog
import widgets/toasts
import widgets/tooltips
import ./commands
import ./desk { Screen }
import ./findings
import ./rules/bid { Bid }
import ./rules/checklist { checklist }
import ./rules/questions { questions }
import ./rules/review { Review }
import ./rules/sweep { unswept_count }
import ./screens/amendments { Amendments }
import ./screens/compliance { Checklist }
import ./screens/conflict_pairs { Conflicts }
import ./screens/final_sweep { Sweep }
import ./screens/links { address }
import ./screens/question_list { Questions }
import ./screens/queue { Queue }
import ./screens/start { Start }
import ./screens/tools { Tools }

// The site can be served from any folder.
const config = site.Config { base: "./" }

// No screen can put old marks on a new document, except by an amendment.
claim never uses Review.with_marks except [Review.new, Bid.amended]

// Deleting a bid can't be undone, so she's always asked first.
claim before desk.remove(_) { dialog.confirm returned true }

view Page() {
  <div on.keydown={commands.press(event)}>
    if desk.bid is some(bid) {
      <Workspace key={desk.bid_id} bid={bid}/>
    } else if not desk.is_loading {
      <Start/>
    }
    <dialog.ConfirmDialog/>
    <toasts.ToastList/>
    <tooltips.Tooltips/>
  </div>
}

view Workspace(bid: Bid) {
  <title>"{desk.screen.label} · {bid.name}"</title>
  <div class="shell">
    <header>
      <a class="brand" href="?" aria-label="All bids" data-tip="All bids">
        <Icon name={icons.highlighter}/>
        <span>{bid.name}</span>
      </a>
      <nav>
        for screen in Screen.all { <ScreenLink bid={bid} screen={screen}/> }
      </nav>
      <Tools bid={bid}/>
    </header>
    match desk.screen {
      :queue => <Queue bid={bid}/>
      :conflicts => <Conflicts bid={bid}/>
      :sweep => <Sweep review={bid.review}/>
      :checklist => <Checklist bid={bid}/>
      :questions => <Questions bid={bid}/>
      :amendments => <Amendments bid={bid}/>
    }
  </div>
}

view ScreenLink(bid: Bid, screen: Screen) {
  count = match screen {
    :queue => bid.review.open_count()
    :conflicts => findings.unsettled
    :sweep => unswept_count(bid.review)
    :checklist => checklist(bid.review).size
    :questions => questions(bid, findings.conflicts).size
    :amendments => bid.amendments.size
  }

  <a
    href={address(screen)}
    aria-label={screen.label}
    aria-current={if desk.screen == screen { "page" }}
  >
    <Icon name={icon_for(screen)}/>
    {screen.label}
    if count > 0 {
      <span class="count" data-screen={screen.name}>{count}</span>
    }
  </a>
}

fn icon_for(screen: Screen) -> icons.Drawing {
  match screen {
    :queue => icons.layers
    :conflicts => icons.equal_not
    :sweep => icons.scan_search
    :checklist => icons.list_checks
    :questions => icons.message_circle_question_mark
    :amendments => icons.file_diff
  }
}
