// Is This a Requirement: a queue that walks a proposal team through a client's request.
import widgets/dialog
import widgets/toasts
import widgets/tooltips
import ./desk
import ./screens/start { Start }

view Page() {
  if desk.bid is some(bid) {
    <main class="flow"><h1>{bid.name}</h1></main>
  } else if not desk.is_loading {
    <Start/>
  }
  <dialog.ConfirmDialog/>
  <toasts.ToastList/>
  <tooltips.Tooltips/>
}
