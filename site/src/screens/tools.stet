// The buttons at the end of the top bar.
import browser
import icons { Icon }
import json
import widgets/dialog
import widgets/menus
import widgets/shortcuts
import ../commands
import ../desk
import ../rules/bid { Bid }

pub view Tools(bid: Bid) {
  <div class="row tools">
    <button
      class="ghost icon"
      aria-label="Undo"
      data-tip="Undo"
      disabled={not desk.can_undo}
      on.click={desk.undo()}
    >
      <Icon name={icons.undo_2}/>
    </button>
    <button
      class="ghost icon"
      aria-label="Redo"
      data-tip="Redo"
      disabled={not desk.can_redo}
      on.click={desk.redo()}
    >
      <Icon name={icons.redo_2}/>
    </button>
    <menus.Menu class="ghost icon" aria-label="More">
      view label() { <Icon name={icons.ellipsis}/> }
      <menus.MenuItem on.click={Files.download(File([json.encode(bid)], "{bid.name}.json"))}>
        "Save a copy to a file"
      </menus.MenuItem>
      <menus.MenuItem on.click={commands.show_help(true)}>"Keyboard shortcuts"</menus.MenuItem>
    </menus.Menu>
  </div>
  if commands.shows_help {
    <dialog.Dialog aria-label="Keyboard shortcuts" on.close={commands.show_help(false)}>
      <h2>"Keyboard shortcuts"</h2>
      <shortcuts.Sheet commands={commands.commands}/>
      <footer><button on.click={commands.show_help(false)}>"Close"</button></footer>
    </dialog.Dialog>
  }
}
