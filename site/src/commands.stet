// The keyboard's shortcuts.
import widgets/shortcuts { Command }
import ./desk
import ./rules/marks { Kind }
import ./screens/queue

pub type Action = give(Kind) | next | previous | undo | redo

pub live commands: List<Command<Action>> = if desk.bid is none {
  []
} else if desk.screen == :queue {
  queue_commands() + general_commands
} else {
  general_commands
}

const general_commands: List<Command<Action>> = [
  Command { id: Action.undo, label: "Undo", keys: "mod+z" },
  Command { id: Action.redo, label: "Redo", keys: "mod+shift+z" },
]

fn queue_commands() -> List<Command<Action>> {
  verdicts = Kind.all.map(kind => {
    Command { id: Action.give(kind), label: kind.label, keys: queue.key_for(kind) }
  })

  verdicts + [
    Command { id: Action.next, label: "Next clause", keys: "j" },
    Command { id: Action.previous, label: "Previous clause", keys: "k" },
  ]
}

var listener = shortcuts.Listener()

pub fn press(event: KeyEvent) {
  action = @listener.press(event, @commands) else return
  match action {
    // A key that's held down mustn't judge a run of clauses unread.
    :give(kind) => if not event.repeat { queue.give(kind) }
    :next => desk.step(is_forward: true)
    :previous => desk.step(is_forward: false)
    :undo => desk.undo()
    :redo => desk.redo()
  }
}
