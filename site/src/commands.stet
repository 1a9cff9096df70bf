// The keyboard's shortcuts.
import widgets/shortcuts { Command }
import ./desk
import ./rules/marks { Kind }
import ./screens/owner
import ./screens/queue

pub type Action = give(Kind) | assign(Text) | new_owner | ask | next | previous | undo | redo | help

pub live commands: List<Command<Action>> = if desk.bid is none {
  []
} else if desk.screen == :queue {
  queue_commands() + general_commands
} else {
  general_commands
}

const general_commands: List<Command<Action>> = [
  Command { id: Action.undo, label: "Undo", keys: "mod+z" },
  Command { id: Action.redo, label: "Redo", keys: "mod+shift+z" },
  Command { id: Action.help, label: "Show these shortcuts", keys: "?" },
]

fn queue_commands() -> List<Command<Action>> {
  verdicts = Kind.all.map(kind => {
    Command { id: Action.give(kind), label: kind.label, keys: queue.key_for(kind) }
  })

  team = desk.team.first_items(owner.most_shortcuts)
  owners = List.filled_by(team.size, at => {
    keys = shortcuts.Keys.of("{at + 1}") else panic("a digit is a key")
    Command { id: Action.assign(team[at]), label: "Give it to {team[at]}", keys }
  })

  verdicts + owners + [
    Command { id: Action.new_owner, label: "Give it to someone new", keys: "o" },
    Command { id: Action.ask, label: "Write a question", keys: "q" },
    Command { id: Action.next, label: "Next clause", keys: "j" },
    Command { id: Action.previous, label: "Previous clause", keys: "k" },
  ]
}

pub var shows_help = false

pub fn show_help(is_shown: Bool) { @shows_help = is_shown }

var listener = shortcuts.Listener()

pub fn press(event: KeyEvent) {
  action = @listener.press(event, @commands) else return
  match action {
    // A key that's held down mustn't judge a run of clauses unread.
    :give(kind) => if not event.repeat { queue.give(kind) }
    :assign(name) => owner.toggle_owner(desk.current else return, name)
    :new_owner => Window.focus("new-owner")
    :ask => Window.focus("question")
    :next => desk.step(is_forward: true)
    :previous => desk.step(is_forward: false)
    :undo => desk.undo()
    :redo => desk.redo()
    :help => show_help(true)
  }
}
