// The keyboard's shortcuts.
import widgets/shortcuts { Command, Keys }
import ./hand { Tool }
import ./rules/kinds { Kind }
import ./session

pub type Shortcut = pick_up(Tool) | rewrite_driest | fetch_water | pause | hurry

const always: List<Command<Shortcut>> = [
  Command { id: :rewrite_driest, label: "Rewrite driest", keys: "r" },
  Command { id: :fetch_water, label: "Fetch water", keys: "w" },
  Command { id: :pick_up(:cloth), label: "Cloth", keys: "c" },
  Command { id: :pause, label: "Pause", keys: "p" },
  Command { id: :hurry, label: "Hurry", keys: "h" },
]

pub live commands = Kind.all.filter(kind => session.skill.knows(kind)).map(choosing) + always

var listener = shortcuts.Listener()

pub fn of_sign(kind: Kind) -> Keys { "{Int(kind) + 1}" }

fn choosing(kind: Kind) -> Command<Shortcut> {
  Command { id: :pick_up(:brush(kind)), label: kind.title, keys: of_sign(kind) }
}

pub fn press(event: KeyEvent) {
  shortcut = @listener.press(event, @commands) else return
  match shortcut {
    :pick_up(tool) => hand.pick_up(tool)
    :rewrite_driest => hand.rewrite_driest()
    :fetch_water => hand.attempt(:fetch_water)
    :pause => session.toggle_pause()
    :hurry => session.toggle_hurry()
  }
}
