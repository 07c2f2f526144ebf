// The keyboard's shortcuts.
import widgets/shortcuts { Command, Keys }
import ./hand { Tool }
import ./open_dialogs
import ./rules/kinds { Kind }
import ./rules/square { Place, side }
import ./session
import ./switches

pub type Shortcut =
  | pick_up(Tool)
  | rewrite_driest
  | fetch_water
  | write_over
  | open_copybook
  | follow
  | pause
  | hurry

const always: List<Command<Shortcut>> = [
  Command { id: :rewrite_driest, label: "Rewrite driest", keys: "r" },
  Command { id: :fetch_water, label: "Fetch water", keys: "w" },
  Command { id: :pick_up(:cloth), label: "Cloth", keys: "c" },
  Command { id: :write_over, label: "Write over", keys: "o" },
  Command { id: :open_copybook, label: "Copybook", keys: "b" },
  Command { id: :follow, label: "Follow", keys: "f" },
  Command { id: :pause, label: "Pause", keys: "p" },
  Command { id: :hurry, label: "Hurry", keys: "h" },
]

pub live commands = Kind.all.filter(kind => session.skill.knows(kind)).map(choosing) + always

var listener = shortcuts.Listener()

pub fn of_sign(kind: Kind) -> Keys { "{Int(kind) + 1}" }

fn choosing(kind: Kind) -> Command<Shortcut> {
  Command { id: :pick_up(:brush(kind)), label: kind.title, keys: of_sign(kind) }
}

pub fn shortcut_for(event: KeyEvent) -> Shortcut? { @listener.press(event, @commands) }

pub fn press(event: KeyEvent) {
  shortcut = shortcut_for(event) else return
  match shortcut {
    :pick_up(tool) => hand.pick_up(tool)
    :rewrite_driest => hand.rewrite_driest()
    :fetch_water => hand.attempt(:fetch_water)
    :write_over => switches.toggle_write_over()
    :open_copybook => open_dialogs.add(:copybook)
    :follow => hand.attempt(:toggle_follow)
    :pause => switches.toggle_pause()
    :hurry => switches.toggle_hurry()
  }
}

// Keys don't leave a dialog, so one that the copybook may open over passes them here.
pub fn press_in_dialog(event: KeyEvent) {
  if shortcut_for(event) == :open_copybook { open_dialogs.add(:copybook) }
}

// The stone that an arrow key leads to.
pub fn step_from(place: Place, event: KeyEvent) -> Place? {
  (across, down) = match event.key {
    "ArrowLeft" => (-1, 0)
    "ArrowRight" => (1, 0)
    "ArrowUp" => (0, -1)
    "ArrowDown" => (0, 1)
    else => return none
  }

  event.prevent_default()
  row = (square.row(place) + down).clamp(0, side - 1)
  column = (square.column(place) + across).clamp(0, side - 1)
  row * side + column
}
