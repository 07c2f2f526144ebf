// What the page says about the game.
import ./rules/square
import ./rules/survey { Stone }

pub fn stone(about: Stone) -> Text {
  state = match about.condition {
    :unswept => "under leaves"
    :bare => "bare"
    :planned(kind) => "{kind.title}, planned"
    :unfinished(kind) => "{kind.title}, being written"
    :working(kind, seconds) => "{kind.title}, dries in {seconds} s"
    :faded(kind) => "{kind.title}, stopped"
  }

  "{square.name(about.place)}: {state}"
}
