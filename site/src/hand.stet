// What the player is holding, and what happens when it touches a stone.
import ./rules/game { Move }
import ./rules/kinds { Kind }
import ./rules/square { Place }
import ./rules/survey
import ./session
import ./sound
import ./switches
import ./words

pub type Tool = brush(Kind) | cloth

pub var tool = Tool.brush(:gather)

// The stone that the pointer or the keyboard is on.
pub var pointed: Place? = none

// The sign on that stone, or the one that a click would write there.
pub live pointed_kind = kind_under_pointer()

// Why the latest move was refused, for as long as that's shown.
pub var complaint: Text? = none

pub fn pick_up(chosen: Tool) { @tool = chosen }

pub fn point_at(place: Place?) { @pointed = place }

fn kind_under_pointer() -> Kind? {
  stone = session.stones[try @pointed]
  is_replaced = switches.is_writing_over and stone.condition is :working(_, _) | :faded(_)
  if (stone.condition == :bare or is_replaced) and @tool is :brush(kind) {
    kind
  } else {
    stone.kind()
  }
}

pub fn press(place: Place) {
  attempt(match @tool {
    :brush(kind) if switches.is_writing_over => :write_over(place, kind)
    :brush(kind) => :ask(place, kind)
    :cloth => :wipe(place)
  })
}

pub fn rewrite_driest() {
  place = survey.driest(session.stones) else return
  if session.stones[place].kind() is some(kind) { attempt(:ask(place, kind)) }
}

pub fn attempt(move: Move) {
  sound.prepare()
  @complaint = none
  session.play(move) catch why { complain(words.refusal(why)) }
}

action complain(text: Text) {
  restart if running

  @complaint = text
  await sleep(3s)
  @complaint = none
}
