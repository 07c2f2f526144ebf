// What the page says about the game.
import ./rules/copybook { Page }
import ./rules/day { Day, Refusal }
import ./rules/engine { Engine, Working }
import ./rules/kinds { Kind }
import ./rules/units { ml, ticks_per_second }
import ./rules/save { Part }
import ./rules/sky { Weather }
import ./rules/square { Place }
import ./rules/survey { Stone }

pub fn stone(about: Stone) -> Text {
  state = match about.condition {
    :unswept => "under leaves"
    :bare if about.faint is some(kind) => "faint {kind.title}, open in the copybook"
    :bare => "bare"
    :planned(kind) => "{kind.title}, planned"
    :unfinished(kind) => "{kind.title}, being written"
    :working(kind, ticks) => "{kind.title}, dries in {ticks.ceil_div(ticks_per_second)} s"
    :faded(kind) => "{kind.title}, stopped"
  }

  coming = if about.coming is some(kind) { ", {kind.title} to come" } else { "" }
  "{square.name(about.place)}: {state}{coming}"
}

// A stone on a page of the copybook.
pub fn entry(page: Page, place: Place, is_swept: Bool) -> Text {
  state = match page.position_of(place) {
    some(position) => "{page.entries[position].kind.title}, number {position + 1}"
    none => "no entry"
  }

  "{square.name(place)}: {state}" + if is_swept { "" } else { ", under leaves" }
}

pub fn entries(page: Page) -> Text { page.entries.size.with_noun("entry", "entries") }

pub fn water(amount: Int) -> Text { "{(amount / ml).with_commas()} ml" }

pub fn clock(ticks: Int) -> Text {
  seconds = ticks.ceil_div(ticks_per_second)
  "{seconds / 60}:{(seconds % 60).zero_pad(2)}"
}

pub fn effect(kind: Kind) -> Text {
  match kind {
    :gather => "Draws {engine.gather_onlookers} onlookers."
    :spring => "Refills {engine.spring_ml_per_second} ml a second."
    :canopy => "Shades itself and the 8 around it."
    :pupil => "A helper rewrites within 2 steps."
    :echo => "Strengthens the 4 signs beside it."
    :hush => "Calms the wind along its row."
    :crane => "Draws {engine.crane_onlookers_per_kind} for each kind in its 3×3."
  }
}

// What one working sign is doing now.
pub fn output(sign: Working, running: Engine, today: Day) -> Text {
  match sign.kind {
    :gather | :crane => "It draws {running.onlookers_of(sign)} onlookers."
    :spring => "It refills {engine.spring_ml_per_second * sign.strength} ml a second."
    :pupil if not today.crew.any(one => one.post == sign.place) => "It's waiting for a volunteer."
    _ if sign.strength > 1 => "{effect(sign.kind)} Strength ×{sign.strength}."
    else => effect(sign.kind)
  }
}

pub table outlook(weather: Weather) -> Str {
  :mild      => "A kind day for writing."
  :sunny     => "Shade will pay around noon."
  :showery   => "Rain will wash the stones, and then a rainbow doubles the applause."
  :breezy    => "The wind will dry as much as the sun."
  :overcast  => "Signs will last a long time."
  :scorching => "Nothing will last outside the shade."
  :gale      => "Nothing will last without a Hush in its row."
}

// The notice about a save with these parts, if it needs one.
pub fn diary_damage(parts: [Part]) -> Text? {
  if not parts.is_empty() and parts.all(part => part.found is none) {
    return "Neither your saved practice nor your diary could be read, so both start again."
  }

  harmed = match (
    parts.any(it => it.is_practice_damaged()),
    parts.any(it => it.is_diary_damaged()),
  ) {
    (false, false) => return none
    (true, false) => "practice was"
    (false, true) => "diary was"
    (true, true) => "practice and diary were"
  }

  "Your saved {harmed} damaged. What could be read is kept."
}

pub const book_damage = "Your saved copybook was damaged. What could be read is kept."

pub table refusal(why: Refusal) -> Str {
  :unswept           => "That stone is under leaves. With practice, more are swept each morning."
  :unlearned         => "You haven't learned that sign yet."
  :in_hand           => "Someone is writing on that stone now."
  :nothing_there     => "There's nothing to wipe there. Choose a sign to write."
  :evening           => "It's too dark to write."
  :nothing_to_follow => "Today's page has no sign on a swept stone. Plan one in the copybook."
}
