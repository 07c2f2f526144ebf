// How things stand on each stone, as the player needs to know it.
import ./day { Day }
import ./engine { Engine }
import ./job { Placement }
import ./kinds { Kind }
import ./square { Place, stone_count }
import ./units { ticks_per_second }
import ./game
import ./practice

// A sign with this long or less is shown as about to dry.
pub const urgent_ticks = 8 * ticks_per_second

pub type Condition =
  | unswept
  | bare
  | planned(Kind)
  | unfinished(Kind)
  | working(Kind, ticks_left: Int)
  | faded(Kind)

// `is_tended` says that someone is writing on the stone, or that the calligrapher is going to.
// `faint` is the sign of a bare stone's open entry in the copybook, and `coming` is one that's to
// be written over the stone's own.
pub data Stone {
  key place: Place,
  condition: Condition,
  is_tended: Bool,
  faint: Kind?,
  coming: Kind?,
}

pub fn stones(today: Day, running: Engine, open_entries: [Placement] = []) -> List<Stone> {
  List.filled_by(stone_count, place => Stone {
    place,
    condition: condition_at(place, today, running),
    is_tended: today.job_at(place) is not none or today.calligrapher.request_at(place) is not none,
    faint: open_entries.first_where(entry => entry.place == place)?.kind,
    coming: coming_at(place, today),
  })
}

fn condition_at(place: Place, today: Day, running: Engine) -> Condition {
  if not square.is_swept(place, today.reach) { return :unswept }
  if today.ground.stones[place] is some(sign) and sign.works() {
    return :working(sign.kind, sign.ticks_left(running.drying_rate(place, today.sky)))
  }

  if today.job_at(place) is some(job) and not today.ground.has_other_than(place, job.target.kind) {
    return :unfinished(job.target.kind)
  }

  if today.ground.kind_at(place) is some(kind) { return :faded(kind) }
  if today.calligrapher.request_at(place) is some(request) { return :planned(request.kind) }
  :bare
}

fn coming_at(place: Place, today: Day) -> Kind? {
  in_hand = today.job_at(place)?.target.kind
  present = try (today.ground.kind_at(place) else in_hand)
  wanted = try (today.calligrapher.request_at(place)?.kind else in_hand)
  if wanted == present { none } else { wanted }
}

pub fn Stone.kind(self) -> Kind? {
  match @condition {
    :unswept | :bare => none
    :planned(kind) | :unfinished(kind) | :working(kind, _) | :faded(kind) => kind
  }
}

// The ticks until this stone's sign stops, if it has one that nobody is seeing to.
fn Stone.untended_ticks(self) -> Int? {
  if @is_tended { return none }
  match @condition {
    :working(_, ticks) => ticks
    :faded(_) => 0
    else => none
  }
}

pub fn Stone.is_urgent(self) -> Bool { @untended_ticks() is some(ticks) and ticks <= urgent_ticks }

// Of the signs that nobody is seeing to, the one with the least time left.
pub fn driest(all: [Stone]) -> Place? {
  untended = all.filter(stone => stone.untended_ticks() is not none)
  untended.min_by(stone => stone.untended_ticks() else 0)?.place
}

test "a stone goes from planned to bare by way of every other condition" {
  var played = game.Game(1, practice.Practice()), seen = List<Condition>()
  played.play(:ask(square.center, :gather))
  for _ in 0..1200 {
    condition = condition_at(square.center, played.today, Engine(played.today.ground))
    timeless: Condition = if condition is :working(kind, _) { :working(kind, 0) } else { condition }
    if seen.last() != timeless { seen.push(timeless) }
    _ = played.tick()
  }

  expect seen
    == [:planned(:gather), :unfinished(:gather), :working(:gather, 0), :faded(:gather), :bare]
}
