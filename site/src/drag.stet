// Which stones a drag comes to, and which of those it acts on. pointer.stet tells it where it is.
import ./rules/square { Place }
import ./rules/survey { Stone }
import ./trail { Spot }

pub type Drag {
  // The browser's number for the mouse or the finger.
  pointer: Int,
  is_held: Bool = true,
  // Whether it began with a brush, on a stone that had no sign and no request.
  is_from_bare: Bool,
  pub readonly has_left_first_stone: Bool = false,
  // The last stone that it was on, and where it is now, which may be off the square.
  latest: Place,
  spot: Spot,
}

pub fn Drag.new(pointer: Int, first: Stone, spot: Spot, has_cloth: Bool) -> Drag {
  is_from_bare = not has_cloth and first.kind() is none
  Drag { pointer, is_from_bare, latest: first.place, spot }
}

// The pointer that's making this drag, until it's let go.
pub fn Drag.holder(self) -> Int? {
  if @is_held { @pointer } else { none }
}

pub fn Drag.let_go(edit self) { @is_held = false }

// Returns the stones that it comes to on the way, in order. Its first stone counts once it has
// reached another, since until then it may be just a click.
pub fn Drag.move_to(edit self, spot: Spot) -> List<Place> {
  var reached = List<Place>()
  if spot == @spot { return reached }
  for place in trail.stones_along(@spot, spot) {
    if place == @latest { continue }
    if not @has_left_first_stone { reached.push(@latest) }
    reached.push(place)
    @has_left_first_stone = true
    @latest = place
  }

  @spot = spot
  reached
}

// A drag keeps to stones like its first, so that sweeping over signs to rewrite them doesn't fill
// the gaps between them.
pub fn Drag.acts_on(self, stone: Stone, has_cloth: Bool) -> Bool {
  match stone.condition {
    :unswept | :unfinished(_) => false
    :bare => @is_from_bare or (has_cloth and stone.faint is not none)
    :planned(_) => has_cloth
    :working(_, _) | :faded(_) => not @is_from_bare
  }
}
