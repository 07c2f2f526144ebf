// The stones that a pointer goes over between two of the positions that the browser reports.
import ./rules/square { Place, side }

// A position in stones' widths from the square's north-west corner. It may be outside the square.
pub data Spot { x: F64, y: F64 }

// A stone's corners are cut by this much, as its button's are rounded, so that a diagonal drag
// doesn't catch the stones on either side.
const corner = 0.08

// A pointer that's exactly on a joint is on just one stone: the one to the east or the south.
const hair = 0.000_001

// Each edge of a stone, as the way that it faces and how far it is from the middle that way.
const edges = [
  (1.0, 0.0, 0.5),
  (-1.0, 0.0, 0.5),
  (0.0, 1.0, 0.5),
  (0.0, -1.0, 0.5),
  (1.0, 1.0, 1.0 - corner),
  (1.0, -1.0, 1.0 - corner),
  (-1.0, 1.0, 1.0 - corner),
  (-1.0, -1.0, 1.0 - corner),
]

// The stones under a straight line, in the order that it meets them.
pub fn stones_along(from: Spot, to: Spot) -> List<Place> {
  var met = List<Place>()
  for down in 0..side {
    row = if from.y <= to.y { down } else { side - 1 - down }
    for across in 0..side {
      column = if from.x <= to.x { across } else { side - 1 - across }
      middle = Spot { x: F64(column) + 0.5 - hair, y: F64(row) + 0.5 - hair }
      if meets(from, to, middle) { met.push(row * side + column) }
    }
  }

  met
}

// Cuts off the share of the line that's beyond each edge, and says whether any is left.
fn meets(from: Spot, to: Spot, middle: Spot) -> Bool {
  var enters = 0.0, leaves = 1.0
  for (east, south, distance) in edges {
    before = east * (from.x - middle.x) + south * (from.y - middle.y) - distance
    after = east * (to.x - middle.x) + south * (to.y - middle.y) - distance
    if before > 0.0 and after > 0.0 { return false }
    if before > 0.0 { enters = max(enters, before / (before - after)) }
    if after > 0.0 { leaves = min(leaves, before / (before - after)) }
  }

  enters <= leaves
}
