// How each sign looks: its shape, in a box that's 100 units across, and the color of its gauge.
import math { pi }
import ../rules/kinds { Kind }
import ./layout { Point }

pub table color(kind: Kind) -> Literal {
  :gather => "#b9770e"
  :spring => "#2487b3"
  :canopy => "#45873c"
  :pupil  => "#8450a8"
  :echo   => "#33415c"
  :hush   => "#17907f"
  :crane  => "#c4477f"
}

// Each stroke is a curve through points, which are written as (x, y, the brush's radius).
fn drafts(kind: Kind) -> List<List<(Int, Int, Int)>> {
  match kind {
    :gather => [
      [(39, 17, 5), (22, 38, 6), (33, 63, 4), (72, 84, 0)],
      [(63, 16, 4), (79, 38, 6), (66, 63, 4), (26, 85, 0)],
      [(47, 35, 2), (51, 42, 6), (51, 48, 5)],
    ]
    :spring => [
      [(53, 14, 5), (46, 34, 3), (56, 58, 5), (52, 80, 6), (32, 75, 0)],
      [(39, 59, 0), (30, 40, 3), (18, 40, 6)],
      [(63, 50, 0), (71, 29, 3), (83, 29, 6)],
    ]
    :canopy => [
      [(46, 11, 2), (51, 16, 4), (53, 20, 4)],
      [(13, 50, 4), (28, 35, 4), (52, 31, 3), (74, 37, 6), (90, 52, 0)],
      [(51, 36, 4), (52, 60, 3), (50, 80, 5), (33, 75, 0)],
      [(67, 55, 1), (72, 61, 4), (74, 68, 5)],
    ]
    :pupil => [
      [(35, 14, 3), (40, 18, 6), (41, 22, 6)],
      [(16, 43, 4), (42, 38, 3), (70, 34, 3)],
      [(42, 38, 4), (36, 61, 5), (14, 82, 0)],
      [(39, 57, 1), (49, 74, 5), (63, 81, 1)],
      [(78, 15, 3), (77, 52, 2), (78, 68, 6), (81, 84, 0)],
    ]
    :echo => [
      [(45, 14, 4), (37, 34, 5), (11, 45, 0)],
      [(54, 11, 0), (63, 34, 4), (85, 42, 5)],
      [(15, 56, 5), (37, 64, 4), (46, 86, 0)],
      [(88, 53, 0), (63, 63, 5), (56, 82, 4)],
    ]
    :hush => [
      [(20, 28, 4), (34, 22, 4), (48, 28, 3), (62, 25, 0)],
      [(13, 49, 4), (29, 43, 5), (46, 49, 3), (62, 46, 0)],
      [(22, 69, 4), (33, 64, 4), (44, 68, 2), (54, 66, 0)],
      [(72, 14, 5), (78, 44, 4), (76, 79, 6), (56, 82, 0)],
    ]
    :crane => [
      [(33, 16, 4), (24, 18, 2), (8, 25, 0)],
      [(34, 16, 3), (37, 27, 2), (27, 42, 3), (36, 55, 4)],
      [(36, 55, 4), (58, 59, 6), (88, 64, 0)],
      [(45, 51, 4), (55, 32, 5), (76, 11, 0)],
      [(58, 51, 3), (73, 42, 4), (91, 29, 0)],
      [(49, 62, 2), (47, 76, 1), (48, 86, 2)],
      [(60, 63, 2), (68, 74, 2), (53, 78, 0)],
    ]
  }
}

const dabs_per_segment = 7

// One touch of the brush along a stroke.
pub data Dab { at: Point, radius: F64 }

const smoothed: List<List<List<Dab>>> = Kind.all.map(kind => drafts(kind).map(smooth))

pub fn strokes(kind: Kind) -> [List<Dab>] { smoothed[Int(kind)] }

fn smooth(draft: [(Int, Int, Int)]) -> List<Dab> {
  last = draft.size - 1
  List.filled_by(last * dabs_per_segment + 1, step => {
    segment = step / dabs_per_segment
    share = F64(step % dabs_per_segment) / F64(dabs_per_segment)
    around = [-1, 0, 1, 2].map(offset => draft[(segment + offset).clamp(0, last)])
    Dab {
      at: Point(spline(around.map(it => it.0), share), spline(around.map(it => it.1), share)),
      radius: max(spline(around.map(it => it.2), share), 0.0) + 0.4,
    }
  })
}

// A Catmull-Rom curve, which runs between the middle two of four values.
fn spline(values: [Int], t: F64) -> F64 {
  (a, b, c, d) = (F64(values[0]), F64(values[1]), F64(values[2]), F64(values[3]))
  b + 0.5 * t * (c - a + t * (2.0 * a - 5.0 * b + 4.0 * c - d + t * (3.0 * (b - c) + d - a)))
}

// The first part of a stroke, as far as the brush has got.
pub fn begun(dabs: [Dab], share: F64) -> [Dab] {
  dabs[..(share * F64(dabs.size)).ceil().to_int_clamped(2, dabs.size)]
}

// The edge of a stroke: down one side, round the end, and back up the other.
pub fn outline(dabs: [Dab]) -> List<Point> { one_side(dabs) + one_side(dabs.reversed()) }

fn one_side(dabs: [Dab]) -> List<Point> {
  var edge = List<Point>()
  for i, dab in dabs {
    (behind, ahead) = (dabs[max(i - 1, 0)].at, dabs[min(i + 1, dabs.size - 1)].at)
    heading = (ahead.y - behind.y).atan2(ahead.x - behind.x)
    corners = if i == dabs.size - 1 { 5 } else { 1 }
    for corner in 0..corners {
      angle = heading - pi / 2.0 + pi * F64(corner) / 5.0
      edge.push(dab.at.plus(dab.radius * angle.cos(), dab.radius * angle.sin()))
    }
  }

  edge
}

test "a sign is drawn with as many strokes as the rules give it, inside its box" (kind: Kind) {
  expect strokes(kind).size == kind.strokes
  for dabs in strokes(kind) {
    expect outline(dabs).all(point => 0.0 < point.x < 100.0 and 0.0 < point.y < 100.0)
  }
}
