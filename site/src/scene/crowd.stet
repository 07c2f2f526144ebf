// The onlookers, who stroll up to the square and away again as the signs work and stop.
import math { tau }
import ./figure { Figure }
import ./layout { Point, middle, scatter }

const stroll = 150.0

// Where each onlooker stands, with the best views first.
pub const spots: List<Point> = find_spots()

fn find_spots() -> List<Point> {
  var found = List<Point>()
  for i in 0..3000 {
    spot = Point(300.0 + 1230.0 * scatter(i, 1), 56.0 + 940.0 * scatter(i, 2))
    if is_clear(spot) and found.all(other => other.distance(spot) > 29.0) { found.push(spot) }
  }

  found.sorted_by(spot => (clearance(spot) / 30.0).floor().to_int_clamped())
}

// A person to the south stands further back, so that their head doesn't hide a stone.
fn clearance(feet: Point) -> F64 {
  min(layout.distance_from_square(feet), layout.distance_from_square(feet.plus(0.0, -36.0)))
}

fn is_clear(spot: Point) -> Bool {
  clearance(spot) > 24.0
    and spot.distance(layout.pond) > 215.0
    and spot.distance(layout.bucket.plus(-20.0, 45.0)) > 85.0
    and layout.benches.all(bench => spot.distance(bench) > 80.0)
    and layout.trees.all(tree => spot.distance(tree.center) > tree.radius + 40.0)
}

// For each spot, how far along its onlooker is: 0 is away, and 1 is watching.
pub type Crowd { arrivals: List<F64> }

pub fn Crowd.new() -> Crowd { Crowd { arrivals: List.filled(spots.size, 0.0) } }

pub fn Crowd.animate(edit self, onlookers: Int, seconds: F64) {
  for i, edit arrival in @arrivals {
    step = seconds * (0.35 + 0.4 * scatter(i, 3))
    arrival = (if i < onlookers { arrival + step } else { arrival - step }).clamp(0.0, 1.0)
  }
}

pub fn Crowd.figures(self, time: F64) -> List<Figure> {
  var present = List<Figure>()
  for i, arrival in @arrivals {
    if arrival > 0.0 { present.push(onlooker(i, arrival, time)) }
  }

  present
}

fn onlooker(seed: Int, arrival: F64, time: F64) -> Figure {
  facing = if spots[seed].x < middle.x { 1.0 } else { -1.0 }

  // Every few seconds, each one bounces with delight.
  is_cheering = (time * 0.15 + scatter(seed, 6)).floor_mod(1.0) < 0.12
  Figure {
    role: :onlooker,
    seed,
    feet: spots[seed].plus(-facing * stroll * (1.0 - arrival), 0.0),
    facing,
    stride: (arrival * 4.0 * tau).sin(),
    hop: if is_cheering { 4.0 * (time * 9.0).sin().abs() } else { 0.0 },
    opacity: min(arrival * 2.5, 1.0),
  }
}

test "there's one figure for each onlooker, until the park is full" {
  var gathered = Crowd()
  for (onlookers, drawn) in [(7, 7), (200, 200), (9999, spots.size), (0, 0)] {
    gathered.animate(onlookers, 5.0)
    expect gathered.figures(0.0).size == drawn
  }
}
