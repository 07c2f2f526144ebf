import random

fn names_along(from: (F64, F64), to: (F64, F64)) -> Text {
  stones_along(Spot { x: from.0, y: from.1 }, Spot { x: to.0, y: to.1 })
    .map(place => square.name(place))
    .join(" ")
}

test names_along {
  (0.5, 4.5), (6.5, 4.5)   => "A5 B5 C5 D5 E5 F5 G5"
  (2.5, 9.0), (2.5, 4.2)   => "C7 C6 C5"
  (0.5, 0.5), (6.5, 6.5)   => "A1 B2 C3 D4 E5 F6 G7"
  (2.5, 0.52), (0.5, 2.52) => "C1 B2 A3"
  (2.5, 0.5), (0.5, 1.5)   => "C1 B1 B2 A2"
  (0.5, 1.0), (2.5, 1.0)   => "A2 B2 C2"
  (3.2, 3.2), (3.8, 3.6)   => "D4"
  (-1.0, 1.5), (1.5, -1.0) => "A1"
  (-1.0, 3.0), (-0.1, 9.0) => ""
}

// The stone under one point, worked out without the edges.
fn stone_under(x: F64, y: F64) -> Place? {
  if not (0.0 <= x < 7.0 and 0.0 <= y < 7.0) { return none }
  if (x - x.floor() - 0.5).abs() + (y - y.floor() - 0.5).abs() > 0.92 { return none }
  y.floor().to_int_clamped(0, 6) * 7 + x.floor().to_int_clamped(0, 6)
}

// From two stones before the square to two after it.
fn drawn_spot(edit rng: random.Rng) -> Spot {
  Spot { x: 11.0 * rng.float() - 2.0, y: 11.0 * rng.float() - 2.0 }
}

// The seed is fixed, since among endless lines one would graze a stone between two steps.
test "a line meets the stones that a crawl along it is on, in the same order" {
  var rng = random.new(1)
  for _ in 0..300 {
    (from, to) = (drawn_spot(edit rng), drawn_spot(edit rng))
    var crawled = List<Place>()
    for step in 0..=100_000 {
      share = F64(step) / 100_000.0
      place = stone_under(from.x + (to.x - from.x) * share, from.y + (to.y - from.y) * share)
        else continue
      if crawled.last() != place { crawled.push(place) }
    }

    expect stones_along(from, to) == crawled
  }
}
