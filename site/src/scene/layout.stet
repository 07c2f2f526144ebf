// Where things are in the picture, in its own units. app.css has the same sizes, and scales the
// canvas to suit the window. Any of its edges may be cropped, but never the square in its middle.
import ../rules/square { Place }

pub const width = 1800.0
pub const height = 1000.0

pub const stone_size = 104.0
pub const square_size = stone_size * F64(square.side)
pub const square_left = (width - square_size) / 2.0
pub const square_top = (height - square_size) / 2.0

pub data Point { x: F64, y: F64 }

pub const middle = Point { x: width / 2.0, y: height / 2.0 }
pub const pond = Point { x: 215.0, y: 800.0 }
pub const pond_bank = Point { x: 400.0, y: 790.0 }
pub const bucket = Point { x: 490.0, y: 690.0 }
pub const benches = [Point { x: 1502.0, y: 690.0 }, Point { x: 297.0, y: 390.0 }]

pub data Tree { center: Point, radius: F64, hue: F64 }

pub const trees = [
  Tree { center: Point(210.0, 60.0), radius: 235.0, hue: 46.0 },
  Tree { center: Point(1640.0, 110.0), radius: 220.0, hue: 42.0 },
  Tree { center: Point(1680.0, 980.0), radius: 200.0, hue: 16.0 },
]

pub fn Point.new(x: F64, y: F64) -> Point { Point { x, y } }

pub fn Point.plus(self, dx: F64, dy: F64) -> Point { Point(@x + dx, @y + dy) }

pub fn Point.distance(self, other: Point) -> F64 { (@x - other.x).hypot(@y - other.y) }

// The point that's `share` of the way to `other`.
pub fn Point.toward(self, other: Point, share: F64) -> Point {
  @plus((other.x - @x) * share, (other.y - @y) * share)
}

pub fn corner_of(place: Place) -> Point {
  Point(
    square_left + stone_size * F64(square.column(place)),
    square_top + stone_size * F64(square.row(place)),
  )
}

pub fn center_of(place: Place) -> Point {
  corner_of(place).plus(stone_size / 2.0, stone_size / 2.0)
}

// How far outside the square a point is, which is negative inside it.
pub fn distance_from_square(point: Point) -> F64 {
  max((point.x - middle.x).abs(), (point.y - middle.y).abs()) - square_size / 2.0
}

// A number from 0 to 1 that looks random, and is always the same for the same arguments.
pub fn scatter(index: Int, salt: Int) -> F64 {
  ((F64(index) * 12.9898 + F64(salt) * 78.233).sin() * 43758.5453).floor_mod(1.0)
}

expect center_of(square.center) == middle
