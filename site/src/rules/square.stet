// The layout of the paving stones, and how many of them a morning's practice opens.

pub const side = 7
pub const stone_count = side * side

// A stone's number, counting along each row from the north-west corner.
pub type Place = Int where 0 <= it < stone_count

pub const center: Place = stone_count / 2

pub fn row(place: Place) -> Int { place / side }

pub fn column(place: Place) -> Int { place % side }

// The length of a walk from one stone to another, with no diagonal steps.
pub fn steps(from: Place, to: Place) -> Int {
  (row(from) - row(to)).abs() + (column(from) - column(to)).abs()
}

// Whether `other` is this stone or one of the eight around it.
pub fn is_around(place: Place, other: Place) -> Bool {
  (row(place) - row(other)).abs() <= 1 and (column(place) - column(other)).abs() <= 1
}

// Distances go by rows and columns, and never round the edge of the square.
pub proof fn stones_form_a_grid(from: Place, to: Place, down: Int, across: Int) {
  require to == from + side * down + across and 0 <= from % side + across < side
  claim row(to) == row(from) + down and column(to) == column(from) + across
  claim steps(from, to) == down.abs() + across.abs()
  claim is_around(from, to) == (-1 <= down <= 1 and -1 <= across <= 1)
}

// A name such as "D4", as on a chessboard.
pub fn name(place: Place) -> Text { "{Char(u8('A' + column(place)))}{row(place) + 1}" }

pub fn named(text: Str) -> Place? {
  for place in 0..stone_count {
    if name(place) == text { return place }
  }

  none
}

pub const full_reach = 10

// How far the leaves have been swept back. Each step of reach opens four more stones.
pub type Reach = Int where 0 <= it <= full_reach

const reach_needed: [Int; stone_count] = [
  10, 9, 6, 5, 7, 8, 10,
  8, 4, 2, 1, 3, 4, 9,
  7, 3, 0, 0, 0, 2, 6,
  5, 1, 0, 0, 0, 1, 5,
  6, 2, 0, 0, 0, 3, 7,
  9, 4, 3, 1, 2, 4, 8,
  10, 8, 7, 5, 6, 9, 10,
]

// The finished signs that earn each reach.
pub const practice_needed = [0, 10, 50, 110, 190, 300, 440, 610, 820, 1070, 1360]

pub fn reach_for(finished_signs: Int) -> Reach {
  claim every reach in 1..=full_reach {
    (reach <= result) == (practice_needed[reach] <= finished_signs)
  }

  for reach in reverse 1..=full_reach {
    if finished_signs >= practice_needed[reach] { return reach }
  }

  0
}

pub fn is_swept(place: Place, reach: Reach) -> Bool { reach_needed[place] <= reach }

pub fn swept_count(reach: Reach) -> Int { reach_needed.count(needed => needed <= reach) }

expect name(0) == "A1" and name(center) == "D4" and name(13) == "G2"
expect named("G2") == 13 and named("H1") is none
expect steps(6, 7) == 7 and not is_around(6, 7)
expect steps(center, 16) == 2 and is_around(center, 16)
expect reach_for(9) == 0 and reach_for(10) == 1 and reach_for(99_999) == full_reach

test "each step of reach opens four stones, from nine to the whole square" (reach: Reach) {
  expect swept_count(reach) == 9 + 4 * reach
}
