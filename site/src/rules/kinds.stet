// The seven invented signs.
import json { Json }

// `first_ml` is the water that a sign takes with no practice, and `learned_at` is how many signs of
// any kind have to be finished before it can be written.
pub table Kind | title: Str | strokes: Int | first_ml: Int | learned_at: Int {
  gather       | "Gather"   | 3            | 480           | 0
  spring       | "Spring"   | 3            | 540           | 0
  canopy       | "Canopy"   | 4            | 660           | 6
  pupil        | "Pupil"    | 5            | 780           | 14
  echo         | "Echo"     | 4            | 720           | 45
  hush         | "Hush"     | 4            | 600           | 100
  crane        | "Crane"    | 7            | 1800          | 300
}

pub Kind is Json
