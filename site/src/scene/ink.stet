// The water on the stones.
import browser
import ../rules/day { Day }
import ../rules/job { Job }
import ../rules/sign { Sign }
import ../rules/square { Place }
import ./glyphs { Dab }
import ./layout { Point }
import ./shapes { Pen }

const wet_stone = "#1f2f3a"
const halo_wetness = 0.85

pub fn paint(pen: Pen, today: Day) {
  for place, stone in today.ground.stones {
    if stone is some(written) { paint_sign(pen, place, written) }
  }

  for busy in today.jobs() {
    // A first stroke shows only once it has cleared the old sign, so two kinds are never mixed.
    if busy.walk_left == 0
        and not today.ground.has_other_than(busy.target.place, busy.target.kind) {
      paint_stroke(pen, origin_of(busy.target.place), laid_so_far(busy), 1.0)
    }
  }
}

// The top left corner of a sign's box.
pub fn origin_of(place: Place) -> Point { layout.center_of(place).plus(-50.0, -51.0) }

pub fn brush_tip(busy: Job) -> Point {
  latest = laid_so_far(busy).last() else panic("a stroke that's begun has dabs")
  origin_of(busy.target.place).plus(latest.at.x, latest.at.y)
}

fn laid_so_far(busy: Job) -> List<Dab> {
  share = F64(busy.effort_spent) / F64(busy.stroke_effort)
  glyphs.begun(glyphs.strokes(busy.target.kind)[busy.strokes_done], share)
}

fn paint_sign(pen: Pen, place: Place, written: Sign) {
  for i, dabs in glyphs.strokes(written.kind) {
    if written.strokes[i] == 0 { continue }
    wetness = F64(written.strokes[i]) / F64(sign.fresh_water(i))
    paint_stroke(pen, origin_of(place), shrunk(dabs, wetness, 7 * place + i), wetness)
  }
}

// A stroke dries from its edges inward, and unevenly.
fn shrunk(dabs: [Dab], wetness: F64, seed: Int) -> List<Dab> {
  dryness = (1.0 - wetness) * (1.0 - wetness)
  List.filled_by(dabs.size, i => {
    patch = 0.5 + 0.3 * (F64(i) * 0.7 + F64(seed)).sin() + 0.2 * layout.scatter(i, seed)
    Dab { ..dabs[i], radius: dabs[i].radius * (1.0 - 0.8 * dryness * patch) }
  })
}

// Even the last of the water stays plain to see, since the sign works until it's gone.
fn paint_stroke(pen: Pen, origin: Point, dabs: [Dab], wetness: F64) {
  pen.global_alpha = 0.3 + 0.62 * wetness
  shapes.polygon(pen, origin, glyphs.outline(dabs), wet_stone)
  if wetness > halo_wetness { paint_halo(pen, wetness - halo_wetness) }
  pen.global_alpha = 1
}

// The stroke's path again, where the stone soaks it up. On every stroke of a full square, this took
// a quarter of each frame, so only fresh ones have it.
fn paint_halo(pen: Pen, opacity: F64) {
  pen.global_alpha = opacity
  pen.stroke_style = wet_stone
  pen.line_width = 5
  pen.line_join = :round
  pen.stroke()
}
