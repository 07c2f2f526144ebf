// The marks that tell the player how each sign is doing.
import browser
import ../rules/engine { Engine }
import ../rules/kinds { Kind }
import ../rules/square { Place }
import ../rules/survey { Stone, urgent_ticks }
import ../rules/units { ticks_per_second }
import ./glyphs
import ./ink
import ./layout { Point, stone_size }
import ./shapes { Pen, disc, slab }

const warning = "#c8371c"
const gauge_width = 80.0

// A gauge is full while its sign has at least this long.
const gauge_ticks = 40 * ticks_per_second

// These go under the ink.
pub fn paint_under(pen: Pen, stones: [Stone], running: Engine) {
  for stone in stones {
    if stone.condition == :unswept { continue }
    if running.shade(stone.place) > 0 { paint_shade(pen, stone.place) }
    if running.shelter(stone.place) > 0 { paint_shelter(pen, stone.place) }
    if stone.faint is some(kind) { paint_faint(pen, stone.place, kind) }
    match stone.condition {
      :planned(kind) | :unfinished(kind) =>
        paint_sketch(pen, stone.place, kind, "rgb(60 75 85 / 0.4)")
      :faded(kind) => paint_sketch(pen, stone.place, kind, "rgb(200 55 28 / 0.55)")
      else => {}
    }
  }
}

pub fn paint_over(pen: Pen, stones: [Stone], running: Engine) {
  for stone in stones {
    if stone.condition is :working(kind, ticks) { paint_gauge(pen, stone.place, kind, ticks) }
    if stone.is_tended { frame(pen, stone.place, "#ffffff") }
    if stone.is_urgent() { frame(pen, stone.place, warning) }
    if stone.coming is some(kind) { paint_coming(pen, stone.place, kind) }
  }

  // A sign has a dot for each Echo that strengthens it.
  for sign in running.signs {
    for echo in 1..sign.strength {
      disc(pen, layout.corner_of(sign.place).plus(11.0, 3.0 + 9.0 * F64(echo)), 3.4, "#c98a0c")
    }
  }
}

// Shows which stones a sign would touch from `place`.
pub fn paint_preview(pen: Pen, stones: [Stone], place: Place, kind: Kind) {
  if stones[place].condition == :bare { paint_sketch(pen, place, kind, glyphs.color(kind)) }
  pen.global_alpha = 0.2
  for stone in stones {
    if stone.place == place or engine.touches(kind, place, stone.place) {
      corner = layout.corner_of(stone.place).plus(2.0, 2.0)
      slab(pen, corner, stone_size - 4.0, stone_size - 4.0, 7.0, glyphs.color(kind))
    }
  }

  pen.global_alpha = 1
}

// Ripples on the middle stone invite the morning's first sign.
pub fn paint_invitation(pen: Pen, time: F64) {
  for head_start in [0.1, 0.6] {
    age = (0.4 * time + head_start).floor_mod(1.0)
    radius = 6.0 + 40.0 * age
    color = "rgb(47 120 150 / {1.0 - age})"
    shapes.ring(pen, layout.center_of(square.center), radius, radius, 3.0, color)
  }
}

fn paint_shade(pen: Pen, place: Place) {
  slab(pen, layout.corner_of(place), stone_size, stone_size, 0.0, "rgb(45 95 85 / 0.17)")
  for i in 0..4 {
    (x, y) = (layout.scatter(place, i), layout.scatter(place, i + 4))
    sunspot = layout.corner_of(place).plus(14.0 + 76.0 * x, 14.0 + 70.0 * y)
    shapes.oval(
      pen,
      sunspot,
      5.0 + 2.0 * F64(i),
      3.0 + F64(i),
      "rgb(255 250 215 / 0.2)",
      turn: -0.5,
    )
  }
}

fn paint_shelter(pen: Pen, place: Place) {
  slab(pen, layout.corner_of(place).plus(-2.0, 34.0), 4.0, 36.0, 2.0, "#7fe0d0")
}

// A sign's outline, for one that's planned or has lost a stroke.
fn paint_sketch(pen: Pen, place: Place, kind: Kind, color: Str) {
  pen.stroke_style = color
  pen.line_width = 1.4
  for dabs in glyphs.strokes(kind) {
    shapes.polygon(pen, ink.origin_of(place), glyphs.outline(dabs), "rgb(255 255 255 / 0.55)")
    pen.stroke()
  }
}

// An open entry is a tint of its sign's color, where a request is white with an outline.
fn paint_faint(pen: Pen, place: Place, kind: Kind) {
  pen.global_alpha = 0.28
  for dabs in glyphs.strokes(kind) {
    shapes.polygon(pen, ink.origin_of(place), glyphs.outline(dabs), glyphs.color(kind))
  }

  pen.global_alpha = 1
}

// The sign that's to come is on a badge in the corner, where it can't be taken for the stone's own.
fn paint_coming(pen: Pen, place: Place, kind: Kind) {
  middle = layout.corner_of(place).plus(79.0, 68.0)
  disc(pen, middle, 23.0, "#ffffff")
  disc(pen, middle, 21.0, glyphs.color(kind))
  pen.save()
  pen.translate(middle.x, middle.y)
  pen.scale(0.38, 0.38)
  for dabs in glyphs.strokes(kind) {
    shapes.polygon(pen, Point(-50.0, -50.0), glyphs.outline(dabs), "#ffffff")
  }

  pen.restore()
}

fn paint_gauge(pen: Pen, place: Place, kind: Kind, ticks: Int) {
  start = layout.corner_of(place).plus(12.0, 92.0)
  share = F64(min(ticks, gauge_ticks)) / F64(gauge_ticks)
  color: Str = if ticks <= urgent_ticks { warning } else { glyphs.color(kind) }
  slab(pen, start, gauge_width, 5.0, 2.5, "rgb(0 0 0 / 0.1)")
  slab(pen, start, gauge_width * share, 5.0, 2.5, color)
}

fn frame(pen: Pen, place: Place, color: Str) {
  corner = layout.corner_of(place).plus(3.5, 3.5)
  pen.stroke_style = color
  pen.line_width = 3
  pen.begin_path()
  pen.round_rect(corner.x, corner.y, stone_size - 7.0, stone_size - 7.0, [6.0])
  pen.stroke()
}
