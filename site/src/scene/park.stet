// The park. All of it but the carp stays still, and so is painted once each morning.
import browser
import math { tau }
import random { Rng }
import ../rules/square { Place, Reach }
import ./layout { Point, Tree, square_size, stone_size }
import ./shapes { Pen, disc, leaf, line, oval, slab }

pub fn paint(pen: Pen, reach: Reach) {
  var rng = random.new(7)
  paint_lawn(pen, edit rng)
  paint_gravel(pen, edit rng)
  paint_pond(pen, edit rng)
  for place in 0..square.stone_count { paint_stone(pen, place, edit rng) }
  for bench in layout.benches { paint_bench(pen, bench) }
  for tree in layout.trees { paint_tree(pen, tree, edit rng) }
  for place in 0..square.stone_count {
    if not square.is_swept(place, reach) { paint_fallen_leaves(pen, place) }
  }
}

fn between(edit rng: Rng, low: F64, high: F64) -> F64 { low + (high - low) * rng.float() }

fn anywhere(edit rng: Rng) -> Point {
  Point(rng.float() * layout.width, rng.float() * layout.height)
}

fn near(center: Point, spread: F64, edit rng: Rng) -> Point {
  center.plus(between(edit rng, -spread, spread), between(edit rng, -spread, spread))
}

fn paint_lawn(pen: Pen, edit rng: Rng) {
  shapes.wash(pen, "#8ea56d")
  for _ in 0..160 {
    size = between(edit rng, 40.0, 130.0)
    color = "hsl({between(edit rng, 65.0, 115.0)} 30% {between(edit rng, 40.0, 64.0)}% / 0.14)"
    oval(pen, anywhere(edit rng), size, size * 0.55, color)
  }

  for _ in 0..700 {
    root = anywhere(edit rng)
    for lean in [-4.0, 0.5, 4.5] {
      line(pen, root, root.plus(lean, between(edit rng, -11.0, -6.0)), 1.4, "rgb(60 90 50 / 0.25)")
    }
  }
}

fn paint_gravel(pen: Pen, edit rng: Rng) {
  for (edge, color) in [(7.0, "rgb(90 100 60 / 0.3)"), (0.0, "#d9cbab")] {
    half = square_size / 2.0 + 98.0 + edge
    slab(pen, Point(0.0, 440.0 - edge), layout.width, 120.0 + 2.0 * edge, 0.0, color)
    slab(pen, layout.middle.plus(-half, -half), 2.0 * half, 2.0 * half, 90.0, color)
  }

  for _ in 0..6000 {
    disc(pen, anywhere(edit rng), between(edit rng, 0.7, 2.0), "rgb(110 90 60 / 0.13)")
  }

  kerb = layout.corner_of(0).plus(-8.0, -8.0)
  slab(pen, kerb, square_size + 16.0, square_size + 19.0, 12.0, "#85836f")
}

fn paint_stone(pen: Pen, place: Place, edit rng: Rng) {
  corner = layout.corner_of(place).plus(2.0, 2.0)
  size = stone_size - 4.0
  hue = between(edit rng, 30.0, 52.0)
  light = between(edit rng, 77.0, 82.0)
  slab(pen, corner, size, size, 7.0, "hsl({hue} 12% {light + 8.0}%)")
  slab(pen, corner.plus(0.0, 2.0), size, size - 2.0, 7.0, "hsl({hue} 10% {light}%)")
  for _ in 0..130 {
    color = if rng.chance(0.6) { "rgb(70 65 55 / 0.13)" } else { "rgb(255 255 255 / 0.35)" }
    disc(pen, near(layout.center_of(place), 47.0, edit rng), between(edit rng, 0.4, 1.3), color)
  }
}

// Each stone has its own seed, so that sweeping one doesn't move the leaves on the rest.
fn paint_fallen_leaves(pen: Pen, place: Place) {
  var rng = random.new(place)
  slab(pen, layout.corner_of(place), stone_size, stone_size, 4.0, "rgb(120 105 65 / 0.4)")
  for _ in 0..26 {
    at = near(layout.center_of(place), 46.0, edit rng)
    (size, turn) = (between(edit rng, 7.0, 11.0), rng.float() * tau)
    color = "hsl({between(edit rng, 34.0, 50.0)} 58% {between(edit rng, 54.0, 68.0)}%)"
    leaf(pen, at.plus(1.0, 2.0), size, turn, "rgb(70 50 20 / 0.18)")
    leaf(pen, at, size, turn, color)
  }
}

fn paint_pond(pen: Pen, edit rng: Rng) {
  oval(pen, layout.pond, 180.0, 128.0, "#79aaa6")
  for depth in 1..=5 {
    inset = 16.0 * F64(depth)
    oval(pen, layout.pond, 180.0 - inset, 128.0 - inset, "rgb(35 95 110 / 0.13)")
  }

  for i in 0..40 {
    angle = tau * F64(i) / 40.0
    at = near(layout.pond.plus(182.0 * angle.cos(), 130.0 * angle.sin()), 5.0, edit rng)
    size = between(edit rng, 12.0, 22.0)
    oval(pen, at.plus(0.0, 4.0), size, size * 0.7, "rgb(40 55 45 / 0.35)")
    oval(pen, at, size, size * 0.7, "hsl(45 8% {between(edit rng, 58.0, 74.0)}%)")
  }

  for i in 0..7 {
    pad = near(layout.pond.plus(10.0, 0.0), 52.0, edit rng)
    oval(pen, pad, 19.0, 13.0, "hsl({between(edit rng, 95.0, 125.0)} 30% 52%)")
    if i % 3 == 0 { disc(pen, pad.plus(3.0, -4.0), 6.0, "#f6cdd3") }
  }
}

pub fn paint_carp(pen: Pen, time: F64) {
  for i, color in ["#e98a4e", "#f2e6d4", "#d9663f"] {
    angle = time * (0.16 + 0.05 * F64(i)) + 2.4 * F64(i)
    (across, down) = (140.0 - 9.0 * F64(i), 96.0 - 7.0 * F64(i))
    for j, girth in [4.5, 6.0, 6.0, 5.0, 3.5, 2.2, 4.0] {
      along = angle - 0.04 * F64(j)
      sway = 0.5 * F64(j) * (5.0 * time - 0.7 * F64(j)).sin()
      at = layout.pond.plus((across + sway) * along.cos(), (down + sway) * along.sin())
      disc(pen, at, girth, color)
    }
  }
}

fn paint_bench(pen: Pen, center: Point) {
  corner = center.plus(-62.0, -30.0)
  slab(pen, corner.plus(2.0, 34.0), 124.0, 24.0, 10.0, "rgb(30 50 30 / 0.22)")
  for x in [12.0, 106.0] { slab(pen, corner.plus(x, -4.0), 6.0, 56.0, 2.0, "#4a4038") }
  for y in [0.0, 10.0] { slab(pen, corner.plus(0.0, y), 124.0, 8.0, 3.0, "#8c5f3c") }
  for y in [23.0, 32.0] { slab(pen, corner.plus(0.0, y), 124.0, 8.0, 3.0, "#b07d50") }
}

// The crown is built up in layers, each smaller and lighter than the one below.
fn paint_tree(pen: Pen, tree: Tree, edit rng: Rng) {
  Tree { center, radius, hue } = tree
  for _ in 0..40 {
    shadow = within(center.plus(10.0, 50.0), radius * 0.85, edit rng)
    disc(pen, shadow, 55.0, "rgb(30 55 35 / 0.07)")
  }

  for layer in [0.0, 1.0, 2.0, 3.0] {
    for _ in 0..30 {
      bough = within(center.plus(0.0, -8.0 * layer), radius * (0.85 - 0.1 * layer), edit rng)
      light = 40.0 + 7.0 * layer
      if layer < 2.0 {
        disc(pen, bough, 40.0, "hsl({hue - 6.0} 62% {light - 2.0}%)")
      }

      for _ in 0..34 {
        color = "hsl({hue + between(edit rng, -5.0, 5.0)} 66% {light + 6.0 * rng.float()}%)"
        leaf(pen, within(bough, 50.0, edit rng), 9.0, rng.float() * tau, color)
      }
    }
  }
}

fn within(center: Point, radius: F64, edit rng: Rng) -> Point {
  (angle, distance) = (rng.float() * tau, radius * rng.float().sqrt())
  center.plus(distance * angle.cos(), distance * angle.sin())
}
