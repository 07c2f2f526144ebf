// The few shapes that the whole picture is made of.
import browser
import math { tau }
import ./layout { Point }

pub type Pen = CanvasRenderingContext2D

pub fn oval(pen: Pen, at: Point, across: F64, down: F64, color: Str, turn: F64 = 0.0) {
  pen.fill_style = color
  pen.begin_path()
  pen.ellipse(at.x, at.y, across, down, turn, 0, tau)
  pen.fill()
}

pub fn disc(pen: Pen, at: Point, radius: F64, color: Str) { oval(pen, at, radius, radius, color) }

pub fn ring(pen: Pen, at: Point, across: F64, down: F64, thickness: F64, color: Str) {
  pen.stroke_style = color
  pen.line_width = thickness
  pen.begin_path()
  pen.ellipse(at.x, at.y, across, down, 0, 0, tau)
  pen.stroke()
}

pub fn slab(pen: Pen, corner: Point, across: F64, down: F64, rounding: F64, color: Str) {
  pen.fill_style = color
  pen.begin_path()
  pen.round_rect(corner.x, corner.y, across, down, [rounding])
  pen.fill()
}

pub fn line(pen: Pen, from: Point, to: Point, thickness: F64, color: Str) {
  pen.stroke_style = color
  pen.line_width = thickness
  pen.line_cap = :round
  pen.begin_path()
  pen.move_to(from.x, from.y)
  pen.line_to(to.x, to.y)
  pen.stroke()
}

pub fn polygon(pen: Pen, origin: Point, corners: [Point], color: Str) {
  pen.fill_style = color
  pen.begin_path()
  for corner in corners { pen.line_to(origin.x + corner.x, origin.y + corner.y) }
  pen.fill()
}

// A ginkgo leaf, which is a little fan.
pub fn leaf(pen: Pen, at: Point, size: F64, turn: F64, color: Str) {
  pen.fill_style = color
  pen.begin_path()
  pen.move_to(at.x - 0.9 * size * turn.cos(), at.y - 0.9 * size * turn.sin())
  pen.arc(at.x, at.y, size, turn - 1.2, turn - 0.1)
  pen.line_to(at.x + 0.4 * size * turn.cos(), at.y + 0.4 * size * turn.sin())
  pen.arc(at.x, at.y, size, turn + 0.1, turn + 1.2)
  pen.fill()
}

// Covers the whole picture.
pub fn wash(pen: Pen, color: Str) {
  pen.fill_style = color
  pen.fill_rect(0, 0, layout.width, layout.height)
}
