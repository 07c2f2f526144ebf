// One small person, drawn upright from the point where they stand.
import browser
import math { pi, tau }
import ./layout { Point }
import ./shapes { Pen, disc, line, oval }

pub type Role = calligrapher | helper | onlooker

pub data Figure {
  role: Role,
  // This picks the person's clothes, skin and height.
  seed: Int,
  feet: Point,
  // 1 is to the right, and -1 to the left.
  facing: F64 = -1.0,
  // How far the legs are apart, from -1 to 1.
  stride: F64 = 0.0,
  hop: F64 = 0.0,
  opacity: F64 = 1.0,
  brush_tip: Point? = none,
  has_ladle: Bool = false,
}

const coats: List<Text> = [
  "#c8684f", "#dfa647", "#5b84a6", "#43606f", "#efe6d2", "#7e9a62", "#cf8f9b", "#98694c", "#4f9a94",
]

const skins: List<Text> = ["#f3d0ae", "#e8bb92", "#d09c70", "#9c6a48"]
const hairs: List<Text> = ["#2a2422", "#2a2422", "#4b3427", "#7a5233", "#d6d2ca"]

fn Figure.pick(self, choices: [Text]) -> Text {
  choices[(layout.scatter(@seed, choices.size) * F64(choices.size)).floor().to_int_clamped()]
}

fn Figure.coat(self) -> Text {
  match @role {
    :calligrapher => "#b23a26"
    :helper => "#8450a8"
    :onlooker => @pick(coats)
  }
}

fn Figure.size(self) -> F64 {
  match @role {
    :calligrapher => 1.2
    :helper => 0.85
    :onlooker if @seed % 6 == 2 => 0.68
    :onlooker => 0.9 + 0.16 * layout.scatter(@seed, 1)
  }
}

// `shadow_lean` is how far to the side the sun throws a shadow.
pub fn Figure.paint(self, pen: Pen, shadow_lean: F64) {
  pen.save()
  pen.global_alpha = @opacity
  shadow = @feet.plus(shadow_lean * @size(), 0.0)
  oval(pen, shadow, (12.0 + shadow_lean.abs()) * @size(), 5.0, "rgb(35 40 45 / 0.2)")
  if @brush_tip is some(tip) { @paint_brush(pen, tip) }
  pen.translate(@feet.x, @feet.y - @hop)
  pen.scale(@size() * @facing, @size())
  @paint_body(pen)
  @paint_head(pen)
  if @has_ladle { paint_ladle(pen) }
  if @role == :onlooker and @seed % 17 == 7 { @paint_parasol(pen) }
  pen.restore()
}

fn Figure.paint_body(self, pen: Pen) {
  line(pen, Point(-3.5, -14.0), Point(-3.5 + 6.0 * @stride, -2.0), 5.0, "#39383c")
  line(pen, Point(3.5, -14.0), Point(3.5 - 6.0 * @stride, -2.0), 5.0, "#39383c")
  pen.fill_style = @coat()
  pen.begin_path()
  pen.move_to(-11, -12)
  pen.bezier_curve_to(-12, -46, 12, -46, 11, -12)
  pen.quadratic_curve_to(0, -8, -11, -12)
  pen.fill()
  line(pen, Point(-2.0, -29.0), Point(4.0 - 5.0 * @stride, -20.0), 5.5, "rgb(0 0 0 / 0.15)")
}

fn Figure.paint_head(self, pen: Pen) {
  disc(pen, Point(0.0, -44.0), 9.0, if @role == :calligrapher { "#e6e2da" } else { @pick(hairs) })
  oval(pen, Point(2.5, -41.5), 7.0, 6.5, @pick(skins))
  disc(pen, Point(5.5, -41.5), 1.0, "#2a2422")
  if @role == :calligrapher {
    oval(pen, Point(1.0, -47.0), 17.0, 4.0, "#b8924a")
    crown = [Point(-17.0, 0.0), Point(0.0, -12.0), Point(17.0, 0.0), Point(0.0, 2.0)]
    shapes.polygon(pen, Point(1.0, -48.0), crown, "#f0d488")
  }
}

// The brush is as long as a walking stick, so that nobody has to stoop.
fn Figure.paint_brush(self, pen: Pen, tip: Point) {
  hand = @feet.plus(13.0 * @facing * @size(), -25.0 * @size())
  length = max(tip.distance(hand), 1.0)
  line(pen, tip, tip.toward(hand, 1.0 + 16.0 / length), 3.2, "#8a5f2e")
  line(pen, tip, tip.toward(hand, 9.0 / length), 7.5, "#f7f2e6")
  disc(pen, tip, 3.4, "#2f7896")
  disc(pen, hand, 3.2, @pick(skins))
}

fn paint_ladle(pen: Pen) {
  line(pen, Point(2.0, -21.0), Point(24.0, -25.0), 2.5, "#8a5f2e")
  oval(pen, Point(29.0, -23.0), 8.0, 6.5, "#b9863f")
  oval(pen, Point(29.0, -26.0), 6.5, 2.6, "#7cc0d8")
}

fn Figure.paint_parasol(self, pen: Pen) {
  line(pen, Point(-8.0, -24.0), Point(-7.0, -60.0), 1.5, "#5a4630")
  pen.fill_style = @coat()
  pen.begin_path()
  pen.ellipse(-5, -56, 24, 13, -0.15, pi, tau)
  pen.fill()
}
