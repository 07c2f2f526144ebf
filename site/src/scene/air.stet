// Light, wind and rain.
import browser
import ../rules/sky { Sky }
import ./layout { Point, scatter }
import ./shapes { Pen, wash }

// These trail the sky, so that night and rain come on gradually.
pub type Air { night: F64 = 0.0, rain: F64 = 0.0, rainbow: F64 = 0.0, blown: F64 = 0.0 }

pub fn Air.new() -> Air { Air {} }

pub fn Air.animate(edit self, today: Sky, seconds: F64) {
  @night = fade(@night, today.is_evening(), seconds / 1.4)
  @rain = fade(@rain, today.is_raining(), seconds / 0.7)
  @rainbow = fade(@rainbow, today.has_rainbow() and not today.is_evening(), seconds / 3.0)
}

pub fn Air.blow(edit self, today: Sky, seconds: F64) {
  @blown += seconds * (25.0 + 9.0 * F64(today.wind()))
}

fn fade(level: F64, is_on: Bool, step: F64) -> F64 {
  (if is_on { level + step } else { level - step }).clamp(0.0, 1.0)
}

// This runs from -1 at dawn to 1 at sunset.
pub fn hour(today: Sky) -> F64 { 2.0 * F64(today.tick) / F64(today.sunset) - 1.0 }

pub fn Air.paint(self, pen: Pen, today: Sky, time: F64) {
  @paint_wind(pen, today)
  paint_daylight(pen, today)
  if @rainbow > 0.0 { @paint_rainbow(pen) }
  if @rain > 0.0 { @paint_rain(pen, time) }
  if @night > 0.0 { @paint_night(pen, time) }
}

fn Air.paint_wind(self, pen: Pen, today: Sky) {
  streak = "rgb(255 255 255 / {F64(today.wind()) / 200.0})"
  for i in 0..(4 + today.weather.top_wind / 4) {
    x = (@blown * (0.7 + 0.6 * scatter(i, 1)) + layout.width * scatter(i, 2)).floor_mod(
      layout.width
    )
    at = Point(x, layout.height * scatter(i, 3) + 26.0 * (x / 110.0 + F64(i)).sin())
    shapes.leaf(pen, at.plus(0.0, 22.0), 8.0, x / 45.0, "rgb(40 40 30 / 0.1)")
    shapes.leaf(pen, at, 9.0, x / 45.0, "#f3cb52")
    shapes.line(
      pen,
      at.plus(-30.0, 0.0),
      at.plus(-30.0 - 2.0 * F64(today.wind()), 0.0),
      1.5,
      streak,
    )
  }
}

fn paint_daylight(pen: Pen, today: Sky) {
  lowness = hour(today).powi(4)
  if hour(today) < 0.0 {
    wash(pen, "rgb(255 205 185 / {0.12 * lowness})")
  } else {
    wash(pen, "rgb(200 85 40 / {0.24 * lowness})")
  }

  sun = Point(layout.middle.x - 750.0 * hour(today), -120.0)
  glow(pen, sun, 900.0, "255 238 170", F64(today.sun()) / 190.0)
}

fn Air.paint_rainbow(self, pen: Pen) {
  for i, hue in [0, 30, 55, 120, 200, 270] {
    radius = 1150.0 - 15.0 * F64(i)
    color = "hsl({hue} 95% 66% / {0.26 * @rainbow})"
    shapes.ring(pen, Point(layout.middle.x, 1160.0), radius, radius, 15.0, color)
  }
}

// This goes under the marks, so that the player can see to plan in the rain.
pub fn Air.soak_stones(self, pen: Pen) {
  if @rain == 0.0 { return }
  wet_stone = "rgb(31 47 58 / {0.5 * @rain})"
  shapes.slab(pen, layout.corner_of(0), layout.square_size, layout.square_size, 8.0, wet_stone)
}

fn Air.paint_rain(self, pen: Pen, time: F64) {
  wash(pen, "rgb(45 65 90 / {0.35 * @rain})")
  for i in 0..170 {
    age = (time * 1.6 + scatter(i, 1)).floor_mod(1.0)
    landing = Point(layout.width * scatter(i, 2), layout.height * scatter(i, 3))
    drop = landing.plus(-70.0, -420.0).toward(landing, age)
    shapes.line(pen, drop.plus(-5.0, -30.0), drop, 1.5, "rgb(225 238 248 / {0.5 * @rain})")
    shapes.ring(
      pen,
      landing,
      20.0 * age,
      9.0 * age,
      1.5,
      "rgb(225 238 248 / {0.6 * @rain * (1.0 - age)})",
    )
  }
}

fn Air.paint_night(self, pen: Pen, time: F64) {
  wash(pen, "rgb(20 26 66 / {0.6 * @night})")
  for i in 0..40 {
    phase = time * (0.3 + 0.4 * scatter(i, 1)) + F64(i)
    home = Point(layout.width * scatter(i, 2), layout.height * scatter(i, 3))
    firefly = home.plus(40.0 * phase.cos(), 25.0 * (1.7 * phase).sin())
    brightness = @night * (2.0 * phase).sin().abs()
    glow(pen, firefly, 22.0, "255 236 140", 0.5 * brightness)
    shapes.disc(pen, firefly, 2.5, "rgb(255 250 200 / {brightness})")
  }
}

fn glow(pen: Pen, at: Point, radius: F64, rgb: Str, strength: F64) {
  light = pen.create_radial_gradient(at.x, at.y, 0, at.x, at.y, radius)
  light.add_color_stop(0, "rgb({rgb} / {strength})")
  light.add_color_stop(1, "rgb({rgb} / 0)")
  pen.fill_style = light
  pen.fill_rect(at.x - radius, at.y - radius, 2.0 * radius, 2.0 * radius)
}
