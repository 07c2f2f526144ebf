// The canvas, and the order in which things are painted on it.
import browser
import ../hand
import ../rules/square { Reach }
import ../session
import ./air { Air }
import ./crowd { Crowd }
import ./ink
import ./layout
import ./marks
import ./park
import ./shapes { Pen }
import ./writers { Writers }

pub view Picture() {
  <canvas
    role="img"
    aria-label="A square of paving stones in a park"
    on.mount={await keep_painting(element)}
  ></canvas>
}

// The things that move smoothly between the game's ticks. None of them affects the rules.
type Scene { onlookers: Crowd, cast: Writers, weather: Air, time: F64 = 0.0 }

fn keep_painting(canvas: HTMLCanvasElement) {
  backdrop = document.create_element("canvas")
  backdrop_pen = pen_for(backdrop) else return
  pen = pen_for(canvas) else return
  var scene = Scene { onlookers: Crowd(), cast: Writers(), weather: Air() }
  var swept: Reach? = none, last_frame: F64? = none
  loop {
    now = await Window.next_frame()
    scene.animate((now - (last_frame else now)) / 1000.0)
    last_frame = now
    if swept != session.today.reach {
      swept = session.today.reach
      park.paint(backdrop_pen, session.today.reach)
    }

    pen.draw_image(backdrop, 0, 0, layout.width, layout.height)
    scene.paint(pen)
  }
}

fn Scene.animate(edit self, seconds: F64) {
  @onlookers.animate(session.running.onlookers(), seconds)
  @cast.animate(session.today, seconds)
  @weather.animate(session.today.sky, seconds)
  if not Window.matches_media("(prefers-reduced-motion: reduce)") {
    @weather.blow(session.today.sky, seconds)
    @time += seconds
  }
}

fn Scene.paint(self, pen: Pen) {
  park.paint_carp(pen, @time)
  @weather.soak_stones(pen)
  marks.paint_under(pen, session.stones, session.running)
  if not session.today.has_begun { marks.paint_invitation(pen, @time) }
  if hand.pointed is some(place) and hand.pointed_kind is some(kind) {
    marks.paint_preview(pen, session.stones, place, kind)
  }

  ink.paint(pen, session.today)
  marks.paint_over(pen, session.stones, session.running)
  writers.paint_bucket(pen, session.today.bucket.water)

  people = @onlookers.figures(@time) + @cast.figures()
  for person in people.sorted_by(it => it.feet.y.to_int_clamped()) {
    person.paint(pen, 12.0 * air.hour(session.today.sky))
  }

  @weather.paint(pen, session.today.sky, @time)
}

// Sizes a canvas for this screen, and returns a pen that draws in the picture's own units.
fn pen_for(canvas: HTMLCanvasElement) -> Pen? {
  sharpness = window.device_pixel_ratio.clamp(1.0, 1.5)
  canvas.width = (layout.width * sharpness).to_int_clamped()
  canvas.height = (layout.height * sharpness).to_int_clamped()
  pen = try canvas.get_context("2d")
  pen.scale(sharpness, sharpness)
  pen
}
