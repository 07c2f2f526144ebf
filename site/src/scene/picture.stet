// The canvas, and the order in which things are painted on it.
import browser
import ../rules/square { Reach }
import ../session
import ./crowd { Crowd }
import ./figure { Figure }
import ./ink
import ./layout
import ./park
import ./shapes { Pen }
import ./writers { Writers }

pub view Picture() {
  <canvas
    role="img"
    aria-label="A square of paving stones in a park"
    on.mount={await animate(element)}
  ></canvas>
}

fn animate(canvas: HTMLCanvasElement) {
  backdrop = document.create_element("canvas")
  backdrop_pen = pen_for(backdrop) else return
  pen = pen_for(canvas) else return
  var swept: Reach? = none
  var onlookers = Crowd(), cast = Writers(), time = 0.0
  var last_frame = await Window.next_frame()
  loop {
    if swept != session.today.reach {
      swept = session.today.reach
      park.paint(backdrop_pen, session.today.reach)
    }

    pen.draw_image(backdrop, 0, 0, layout.width, layout.height)
    ink.paint(pen, session.today)
    writers.paint_bucket(pen, session.today.bucket.water)
    paint_people(pen, onlookers.figures(time) + cast.figures())

    now = await Window.next_frame()
    seconds = (now - last_frame) / 1000.0
    last_frame = now
    time += seconds
    onlookers.follow(session.running.onlookers(), seconds)
    cast.follow(session.today, seconds)
  }
}

fn paint_people(pen: Pen, people: [Figure]) {
  for person in people.sorted_by(it => it.feet.y.to_int_clamped()) { person.paint(pen, 0.0) }
}

// Sizes a canvas for this screen, and returns a pen that draws in the picture's own units.
fn pen_for(canvas: HTMLCanvasElement) -> Pen? {
  sharpness = window.device_pixel_ratio.clamp(1.0, 1.5)
  canvas.width = (layout.width * sharpness).to_int_clamped()
  canvas.height = (layout.height * sharpness).to_int_clamped()
  pen = try canvas.get_context("2d")
  pen.scale(sharpness, sharpness)
  pen
}
