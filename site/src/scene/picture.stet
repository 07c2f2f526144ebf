// The canvas, and the order in which things are painted on it.
import browser
import ../rules/square { Reach }
import ../session
import ./ink
import ./layout
import ./park
import ./shapes { Pen }

pub view Picture() {
  <canvas
    role="img"
    aria-label="A square of paving stones in a park"
    on.mount={await animate(element)}
  ></canvas>
}

fn animate(canvas: HTMLCanvasElement) {
  backdrop = document.create_element("canvas")
  backdrop_pen = pen_for(backdrop) else return
  pen = pen_for(canvas) else return
  var swept: Reach? = none
  loop {
    if swept != session.today.reach {
      swept = session.today.reach
      park.paint(backdrop_pen, session.today.reach)
    }

    pen.draw_image(backdrop, 0, 0, layout.width, layout.height)
    ink.paint(pen, session.today)
    _ = await Window.next_frame()
  }
}

// Sizes a canvas for this screen, and returns a pen that draws in the picture's own units.
fn pen_for(canvas: HTMLCanvasElement) -> Pen? {
  sharpness = window.device_pixel_ratio.clamp(1.0, 1.5)
  canvas.width = (layout.width * sharpness).to_int_clamped()
  canvas.height = (layout.height * sharpness).to_int_clamped()
  pen = try canvas.get_context("2d")
  pen.scale(sharpness, sharpness)
  pen
}
