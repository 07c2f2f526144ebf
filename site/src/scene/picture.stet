// The canvas, and the order in which things are painted on it.
import browser
import ./layout
import ./park
import ./shapes { Pen }

pub view Picture() {
  <canvas
    role="img"
    aria-label="A square of paving stones in a park"
    on.mount={paint(element)}
  ></canvas>
}

fn paint(canvas: HTMLCanvasElement) {
  pen = pen_for(canvas) else return
  park.paint(pen, 0)
}

// Sizes a canvas for this screen, and returns a pen that draws in the picture's own units.
fn pen_for(canvas: HTMLCanvasElement) -> Pen? {
  sharpness = window.device_pixel_ratio.clamp(1.0, 1.5)
  canvas.width = (layout.width * sharpness).to_int_clamped()
  canvas.height = (layout.height * sharpness).to_int_clamped()
  pen = try canvas.get_context("2d")
  pen.scale(sharpness, sharpness)
  pen
}
