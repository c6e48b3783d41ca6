// The canvas, and the loop that paints it.
import browser
import ../draw/orbits
import ../draw/pen { Pen }
import ../draw/surface
import ../rules/camera { Camera }
import ../rules/vector { Vector }
import ../state/motion
import ../state/observer
import ./caption

pub view Stage() {
  <canvas
    id="sky"
    role="img"
    aria-label={caption.describe(observer.looking)}
    on.mount={await animate(element)}
  ></canvas>
}

fn animate(canvas: HTMLCanvasElement) {
  pen = canvas.get_context("2d") else return
  var camera = Camera(), last_frame: F64? = none
  loop {
    now = await Window.next_frame()
    seconds = (now - (last_frame else now)) / 1000.0
    last_frame = now
    camera.follow(motion.sky, observer.looking, seconds, is_instant: motion.is_unwelcome())
    size = fit(canvas, pen)
    if observer.looking.mode == :surface {
      surface.draw(pen, size, motion.sky, observer.looking, camera.spin)
    } else {
      orbits.draw(pen, size, motion.sky, camera, observer.looking)
    }
  }
}

// Gives the canvas as many pixels as the screen has there, and returns its size in CSS pixels.
fn fit(canvas: HTMLCanvasElement, pen: Pen) -> Vector {
  size = Vector { x: F64(max(canvas.client_width, 1)), y: F64(max(canvas.client_height, 1)) }
  density = min(window.device_pixel_ratio, 2.0)
  (width, height) =
    ((size.x * density).to_int_clamped(1, 16_384), (size.y * density).to_int_clamped(1, 16_384))
  if canvas.width != width or canvas.height != height {
    canvas.width = width
    canvas.height = height
  }

  pen.set_transform(density, 0, 0, density, 0, 0)
  pen.line_join = :round
  size
}
