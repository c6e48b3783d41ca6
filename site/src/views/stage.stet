// The canvas, and the loop that paints it.
import browser
import extra/gestures
import extra/zoomable/buttons
import ../draw/orbits
import ../draw/pen { Pen }
import ../draw/surface
import ../rules/camera { Camera, least_zoom }
import ../rules/picking { Target, moon_at }
import ../rules/vector { Vector }
import ../rules/viewpoint { most_zoom }
import ../state/motion
import ../state/observer
import ./caption
import ./close_passes
import ./desk

// What the latest frame drew.
var targets: List<Target> = []

pub view Stage() {
  var pointers = gestures.Pointers.new()
  var is_over_moon = false

  // This is rounded, so that it doesn't waver as the orbits do.
  live widest = least_zoom(motion.sky, observer.looking).round_to(2)

  fn zoom_by(factor: F64) { observer.zoom_by(factor, @widest) }

  fn move(event: PointerEvent) {
    @is_over_moon = moon_at(@targets, Vector { x: event.x, y: event.y }) is not none
    if @pointers.move(event) is some(pinch) { zoom_by(pinch.scale) }
  }

  fn lift(event: PointerEvent) {
    if not @pointers.lift(event) { return }
    before = observer.looking
    observer.tap(moon_at(@targets, Vector { x: event.x, y: event.y }) else return)
    if observer.looking != before and observer.looking.pair() is not none { desk.show_naming() }
  }

  <canvas
    id="sky"
    role="img"
    aria-label={caption.describe(observer.looking)}
    on.mount={await animate(element)}
    class.over-moon={@is_over_moon}
    on.pointerdown={if event.button == 0 { @pointers.press(event) }}
    on.pointermove={move(event)}
    on.pointerup={lift(event)}
    on.pointercancel={@pointers.cancel(event)}
    on.wheel.prevent={zoom_by(gestures.wheel(event, always_zooms: true).scale)}
  ></canvas>
  if observer.looking.mode != :surface {
    <buttons.Buttons
      can_zoom_in={observer.looking.zoom < most_zoom}
      can_zoom_out={observer.looking.zoom > @widest}
      on.zoom={zoom_by(value)}
    />
  }
}

fn animate(canvas: HTMLCanvasElement) {
  pen = canvas.get_context("2d") else return
  var camera = Camera(), last_frame: F64? = none
  loop {
    now = await Window.next_frame()
    seconds = (now - (last_frame else now)) / 1000.0
    last_frame = now
    camera.follow(
      motion.sky,
      observer.looking,
      seconds,
      is_instant: motion.prefers_reduced_motion(),
      is_paused: not motion.is_playing,
    )
    size = fit(canvas, pen)
    @targets = if observer.looking.mode == :surface {
      surface.draw(pen, size, motion.sky, observer.looking, camera.spin)
    } else {
      orbits.draw(pen, size, motion.sky, camera, observer.looking, close_passes.at_hand is not none)
    }
  }
}

// Gives the canvas as many pixels as the screen has there, and returns its size in CSS pixels.
fn fit(canvas: HTMLCanvasElement, pen: Pen) -> Vector {
  size = Vector { x: F64(max(canvas.client_width, 1)), y: F64(max(canvas.client_height, 1)) }
  density = min(window.device_pixel_ratio, 2.0)
  (width, height) =
    ((size.x * density).to_int_clamped(1, 16_384), (size.y * density).to_int_clamped(1, 16_384))
  if canvas.width != width or canvas.height != height {
    canvas.width = width
    canvas.height = height
  }

  pen.set_transform(density, 0, 0, density, 0, 0)
  pen.line_join = :round
  size
}
