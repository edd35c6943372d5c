// The canvas that the film is shown on, and the pointer's work there.
import browser
import extra/gestures
import ./celluloid
import ./solid/painter
import ./stage/stage
import ./story/frame { Frame }
import ./viewpoint { Viewpoint }

var standpoint = Viewpoint {}
var pointers = gestures.Pointers.new()

pub view Screen() {
  <canvas
    role="img"
    aria-label="The islands of Monday and Tuesday, on either side of the date line"
    on.mount={await project(element)}
    on.pointerdown={@pointers.press(event)}
    on.pointermove={if @pointers.move(event) is some(motion) { follow(motion) }}
    on.pointerup={@pointers.lift(event)}
    on.pointercancel={@pointers.cancel(event)}
    on.wheel.prevent={follow(gestures.wheel(event, always_zooms: true))}
  ></canvas>
}

fn follow(motion: gestures.Motion) {
  @standpoint.circle(-motion.dx * 0.006, motion.dy * 0.004)
  @standpoint.approach(motion.scale.ln() * 1.5)
}

fn project(canvas: HTMLCanvasElement) {
  pen = canvas.get_context("2d") else return
  loop {
    now = await Window.next_frame()
    show(canvas, pen, Frame { time: now.to_int_clamped(), gags: [] })
  }
}

fn show(canvas: HTMLCanvasElement, pen: CanvasRenderingContext2D, frame: Frame) {
  (width, height) = (F64(canvas.client_width), F64(canvas.client_height))
  if width < 1 or height < 1 { return }

  sharpness = min(window.device_pixel_ratio, 2.0)
  resize(canvas, (width * sharpness).to_int_clamped(), (height * sharpness).to_int_clamped())
  pen.set_transform(sharpness, 0, 0, sharpness, 0, 0)
  celluloid.paint_backdrop(pen, width, height)
  painter.paint(pen, @standpoint.camera(width, height), stage.scene_of(frame))
  if not Window.matches_media("(prefers-reduced-motion: reduce)") {
    celluloid.paint_wear(pen, width, height, frame.time)
  }
}

// Setting a canvas's size is slow even when it's the same.
fn resize(canvas: HTMLCanvasElement, width: Int, height: Int) {
  if canvas.width != width { canvas.width = width }
  if canvas.height != height { canvas.height = height }
}
