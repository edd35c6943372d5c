// The canvas that the film is shown on, and the pointer's work there.
import browser
import vectors
import extra/gestures
import ./aim
import ./booth
import ./celluloid
import ./solid/painter
import ./stage/limelight
import ./stage/monday
import ./stage/motion { ease, mix }
import ./stage/stage
import ./story/cast { Citizen }
import ./story/frame { Frame }
import ./viewpoint { Viewpoint }

var standpoint = Viewpoint {}
var pointers = gestures.Pointers.new()
var hover: PointerEvent? = none

// People stroll in and out from under a mouse that's keeping still.
live target = if @hover is some(event) { citizen_under(event) } else { none }

pub live is_close_up = @standpoint.closeness > 0.5

pub fn circle(turn: F64) { @standpoint.circle(turn, 0) }

pub action toggle_close_up() {
  queue if running

  (from, to) = (@standpoint.closeness, if @is_close_up { 0.0 } else { 1.0 })
  start = await Window.next_frame()
  var part = 0.0
  while part < 1 {
    part = ease(await Window.next_frame(), start, start + 450)
    @standpoint.closeness = mix(from, to, part)
  }
}

pub view Screen() {
  <canvas
    role="img"
    aria-label="The islands of Monday and Tuesday, on either side of the date line"
    class.aiming={@target is not none}
    on.mount={await project(element)}
    on.pointerdown={@pointers.press(event)}
    on.pointermove={move_pointer(event)}
    on.pointerup={if @pointers.lift(event) { tap(event) }}
    on.pointerleave={@hover = none}
    on.pointercancel={@pointers.cancel(event)}
    on.wheel.prevent={follow(gestures.wheel(event, always_zooms: true))}
  ></canvas>
}

fn citizen_under(event: PointerEvent) -> Citizen? {
  camera = @standpoint.camera(event.width, event.height)
  aim.citizen_at(booth.showing, camera, vectors.vec2(event.x, event.y))
}

fn tap(event: PointerEvent) {
  if citizen_under(event) is some(victim) { booth.flatten(victim) }
}

fn move_pointer(event: PointerEvent) {
  if @pointers.move(event) is some(motion) {
    follow(motion)
    @hover = none
  } else if not event.touch {
    @hover = event
  }
}

fn follow(motion: gestures.Motion) {
  @standpoint.circle(-motion.dx * 0.006, motion.dy * 0.004)
  @standpoint.approach(motion.scale.ln() * 1.5)
}

fn project(canvas: HTMLCanvasElement) {
  pen = canvas.get_context("2d") else return
  var before = (await Window.next_frame()).to_int_clamped()
  loop {
    show(canvas, pen, booth.showing)
    now = (await Window.next_frame()).to_int_clamped()

    // A hidden tab gets no frames, and the film should wait for it.
    booth.run(min(now - before, 250))
    before = now
  }
}

fn show(canvas: HTMLCanvasElement, pen: CanvasRenderingContext2D, frame: Frame) {
  (width, height) = (F64(canvas.client_width), F64(canvas.client_height))
  if width < 1 or height < 1 { return }

  sharpness = min(window.device_pixel_ratio, 2.0)
  resize(canvas, (width * sharpness).to_int_clamped(), (height * sharpness).to_int_clamped())
  pen.set_transform(sharpness, 0, 0, sharpness, 0, 0)
  paint_frame(pen, width, height, frame)
}

fn paint_frame(pen: CanvasRenderingContext2D, width: F64, height: F64, frame: Frame) {
  camera = @standpoint.camera(width, height)
  var scene = stage.scene_of(frame)
  if @target is some(citizen) { monday.add_spotlight(edit scene, frame, citizen) }

  celluloid.paint_backdrop(pen, width, height)
  painter.paint(pen, camera, scene)
  if limelight.limelight_in(frame) is some(light) {
    celluloid.paint_limelight(pen, width, height, camera, light)
  }

  if not Window.matches_media("(prefers-reduced-motion: reduce)") {
    celluloid.paint_wear(pen, width, height, frame.time)
  }
}

// Setting a canvas's size is slow even when it's the same.
fn resize(canvas: HTMLCanvasElement, width: Int, height: Int) {
  if canvas.width != width { canvas.width = width }
  if canvas.height != height { canvas.height = height }
}
