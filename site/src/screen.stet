// The canvas that the film is shown on, and the pointer's work there.
import browser
import vectors
import extra/gestures
import ./aim { Clicks, Target }
import ./booth
import ./buttons
import ./picture { Picture }
import ./stage/motion { ease, mix }
import ./viewpoint { Viewpoint }

var standpoint = Viewpoint {}
var pointers = gestures.Pointers.new()
var hover: PointerEvent? = none
var clicks = Clicks()

// The milliseconds that have passed. Unlike the film's, they go on during a pause or a replay.
var watched = 0

// People stroll in and out from under a mouse that's keeping still.
live target = if @hover is some(event) { target_under(event) } else { none }

pub live is_close_up = @standpoint.closeness > 0.5

pub fn circle(turn: F64, pitch: F64) { @standpoint.circle(turn, pitch) }

pub fn approach(step: F64) { @standpoint.approach(step) }

pub action toggle_close_up() {
  queue if running

  (from, to) = (@standpoint.closeness, if @is_close_up { 0.0 } else { 1.0 })
  start = await Window.next_frame()
  var part = 0.0
  while part < 1 {
    part = ease(await Window.next_frame(), start, start + 450)
    @standpoint.closeness = mix(from, to, part)
  }
}

pub view Screen() {
  <canvas
    role="img"
    aria-label="The islands of Monday and Tuesday, on either side of the date line"
    class.aiming={@target is not none}
    on.mount={await project(element)}
    on.pointerdown={if buttons.is_main(event) { @pointers.press(event) }}
    on.pointermove={move_pointer(event)}
    on.pointerup={if @pointers.lift(event) { tap(event) }}
    on.pointerleave={@hover = none}
    on.pointercancel={@pointers.cancel(event)}
    on.lostpointercapture={@pointers.cancel(event)}
    on.wheel.prevent={follow(gestures.wheel(event, always_zooms: true))}
  ></canvas>
}

fn target_under(event: PointerEvent) -> Target? {
  camera = @standpoint.camera(event.width, event.height)
  aim.target_at(booth.showing, camera, vectors.vec2(event.x, event.y))
}

fn tap(event: PointerEvent) {
  camera = @standpoint.camera(event.width, event.height)
  match @clicks.aim(booth.showing, camera, vectors.vec2(event.x, event.y), @watched) {
    some(:victim(victim)) => booth.flatten(victim)
    some(:precaution(precaution)) => booth.ask_for(precaution)
    none => {}
  }
}

fn move_pointer(event: PointerEvent) {
  if @pointers.move(event) is some(motion) {
    follow(motion)
    @hover = none
  } else if not event.touch {
    @hover = event
  }
}

fn follow(motion: gestures.Motion) {
  circle(-motion.dx * 0.006, motion.dy * 0.004)
  approach(motion.scale.ln() * 1.5)
}

fn project(canvas: HTMLCanvasElement) {
  pen = canvas.get_context("2d") else return
  plate = document.create_element("canvas").get_context("2d") else return
  var painted: Picture? = none
  var before = (await Window.next_frame()).to_int_clamped()
  loop {
    wanted = picture_for(canvas)
    if painted != wanted { wanted.paint(pen, plate) }
    painted = wanted
    now = (await Window.next_frame()).to_int_clamped()

    // A hidden tab gets no frames, and the film should wait for it.
    elapsed = min(now - before, 250)
    booth.run(elapsed)
    @watched += elapsed
    before = now
  }
}

fn picture_for(canvas: HTMLCanvasElement) -> Picture {
  Picture {
    frame: booth.showing,
    standpoint: @standpoint,
    target: @target,
    width: F64(canvas.client_width),
    height: F64(canvas.client_height),
    sharpness: min(window.device_pixel_ratio, 2.0),
    flickers: not Window.matches_media("(prefers-reduced-motion: reduce)"),
  }
}
