// The hand crank. It's geared to the film, so the motor turns it too.
import math { pi, tau }
import ./booth
import ./buttons

const turn_time = 3000.0

// The pointer that has the crank until it lifts, and its bearing from the hub, which is none while
// it's too near to have one.
data Grip { pointer: Int, bearing: F64? }

var grip: Grip? = none

pub view Crank() {
  <svg
    class="crank"
    viewBox="-50 -50 100 100"
    role="slider"
    tabindex="0"
    aria-label="Hand crank"
    aria-valuemin="0"
    aria-valuemax={booth.film.reel.length / 1000}
    aria-valuenow={booth.film.time / 1000}
    on.pointerdown={take_hold(event)}
    on.pointermove={turn(event)}
    on.pointerup={let_go(event)}
    on.pointercancel={let_go(event)}
    on.lostpointercapture={let_go(event)}
    on.wheel.prevent={booth.wind((event.dy * 3).to_int_clamped(-1000, 1000))}
  >
    <circle class="wheel" r="45"/>
    <g transform="rotate({F64(booth.film.time) / turn_time * 360})">
      for hole in 0..5 {
        <circle class="hole" cx="-27" r="10" transform="rotate({hole * 72})"/>
      }
      <path class="arm" d="M0 0H34"/>
      <circle class="knob" r="5"/>
      <circle class="knob" cx="36" r="12"/>
    </g>
  </svg>
}

fn bearing_of(event: PointerEvent) -> F64? {
  (x, y) = (event.x - event.width / 2, event.y - event.height / 2)
  if x.hypot(y) < event.width / 10 { none } else { y.atan2(x) }
}

fn take_hold(event: PointerEvent) {
  if not buttons.is_main(event) { return }
  if @grip is some(held) and held.pointer != event.id { return }

  @grip = Grip { pointer: event.id, bearing: bearing_of(event) }
  booth.hold()
}

fn turn(event: PointerEvent) {
  held = @grip else return
  if held.pointer != event.id { return }

  bearing = bearing_of(event)
  if held.bearing is some(before) and bearing is some(now) {
    shortest_way = (now - before + pi).floor_mod(tau) - pi
    booth.wind((shortest_way / tau * turn_time).round().to_int_clamped())
  }

  @grip = Grip { pointer: event.id, bearing }
}

fn let_go(event: PointerEvent) {
  if @grip?.pointer != event.id { return }

  @grip = none
  booth.let_go()
}
