// The curves that everything moves by. Nothing is simulated, so any frame can be drawn by itself.
import math { pi }
import ../solid/geometry { Point, up }

// Goes steadily from 0 to 1 as `time` goes from `from` to `to`.
pub fn ramp(time: F64, from: F64, to: F64) -> F64 { ((time - from) / (to - from)).clamp(0, 1) }

// Like `ramp`, for the film's own times.
pub fn progress(time: Int, from: Int, to: Int) -> F64 { ramp(F64(time), F64(from), F64(to)) }

// Like `ramp`, but it starts and stops gently.
pub fn ease(time: F64, from: F64, to: F64) -> F64 {
  part = ramp(time, from, to)
  part * part * (3 - 2 * part)
}

// Like `ramp`, but it gathers speed as a falling thing does.
pub fn fall(time: F64, from: F64, to: F64) -> F64 { ramp(time, from, to).powi(2) }

// Goes from 0 up to 1 and back along a parabola.
pub fn hop(time: F64, from: F64, to: F64) -> F64 {
  part = ramp(time, from, to)
  4 * part * (1 - part)
}

// Is 1 between two times, with a quick fade at each end.
pub fn during(time: F64, from: F64, to: F64) -> F64 {
  ease(time, from, from + 0.2) - ease(time, to - 0.2, to)
}

// Swings to and fro between two times, less each time.
pub fn wobble(time: F64, from: F64, to: F64, swings: F64) -> F64 {
  part = ramp(time, from, to)
  (part * swings * pi).sin() * (1 - part)
}

pub fn mix(from: F64, to: F64, part: F64) -> F64 { from + (to - from) * part }

// A point on the parabola between two others, which at its middle is `height` above the line.
pub fn lob(from: Point, to: Point, height: F64, part: F64) -> Point {
  from.mix(to, part) + up(height * hop(part, 0, 1))
}

// A number from 0 up to 1 that looks random, and is always the same for the same seed.
pub fn scatter(seed: Int) -> F64 {
  ((F64(seed % 100_003) * 12.9898).sin() * 43_758.5453).floor_mod(1)
}
