// Where the viewer stands. It's no part of the film, so the crank doesn't move it.
import vectors { vec2 }
import ./solid/camera { Camera, Pixel }
import ./solid/geometry { Point, at, point, up }
import ./solid/scene { ring }
import ./stage/heaps
import ./stage/motion { mix, ramp }
import ./stage/scenery { monday, on_tuesday, tuesday }

const focus = point(2, 1, 0)

// What has to be in the picture: the lawns, the tallest heap, and the air that things fly through.
const close_shot = ring(at(tuesday), 7.6, 16) + ring(at(on_tuesday(-0.5, 5, 0)), 5.5, 16)

const wide_shot = ring(at(monday), 7.6, 16)
  + ring(at(monday + up(heaps.tallest)), 5.5, 16)
  + ring(at(tuesday).stretched(10.2, 1, 8.6), 1, 16)
  + ring(at(point(5.5, 9.4, -0.5)).stretched(11, 1, 4), 1, 16)

// `closeness` goes from 0, for the whole stage, to 1, for a close-up of Tuesday.
pub data Viewpoint { turn: F64 = 0.0, pitch: F64 = 0.52, closeness: F64 = 0.0 }

pub fn Viewpoint.circle(edit self, turn: F64, pitch: F64) {
  @turn += turn
  @pitch = (@pitch + pitch).clamp(0.15, 0.95)
}

pub fn Viewpoint.approach(edit self, step: F64) { @closeness = (@closeness + step).clamp(0, 1) }

// The camera for a picture of this size. A tall picture starts behind Monday, looking along the
// stage.
pub fn Viewpoint.camera(self, width: F64, height: F64) -> Camera {
  tallness = ramp(height / width, 0.8, 1.3)
  yaw = @turn - mix(0.06, 1.0, tallness)
  pitch = @pitch + 0.2 * tallness

  scout = Camera(focus, yaw, pitch, vec2(0.0, 0.0), 1)
  room = vec2(width, height - card_room(height))
  (wide, close) = (framing(scout, wide_shot, room), framing(scout, close_shot, room))
  Camera(
    focus,
    yaw,
    pitch,
    wide.middle.mix(close.middle, @closeness),
    mix(wide.scale, close.scale, @closeness),
  )
}

// How many pixels at the foot of the picture are left for the title cards, which grow with it.
fn card_room(height: F64) -> F64 { (0.14 * height).clamp(80, 125) }

data Framing { middle: Pixel, scale: F64 }

// How to move and enlarge what `scout` sees, so that a shot just fills the room.
fn framing(scout: Camera, shot: [Point], room: Pixel) -> Framing {
  var low = scout.project(shot[0]), high = low
  for landmark in shot {
    low = low.min(scout.project(landmark))
    high = high.max(scout.project(landmark))
  }

  scale = min(room.x / (high.x - low.x), room.y / (high.y - low.y))
  Framing { middle: (room - (low + high) * scale) / 2, scale }
}
