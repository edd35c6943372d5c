// Where the viewer stands. It's no part of the film, so the crank doesn't move it.
import vectors
import ./solid/camera { Camera }
import ./solid/geometry { point }
import ./stage/motion { mix, ramp }
import ./stage/scenery

// `closeness` goes from 0, for the whole stage, to 1, for a close-up of Tuesday.
pub data Viewpoint { turn: F64 = 0.0, pitch: F64 = 0.52, closeness: F64 = 0.0 }

pub fn Viewpoint.circle(edit self, turn: F64, pitch: F64) {
  @turn += turn
  @pitch = (@pitch + pitch).clamp(0.15, 0.95)
}

pub fn Viewpoint.approach(edit self, step: F64) { @closeness = (@closeness + step).clamp(0, 1) }

// The camera for a picture of this size. A tall picture starts behind Monday, looking along the
// stage.
pub fn Viewpoint.camera(self, width: F64, height: F64) -> Camera {
  tallness = ramp(height / width, 0.8, 1.3)
  yaw = @turn - mix(0.06, 1.15, tallness)
  pitch = @pitch + 0.22 * tallness

  end_on = yaw.sin().powi(2)
  across = mix(mix(35.5, 19.0, end_on), 17.0, @closeness)
  down = mix(9.0 + mix(22.0, 38.0, end_on) * pitch.sin(), 6.0 + 14.0 * pitch.sin(), @closeness)
  focus = point(mix(2.0, 0.0, end_on), 1.2, 0).mix(scenery.on_tuesday(-0.5, 0.8, 0), @closeness)
  Camera(focus, yaw, pitch, vectors.vec2(width / 2, height / 2), min(width / across, height / down))
}
