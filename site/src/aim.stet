// Works out who is under the pointer.
import ./solid/camera { Camera, Pixel }
import ./solid/geometry { up }
import ./stage/monday
import ./story/cast { Citizen }
import ./story/frame { Frame }

// On a small screen, a finger may miss by this many pixels.
const finger_reach = 22.0

pub fn citizen_at(frame: Frame, camera: Camera, pixel: Pixel) -> Citizen? {
  var nearest: Citizen? = none
  var least_miss = F64.infinity()
  for citizen in Citizen.all {
    feet = monday.position_of(frame, citizen)
    lift = monday.footing(frame, feet)
    (low, high) = if monday.is_flat(frame, citizen) { (0.0, 0.6) } else { (lift + 0.5, lift + 2.1) }
    miss = distance_to_line(pixel, camera.project(feet + up(low)), camera.project(feet + up(high)))
    if miss < min(least_miss, max(finger_reach, 0.9 * camera.scale(feet))) {
      nearest = citizen
      least_miss = miss
    }
  }

  nearest
}

fn distance_to_line(pixel: Pixel, from: Pixel, to: Pixel) -> F64 {
  part = ((pixel - from).dot(to - from) / (to - from).length_squared()).clamp(0, 1)
  (pixel - from.mix(to, part)).length()
}
