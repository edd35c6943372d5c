// Works out who is under the pointer, from the shapes that they're drawn with.
import ./solid/camera { Camera, Pixel }
import ./solid/scene { Piece, Scene }
import ./solid/silhouette
import ./stage/heaps
import ./stage/journey
import ./stage/monday
import ./stage/props { Wreck }
import ./story/cast { Citizen }
import ./story/frame { Frame }

// A click may miss by this many pixels, or by this many of the stage's units if that's more.
const finger_reach = 18.0
const stage_reach = 0.5

data Part { citizen: Citizen, piece: Piece }

// Whoever is foremost at the pixel, or else the nearest within reach.
pub fn citizen_at(frame: Frame, camera: Camera, pixel: Pixel) -> Citizen? {
  var nearest: Citizen? = none
  var least_miss = F64.infinity()
  for part in parts_from_back(frame, camera) {
    // Shadows and thin steam are no part of anyone.
    if part.piece.opacity < 0.5 { continue }

    miss = silhouette.distance_to(part.piece, camera, pixel)
    if miss <= min(least_miss, max(finger_reach, stage_reach * camera.scale(part.piece.center))) {
      nearest = part.citizen
      least_miss = miss
    }
  }

  nearest
}

fn parts_from_back(frame: Frame, camera: Camera) -> List<Part> {
  var lying = List<Part>(), standing = List<Part>()
  wrecks = heaps.wrecks_in(frame)
  for citizen in Citizen.all {
    Scene { ground, pieces, .. } = target_of(frame, wrecks, citizen)
    for piece in take ground { lying.push(Part { citizen, piece }) }
    for piece in take pieces { standing.push(Part { citizen, piece }) }
  }

  standing.sort_by(part => camera.nearness(part.piece.center))
  lying + standing
}

// The heap that's on someone who's flat counts as part of them, since it hides most of the rest.
fn target_of(frame: Frame, wrecks: [Wreck], citizen: Citizen) -> Scene {
  var scene = Scene {}
  monday.add_citizen(edit scene, frame, wrecks, citizen)
  if not monday.is_flat(frame, citizen) { return scene }

  hit = frame.gags.last_where(gag => gag.victim == citizen and gag.landed() <= frame.time)
    else panic("only a landing flattens anyone")
  props.add_mess(
    edit scene,
    hit.prop,
    journey.arriving(hit, frame.time),
    frame.since(hit.landed()),
    1,
  )
  for i, gag in frame.gags {
    is_on_them = wrecks[i].foot.victim == citizen and wrecks[i].foot.number >= hit.number
    if is_on_them and gag.landed() <= frame.time < gag.settled() {
      landing = journey.arriving(gag, frame.time)
      props.add_wreck(edit scene, gag, wrecks[i], landing, frame.since(gag.landed()), 1)
    }
  }

  scene
}
