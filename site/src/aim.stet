// Works out who or what is under the pointer, from the shapes that they're drawn with.
import ./solid/camera { Camera, Pixel }
import ./solid/geometry { at, point }
import ./solid/scene { Piece, Scene, ring, white }
import ./solid/silhouette
import ./stage/heaps
import ./stage/journey
import ./stage/keeper
import ./stage/monday
import ./stage/props { Wreck }
import ./stage/rigs/act { act_of }
import ./stage/rigs/rigs
import ./stage/runners
import ./stage/sentries
import ./story/cast { Citizen }
import ./story/frame { Frame }
import ./story/precautions { Precaution, all_precautions }

// A click may miss by this many pixels, or by this many of the stage's units if that's more.
const finger_reach = 18.0
const stage_reach = 0.5

// Two clicks this close together can be a double click. It's time watched, which unlike the film's
// goes on in a pause or a replay.
const double_click_time = 500

// What a click would do.
pub type Target = victim(Citizen) | precaution(Precaution)

data Part { target: Target, piece: Piece }

// Whatever is foremost at the pixel, or else the nearest within reach.
pub fn target_at(frame: Frame, camera: Camera, pixel: Pixel) -> Target? {
  var nearest: Target? = none
  var least_miss = F64.infinity()
  for part in parts_from_back(frame, camera) {
    // Shadows and thin steam are no part of anyone.
    if part.piece.opacity < 0.5 { continue }

    miss = silhouette.distance_to(part.piece, camera, pixel)
    if miss <= min(least_miss, max(finger_reach, stage_reach * camera.scale(part.piece.center))) {
      nearest = part.target
      least_miss = miss
    }
  }

  nearest
}

// A click that hit something, and the picture that was on show for it.
data Hit { target: Target, frame: Frame, camera: Camera, watched: Int }

pub type Clicks { recent: List<Hit> = [] }

pub fn Clicks.new() -> Clicks { Clicks {} }

// What a click hits. The first half of a double click can cut the film, or send a sentry away, so
// the second is tried on the picture that the first one saw.
pub fn Clicks.aim(edit self, frame: Frame, camera: Camera, pixel: Pixel, watched: Int) -> Target? {
  @recent.retain(hit => watched < hit.watched + double_click_time)
  first = @recent.find_last_where(hit => target_at(hit.frame, hit.camera, pixel) == hit.target)
  target = if first is some(i) { @recent[i].target } else { try target_at(frame, camera, pixel) }
  @recent.push(Hit { target, frame, camera, watched })
  target
}

fn parts_from_back(frame: Frame, camera: Camera) -> List<Part> {
  var lying = List<Part>(), standing = List<Part>()
  wrecks = heaps.wrecks_in(frame)
  for citizen in Citizen.all {
    Scene { ground, pieces, .. } = shape_of_victim(frame, wrecks, citizen)
    for piece in take ground { lying.push(Part { target: :victim(citizen), piece }) }
    for piece in take pieces { standing.push(Part { target: :victim(citizen), piece }) }
  }

  for precaution in all_precautions {
    for piece in take shape_for(frame, precaution).pieces {
      standing.push(Part { target: :precaution(precaution), piece })
    }
  }

  standing.sort_by(part => camera.nearness(part.piece.center))
  lying + standing
}

// The heap that's on someone who's flat counts as part of them, since it hides most of the rest.
fn shape_of_victim(frame: Frame, wrecks: [Wreck], citizen: Citizen) -> Scene {
  var scene = Scene {}
  monday.add_citizen(edit scene, frame, wrecks, citizen)
  if not monday.is_flat(frame, citizen) { return scene }

  hit = frame.gags.last_where(gag => gag.victim == citizen and gag.landed() <= frame.time)
    else panic("only a landing flattens anyone")
  props.add_mess(
    edit scene,
    hit.prop,
    journey.arriving(hit, frame.time),
    frame.since(hit.landed()),
    1,
  )
  for i, gag in frame.gags {
    is_on_them = wrecks[i].foot.victim == citizen and wrecks[i].foot.number >= hit.number
    if is_on_them and gag.landed() <= frame.time < gag.settled() {
      landing = journey.arriving(gag, frame.time)
      props.add_wreck(edit scene, gag, wrecks[i], landing, frame.since(gag.landed()), 1)
    }
  }

  scene
}

// A runner with its stake, or a rig with its sentry and the prop that's in it.
fn shape_for(frame: Frame, precaution: Precaution) -> Scene {
  var scene = Scene {}
  match precaution {
    :stake(runner) => runners.add_runner(edit scene, frame, runner)
    :sentry(rig) => {
      rigs.add_rig(edit scene, rig, rigs.current_act(frame, rig))
      sentries.add_sentry(edit scene, frame, rig)
      for gag in frame.gags {
        if gag.rig == rig and keeper.is_loaded(act_of(gag, frame.time)) {
          props.add_prop(edit scene, gag, journey.departing(gag, frame.time))
        }
      }
    }
  }

  scene
}

// Picks out what a click would flatten, tie, guard or call off.
pub fn add_spotlight(edit scene: Scene, frame: Frame, target: Target) {
  center = match target {
    :victim(citizen) => monday.position_of(frame, citizen)
    :precaution(:stake(runner)) => runners.position_of(frame, runner)
    :precaution(:sentry(rig)) => rigs.site_of(rig).trigger
  }

  scene.lay(:patch(ring(at(point(center.x, 0, center.z)), 1.25, 16), white), opacity: 0.6)
}
