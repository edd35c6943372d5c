// From the blow on a trigger until the throw, the parts that do the throwing and their prop show.
import ./seats { Device, Seat }
import ./solid/camera { Camera }
import ./solid/scene { Piece, Scene }
import ./solid/slow_painter { exposures_of, share_at }
import ./stage/audience { Thing, looks_like, props_in, sentries_in, sighting_of, stage_at }
import ./stage/debris
import ./stage/journey
import ./stage/rigs/act { act_of }
import ./stage/rigs/rigs
import ./stage/sentries
import ./story/cast { Rig }
import ./story/gag { Gag, Help }
import ./story/reel { Reel }
import ./story/takes { Click, helped_accidents, shoot, shoot_presses }
import ./viewpoint { Viewpoint }

// The parts of a rig, and how many pieces each is known by.
fn parts_of(rig: Rig) -> List<(Thing, Int)> {
  match rig {
    :bench => [(:bench_leg, 1), (:alderman, 2), (:bench_seat, 6)]
    :shed => [(:ladder, 2), (:workman, 1), (:loose_plank, 4)]
    :palm => [(:peg, 1), (:rope, 1), (:trunk, 7), (:frond, 7)]
    :cannon => [(:lamp_post, 1), (:lantern, 1), (:cannon, 1)]
  }
}

// The prop, and each part of its rig.
fn workings_of(scene: Scene, gag: Gag) -> List<(Thing, List<Piece>)> {
  (cradle, trigger) = (journey.arc_of(gag).from, rigs.site_of(gag.rig).trigger)
  prop = props_in(scene).min_by(body => ((body.middle - cradle).length() * 1e3).to_int_clamped())
    else panic("there's no prop")
  var found: List<(Thing, List<Piece>)> = [(prop.thing, prop.pieces)]

  // A sentry's head looks just like the workman's coat.
  sentry_pieces = sentries_in(scene).flat_map(sentry => sentry.pieces)
  for (thing, count) in parts_of(gag.rig) {
    alike = scene.pieces
      .filter(piece => looks_like(piece, thing) and not sentry_pieces.has(piece))
      .sorted_by(piece => ((piece.center - trigger).xz().length() * 1e3).to_int_clamped())
    found.push((thing, alike[..count]))
  }

  found
}

// The pieces that a part of a rig may be behind: the rest of that rig, and whatever has just hit
// it.
fn fellows_of(scene: Scene, reel: Reel, gag: Gag, time: Int) -> List<Piece> {
  var rig = Scene {}
  rigs.add_rig(edit rig, gag.rig, act_of(gag, time))
  debris.add_debris(edit rig, reel.frame(time), gag)
  sentries.add_sentry(edit rig, reel.frame(time), gag.rig)
  trigger = rigs.site_of(gag.rig).trigger
  rig.pieces.filter(piece => not looks_like(piece, :shed_wall) and not looks_like(piece, :roof))
    + scene.featured.filter(piece => (piece.center - trigger).length() < 2)
}

// Those of them that have less than three quarters showing, even as a double exposure.
fn hidden_at(reel: Reel, gag: Gag, time: Int, camera: Camera) -> List<Thing> {
  scene = stage_at(reel, time)
  exposures = exposures_of(scene, camera)
  fellows = fellows_of(scene, reel, gag, time)
  var hidden = List<Thing>()
  for i, (thing, pieces) in workings_of(scene, gag) {
    (allowed, least) = if i == 0 { (pieces, 0.5) } else { (fellows, 0.2) }
    points = pieces.map(sighting_of).flat_map(
      seen => seen.corners[..min(4, seen.corners.size)].map(corner => corner.mix(seen.middle, 0.02))
    )
    showing = points.count(
      point => least < exposures.sum(
        ((blots, weight)) => weight * share_at(
          blots,
          camera.project(point),
          owner => allowed.any(piece => piece.center == owner),
        )
      )
    )

    if showing * 4 < points.size * 3 { hidden.push(thing) }
  }

  hidden
}

test "from behind the shed, the ladder, the plank and the piano show until the throw" {
  reel = shoot_presses("1234")
  camera = Device.laptop.camera(from: Viewpoint { turn: 3.1 })
  expect (reel.gags[1].struck(), reel.gags[1].thrown()) == (13_200, 14_800)
  for time in 13_200..=14_800 by 200 { expect hidden_at(reel, reel.gags[1], time, camera) == [] }
}

test "the goat that the next accident needs doesn't hide the workman at the moment of the throw" {
  reel = shoot_presses("1".repeat(7))
  camera = Device.laptop.camera(from: Viewpoint { turn: 6.8, pitch: 0.15 })
  expect hidden_at(reel, reel.gags[5], reel.gags[5].thrown(), camera) == []
}

test "at the moment of the throw, the cannon is behind nothing but the wheel that it sheds" {
  reel = shoot_presses("1".repeat(5))
  camera = Device.laptop.camera(from: Viewpoint { pitch: 0.15 })
  expect hidden_at(reel, reel.gags[3], reel.gags[3].thrown(), camera) == []
}

test "every part of a rig and its prop show until the throw, from any side and in any tangle" (
  clicks: [Click; 16],
  watched: u8,
  delay: u8,
  seat: Seat,
) {
  set_time_limit(120s)
  reel = shoot(clicks)
  gag = reel.gags[Int(watched) % 16]
  camera = Device.laptop.camera(from: seat.steep_viewpoint())

  expect hidden_at(reel, gag, gag.struck() + 100 * (Int(delay) % 17), camera) == []
}

test "every part of a rig and its prop show until the throw, after a stake or a sentry hits it" (
  is_tangled: Bool,
  help: Help,
  watched: u8,
  delay: u8,
  seat: Seat,
) {
  set_time_limit(120s)
  reel = helped_accidents(is_tangled, help)
  gag = reel.gags[Int(watched) % 20]
  camera = Device.laptop.camera(from: seat.steep_viewpoint())

  expect hidden_at(reel, gag, gag.struck() + 100 * (Int(delay) % 17), camera) == []
}
