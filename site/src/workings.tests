// From the blow on a trigger until the throw, the parts that do the throwing and their prop show.
import ./solid/camera { Camera }
import ./solid/scene { Piece, Scene }
import ./solid/slow_painter { blots_of, featured_blots_of, second_exposure, share_at }
import ./stage/audience { Thing, looks_like, props_in, sighting_of, stage_at }
import ./stage/journey
import ./stage/motion { mix }
import ./stage/rigs/rigs
import ./story/cast { Rig }
import ./story/gag { Gag }
import ./story/reel { Reel }
import ./story/takes { Click, shoot, shoot_keys }
import ./viewpoint { Viewpoint }

// The parts of a rig, and how many pieces each is known by.
fn parts_of(rig: Rig) -> List<(Thing, Int)> {
  match rig {
    :bench => [(:bench_leg, 1), (:alderman, 2), (:bench_seat, 6)]
    :shed => [(:ladder, 2), (:workman, 1), (:loose_plank, 4)]
    :palm => [(:peg, 1), (:rope, 1), (:trunk, 7), (:frond, 7)]
    :cannon => [(:lamp_post, 1), (:lantern, 1), (:cannon, 1)]
  }
}

// The prop, and each part of its rig.
fn workings_of(scene: Scene, gag: Gag) -> List<(Thing, List<Piece>)> {
  (cradle, trigger) = (journey.arc_of(gag).from, rigs.site_of(gag.rig).trigger)
  prop = props_in(scene).min_by(body => ((body.middle - cradle).length() * 1e3).to_int_clamped())
    else panic("there's no prop")
  var found: List<(Thing, List<Piece>)> = [(prop.thing, prop.pieces)]
  for (thing, count) in parts_of(gag.rig) {
    alike = scene.pieces
      .filter(piece => looks_like(piece, thing))
      .sorted_by(piece => ((piece.center - trigger).xz().length() * 1e3).to_int_clamped())
    found.push((thing, alike[..count]))
  }

  found
}

// Those of them that have less than a quarter showing, even as a double exposure.
fn hidden_at(reel: Reel, gag: Gag, time: Int, camera: Camera) -> List<Thing> {
  scene = stage_at(reel, time)
  first = blots_of(scene, camera)
  both = first + featured_blots_of(scene, camera)
  workings_of(scene, gag).filter_map(((thing, pieces)) => {
    points = pieces.map(sighting_of).flat_map(
      seen => List.filled_by(
        8,
        i => seen.corners[i * seen.corners.size / 8].mix(
          seen.middle,
          if thing == :lamp_post or thing == :ladder { 0.0 } else { 0.05 + 0.1 * F64(i) },
        ),
      )
    )

    showing = points.count(point => {
      shares = [first, both].map(
        blots => share_at(
          blots,
          camera.project(point),
          owner => pieces.any(piece => piece.center == owner),
        )
      )

      mix(shares[0], shares[1], second_exposure) > 0.3
    })

    if showing * 4 < points.size { some(thing) } else { none }
  })
}

test "from behind the shed, the ladder, the plank and the piano show until the throw" {
  reel = shoot_keys([1, 2, 3, 4])
  camera = Viewpoint { turn: 3.1 }.camera(1280, 684)
  expect (reel.gags[1].struck(), reel.gags[1].thrown()) == (13_200, 14_800)
  for time in 13_200..=14_800 by 200 { expect hidden_at(reel, reel.gags[1], time, camera) == [] }
}

test "every part of a rig and its prop show until the throw, from any side and in any tangle" (
  clicks: [Click; 16],
  watched: u8,
  delay: u8,
  turn: u8,
  pitch: u8,
) {
  set_time_limit(120s)
  reel = shoot(clicks)
  gag = reel.gags[Int(watched) % 16]
  camera =
    Viewpoint { turn: F64(turn) * 0.1, pitch: 0.15 + 0.1 * F64(pitch % 11) }.camera(1280, 684)
  expect hidden_at(reel, gag, gag.struck() + 100 * (Int(delay) % 17), camera) == []
}
