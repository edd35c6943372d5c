// An accident only looks physical if solid things keep out of each other on the way.
import ../solid/scene { Piece, Scene }
import ../story/takes { lone_accidents, shoot_evenly, tangle }
import ./audience { Sighting, Thing, depth_in, graze, looks_like, spot, stage_at }

fn sinks_into(seen: Sighting, piece: Piece) -> Bool {
  if piece.center == seen.center or seen.distance_to(piece.center) > 3 { return false }

  for i in 1..seen.corners.size {
    for part in [0.0, 0.25, 0.5, 0.75] {
      if depth_in(piece, seen.corners[i - 1].mix(seen.corners[i], part)) > graze { return true }
    }
  }

  false
}

fn collide(scene: Scene, thing: Thing, obstacle: Thing) -> Bool {
  pieces = scene.pieces.filter(piece => looks_like(piece, obstacle))
  spot(scene, thing).any(seen => pieces.any(piece => sinks_into(seen, piece)))
}

test "the piano goes into the shed, and out again, without going through its roof" {
  reel = shoot_evenly(2, 15_000)
  for start in [reel.gags[1].thrown(), reel.gags[1].found + 2000] {
    times = List.filled_by(50, i => start + 20 * i)
    expect times.filter(time => collide(stage_at(reel, time), :piano, :roof)) == []
  }
}

test "the barrel gets to the ladder without going through the goat" {
  reel = shoot_evenly(14, 300)
  expect not collide(stage_at(reel, reel.gags[13].bolted() + 600), :barrel, :goat)
}

const movers: List<Thing> = [:pie, :fish, :piano, :goat, :barrel, :bucket]

// These reels have every cause at every rig, and every prop in the shed.
test "on Tuesday, no prop or runner goes through another, or through a roof or an alderman" {
  set_time_limit(300s)
  reel = each(lone_accidents(), tangle())
  for time in 0..reel.gags[19].cleared() by 60 {
    if not reel.gags.any(gag => gag.found <= time < gag.thrown() + 1000) { continue }

    scene = Scene { pieces: stage_at(reel, time).pieces.filter(piece => piece.center.x > 0) }
    for obstacle in movers + [Thing.roof, Thing.alderman] {
      crashes = movers.filter(thing => collide(scene, thing, obstacle))
      expect crashes.map(thing => (time, thing, obstacle)) == []
    }
  }
}
