// An accident only looks physical if solid things keep out of each other on the way.
import ../solid/scene { Piece, Scene }
import ../story/cast { Rig, Runner }
import ../story/frame { Frame }
import ../story/gag { Help }
import ../story/precautions { Taken, all_precautions }
import ../story/reel { Reel }
import ../story/takes { Move, helped_accidents, lone_accidents, shoot_evenly, shoot_moves, tangle }
import ./audience {
  Sighting, Thing, body_of, depth_in, graze, looks_like, props_in, spot, stage_at, thing_called,
}
import ./keeper
import ./rigs/rigs
import ./runners
import ./sentries
import ./stage

fn sinks_into(seen: Sighting, piece: Piece) -> Bool {
  if piece.center == seen.center or seen.distance_to(piece.center) > 3 { return false }

  for i in 1..seen.corners.size {
    for part in [0.0, 0.25, 0.5, 0.75] {
      if depth_in(piece, seen.corners[i - 1].mix(seen.corners[i], part)) > graze { return true }
    }
  }

  false
}

fn collide(scene: Scene, thing: Thing, obstacle: Thing) -> Bool {
  pieces = scene.pieces.filter(piece => looks_like(piece, obstacle))
  spot(scene, thing).any(seen => pieces.any(piece => sinks_into(seen, piece)))
}

test "the piano goes into the shed, and out again, without going through its roof" {
  reel = shoot_evenly(2, 15_000)
  for start in [reel.gags[1].thrown(), reel.gags[1].found + 2000] {
    times = List.filled_by(50, i => start + 20 * i)
    expect times.filter(time => collide(stage_at(reel, time), :piano, :roof)) == []
  }
}

test "the barrel gets to the ladder without going through the goat" {
  reel = shoot_evenly(14, 300)
  expect not collide(stage_at(reel, reel.gags[13].bolted() + 600), :barrel, :goat)
}

const movers: List<Thing> = [:pie, :fish, :piano, :goat, :barrel, :bucket]

// These reels have every cause at every rig, and every prop in the shed.
test "on Tuesday, no prop or runner goes through another, or through a roof or an alderman" {
  set_time_limit(300s)
  reel = each(
    lone_accidents(),
    tangle(),
    helped_accidents(true, Help { has_stake: true }),
    helped_accidents(true, Help { has_sentry: true }),
  )
  for time in 0..reel.gags[19].cleared() by 60 {
    if not reel.gags.any(gag => gag.found <= time < gag.thrown() + 1000) { continue }

    scene = Scene { pieces: stage_at(reel, time).pieces.filter(piece => piece.center.x > 0) }
    for obstacle in movers + [Thing.roof, Thing.alderman] {
      crashes = movers.filter(thing => collide(scene, thing, obstacle))
      expect crashes.map(thing => (time, thing, obstacle)) == []
    }
  }
}

// A frame that also has every precaution that could have been taken a quarter of a second ago, and
// not yet used.
fn crowded(reel: Reel, time: Int) -> Frame {
  var frame = reel.frame(time)
  for precaution in all_precautions {
    if not precaution.is_too_late(frame.gags, time) and not frame.has(precaution) {
      frame.taken.push(Taken { precaution, time: time - 250 })
    }
  }

  frame
}

// Whatever is inside a sentry or his hat. A keeper is listed as a nose.
fn inside_sentries(frame: Frame) -> List<(Int, Rig, Thing)> {
  var bodies = props_in(stage.scene_of(frame)), found = List<(Int, Rig, Thing)>()
  for runner in Runner.all {
    var actor = Scene {}
    runners.add_runner(edit actor, frame, runner)
    solids = actor.pieces.filter(piece => piece.marks[0] is :face(_, _))
    bodies.push(body_of(thing_called(runner.name), solids))
  }

  for rig in Rig.all {
    var actor = Scene {}
    keeper.add_keeper(edit actor, rig, rigs.current_act(frame, rig), frame.since(0))
    bodies.push(body_of(:nose, actor.pieces))
  }

  for rig in Rig.all {
    var actor = Scene {}
    sentries.add_sentry(edit actor, frame, rig)
    if actor.pieces.is_empty() { continue }

    sentry = body_of(:sentry, actor.pieces.filter(piece => not looks_like(piece, :star)))
    for body in bodies {
      if sentry.overlap(body) > graze { found.push((frame.time, rig, body.thing)) }
    }
  }

  found
}

test "no prop, runner, stake or keeper goes through a sentry, whether or not it's coming for him" {
  set_time_limit(300s)
  help = Help { has_stake: each(false, true), has_sentry: each(false, true) }
  reel = helped_accidents(each(false, true), help)
  var found = List<(Int, Rig, Thing)>()
  for time in 0..reel.gags[19].cleared() by 90 {
    if reel.gags.any(gag => gag.found <= time < gag.cleared()) {
      found.extend(inside_sentries(crowded(reel, time)))
    }
  }

  for gag in reel.gags {
    for step in -4..8 {
      found.extend(inside_sentries(crowded(reel, gag.arrived() + 25 * step)))
    }
  }

  expect found == []
}

test "nothing goes through a sentry who's dropping, having been called off at the last moment" {
  set_time_limit(120s)
  reel = each(lone_accidents(), tangle())
  for gag in reel.gags {
    for time in gag.bolted()..gag.bolted() + 500 by 70 {
      sentry = Taken {
        precaution: :sentry(gag.rig),
        time: gag.sparked - 600,
        called_off: gag.bolted() - 1,
      }

      expect inside_sentries(Frame { ..reel.frame(time), taken: [sentry] }) == []
    }
  }
}

test "nothing goes through a sentry in any tangle" (moves: [Move; 60], watched: u8, delay: u16) {
  set_time_limit(120s)
  reel = shoot_moves(moves)
  gag = reel.gags[Int(watched) % reel.gags.size]
  for cue in [gag.found, gag.bolted(), gag.struck()] {
    expect inside_sentries(crowded(reel, cue + Int(delay) % 4000)) == []
  }
}
