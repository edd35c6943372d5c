// Every launch has a visible physical cause. These tests follow each link of that chain in what the
// whole stage draws, for every cause at every rig.
import ../solid/geometry { point, up }
import ../story/cast { Cause, Rig }
import ../story/gag { Gag }
import ../story/reel { Reel }
import ../story/takes { lone_accidents, shoot_evenly, tangle }
import ./audience {
  Sighting, Thing, arm_of, debris_of, follow, nearest, only, runner_at, runner_of, spot, stage_at,
  thing_called, touching, trigger_at,
}
import ./rigs/rigs

test "the lone accidents and the tangle between them have every cause at every rig" {
  pairs = Set.of((lone_accidents().gags + tangle().gags).map(gag => (gag.cause, gag.rig)))
  expect pairs.size == Cause.all.size * Rig.all.size
}

test "a feather comes down on a nose, and then a gust reaches the runner" {
  reel = lone_accidents()
  for gag in reel.gags.filter(gag => gag.cause.spark == :sneeze) {
    aloft = only(reel, :feather, gag.sparked + 200)
    perched = follow(reel, :feather, aloft, gag.sparked + 200, gag.sparked + 1400)
    nose = nearest(stage_at(reel, gag.sparked + 1400), :nose, perched.middle)
    expect aloft.middle.y > 5 and perched.gap_to(nose) < touching

    // He's bent double, toward the runner.
    runner = runner_at(reel, gag, gag.bolted())
    blast = nearest(stage_at(reel, gag.bolted()), :nose, nose.middle)
    expect blast.gap_to(runner) < nose.gap_to(runner) - 0.5

    gusts = [gag.bolted() - 200, gag.bolted() - 1].map(
      time => spot(stage_at(reel, time), :puff).any(puff => puff.gap_to(runner) < touching)
    )
    expect gusts == [false, true]
  }
}

test "the bee flies from its hive to the goat" {
  reel = lone_accidents()
  for gag in reel.gags.filter(gag => gag.cause.spark == :bee) {
    goat = only(reel, :goat, gag.bolted())
    bee = only(reel, :bee, gag.sparked - 1)
    expect bee.gap_to(goat) > 3
    expect follow(reel, :bee, bee, gag.sparked - 1, gag.bolted()).gap_to(goat) < 0.1
  }
}

test "the Mayor's boot is drawn back, and then meets the bucket" {
  reel = lone_accidents()
  for gag in reel.gags.filter(gag => gag.cause.spark == :temper) {
    bucket = only(reel, :bucket, gag.bolted())
    boot = nearest(stage_at(reel, gag.bolted()), :leg, bucket.middle)
    expect boot.gap_to(bucket) < 0.1
    expect spot(stage_at(reel, gag.bolted() - 200), :leg).all(leg => leg.gap_to(bucket) > 0.2)
  }
}

// Whether a thing is at the trigger's own place on the stage, just before the blow.
fn is_arriving(reel: Reel, gag: Gag, thing: Thing) -> Bool {
  trigger = rigs.site_of(gag.rig).trigger
  (nearest(stage_at(reel, gag.struck() - 1), thing, trigger).center - trigger).length() < 1.2
}

test "debris flies all the way from the rig before to the runner or the trigger that it sets off" {
  reel = tangle()
  for i in 1..reel.gags.size {
    (before, gag) = (reel.gags[i - 1], reel.gags[i])
    (arrival, target) = if gag.cause.runner is none {
      (gag.struck(), trigger_at(reel, gag, gag.struck()))
    } else {
      (gag.bolted(), runner_at(reel, gag, gag.bolted()))
    }

    thing = debris_of(before.rig)
    hit = nearest(stage_at(reel, arrival), thing, target.middle)
    expect hit.gap_to(target) < 0.1
    expect gag.cause.runner is not none or is_arriving(reel, gag, thing)

    // Run backward, it becomes a part of that rig again.
    source = follow(reel, thing, hit, arrival, before.thrown() - 1)
    expect source.distance_to(rigs.site_of(before.rig).trigger) < 5
    expect source.distance_to(hit.middle) > 2 and (source.radius() - hit.radius()).abs() < 1e-6
  }
}

test "a runner waits until it's set off, runs into the trigger, and goes home without a jump" {
  set_time_limit(120s)
  reel = each(lone_accidents(), tangle())
  for gag in reel.gags.filter(gag => gag.cause.runner is not none) {
    thing = runner_of(gag)
    home = runner_at(reel, gag, 0)
    expect runner_at(reel, gag, gag.bolted()).shift_from(home) < 1e-6

    trigger = trigger_at(reel, gag, gag.struck())
    striking = follow(reel, thing, home, gag.bolted(), gag.struck())
    expect home.gap_to(trigger) > 1 and striking.gap_to(trigger) < touching
    expect is_arriving(reel, gag, thing)
    expect follow(reel, thing, striking, gag.struck(), gag.thrown() + 1000).shift_from(home) < 1e-6
  }
}

// The trigger and every piece of the arm.
fn workings(reel: Reel, gag: Gag, time: Int) -> List<Sighting> {
  spot(stage_at(reel, time), arm_of(gag.rig)) + [trigger_at(reel, gag, time)]
}

fn is_at_rest(reel: Reel, gag: Gag, time: Int) -> Bool {
  (now, at_first) = (workings(reel, gag, time), workings(reel, gag, 0))
  now.size == at_first.size
    and List.filled_by(now.size, i => now[i].shift_from(at_first[i])).all(shift => shift < 1e-6)
}

test "a rig is drawn at rest until its trigger gives way, and is at rest again for the next prop" {
  reel = each(lone_accidents(), tangle())
  for gag in reel.gags {
    for time in [gag.found, gag.stowed(), gag.struck() - 130, gag.struck(), gag.cleared() - 1] {
      expect is_at_rest(reel, gag, time)
    }

    expect trigger_at(reel, gag, gag.struck() + 300).shift_from(trigger_at(reel, gag, 0)) > 0.05
  }
}

test "a prop rests on the rig's arm until that jerks, and only then leaves it" {
  set_time_limit(120s)
  reel = each(lone_accidents(), tangle())
  for gag in reel.gags {
    (thing, arm) = (thing_called(gag.prop.name), arm_of(gag.rig))
    tip = spot(stage_at(reel, 0), arm).last() else panic("the {gag.rig.name} has no arm")
    loaded = nearest(stage_at(reel, gag.stowed()), thing, tip.middle)
    expect nearest(stage_at(reel, gag.struck()), thing, loaded.middle).shift_from(loaded) < 1e-6

    var prop = loaded
    for time in gag.struck()..=gag.thrown() by 50 {
      scene = stage_at(reel, time)
      prop = nearest(scene, thing, prop.middle)
      expect spot(scene, arm).any(part => part.gap_to(prop) < touching)
    }

    poised = nearest(stage_at(reel, gag.thrown() - 300), arm, tip.middle)
    expect spot(stage_at(reel, gag.thrown() + 100), arm).all(part => part.shift_from(poised) > 0.4)

    flown = follow(reel, thing, prop, gag.thrown(), gag.thrown() + 400)
    expect spot(stage_at(reel, gag.thrown() + 400), arm).all(part => part.gap_to(flown) > 1)
  }
}

// How a thing that starts near a rig's trigger looks at each tenth of a second, from the strike to
// the throw.
fn watch(rig: Rig, thing: Thing) -> List<Sighting> {
  reel = lone_accidents()
  gag = first_at(reel, rig)
  var seen = nearest(stage_at(reel, gag.struck()), thing, rigs.site_of(rig).trigger + up(2))
  var strip: List<Sighting> = [seen]
  for time in gag.struck()..gag.thrown() by 100 {
    seen = follow(reel, thing, seen, time, time + 100)
    strip.push(seen)
  }

  strip
}

fn first_at(reel: Reel, rig: Rig) -> Gag {
  reel.gags.first_where(gag => gag.rig == rig) else panic("the {rig.name} is never used")
}

test "the bench loses its leg, and then the aldermen's weight brings their end down" {
  (leg, alderman) = (watch(:bench, :bench_leg), watch(:bench, :alderman))
  expect leg[5].distance_to(leg[0].middle) > 1.5
  expect alderman[5].distance_to(alderman[0].middle) < 0.1
  expect alderman[16].middle.y < alderman[0].middle.y - 0.6
}

test "the workman falls off his ladder onto the loose plank, which then goes down" {
  (leg, plank) = (watch(:shed, :leg), watch(:shed, :loose_plank))
  expect leg[0].gap_to(plank[0]) > 1 and leg[15].gap_to(plank[15]) < touching
  expect plank[14].shift_from(plank[0]) < 1e-6 and plank[16].middle.y < plank[0].middle.y - 0.6
}

test "the peg is roped to the palm, and works out of the ground before the palm springs up" {
  (peg, rope, frond) = (watch(:palm, :peg), watch(:palm, :rope), watch(:palm, :frond))
  for tenth in 0..=16 {
    expect rope[tenth].gap_to(peg[tenth]) < touching and rope[tenth].gap_to(frond[tenth]) < 0.01
  }

  expect peg[13].middle.y > peg[0].middle.y + 0.3 and frond[13].shift_from(frond[0]) < 1e-6
  expect frond[16].middle.y > frond[0].middle.y + 1
}

test "the lantern falls, and a flame runs from it to the cannon, which fires" {
  (lantern, cannon) = (watch(:cannon, :lantern), watch(:cannon, :cannon))
  expect lantern[0].middle.y > 1.5 and lantern[6].middle.y < 0.3

  reel = lone_accidents()
  gag = first_at(reel, :cannon)
  lit = nearest(stage_at(reel, gag.struck() + 610), :star, lantern[6].middle)
  expect lit.gap_to(lantern[6]) < touching and lit.gap_to(cannon[6]) > 2
  expect follow(reel, :star, lit, gag.struck() + 610, gag.thrown() - 1).gap_to(cannon[16])
    < touching

  // This is too soon for the prop's trail, whose dots look like puffs.
  smoke = [-1, 40].map(
    step => spot(stage_at(reel, gag.thrown() + step), :puff)
      .count(puff => puff.gap_to(cannon[16]) < 1.5)
  )
  expect smoke == [0, 9]
}

test "the shed's walls fall flat, and its roof goes up ahead of the prop" {
  reel = lone_accidents()
  for gag in reel.gags.filter(gag => gag.rig == :shed) {
    (shut, open) = (stage_at(reel, gag.struck()), stage_at(reel, gag.thrown() + 300))
    expect spot(shut, :shed_wall).map(wall => wall.middle.y > 1) == [true, true, true]
    expect spot(open, :shed_wall).map(wall => wall.middle.y < 0.4) == [true, true, true]

    shed = spot(shut, :shed_wall)[0].middle
    for time in gag.thrown()..=gag.thrown() + 300 by 50 {
      scene = stage_at(reel, time)
      prop = nearest(scene, thing_called(gag.prop.name), shed)
      expect nearest(scene, :roof, shed).corners.all(corner => prop.middle.y < corner.y)
    }
  }
}

test "a prop doesn't float to its rig, but has someone under it" {
  reel = shoot_evenly(4, 15_000)
  for gag in reel.gags {
    for time in gag.found + 1400..=gag.found + 2300 by 100 {
      scene = stage_at(reel, time)
      prop = nearest(scene, thing_called(gag.prop.name), rigs.site_of(gag.rig).hatch)
      face = point(prop.middle.x, 1.8, prop.middle.z)
      expect prop.middle.y > 2 and nearest(scene, :nose, face).distance_to(face) < 0.7
    }
  }
}
