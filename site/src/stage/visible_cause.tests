// Every launch has a visible physical cause. These tests follow each link of that chain in what the
// whole stage draws, for every cause at every rig.
import ../story/cast { Cause, Rig }
import ../story/gag { Gag }
import ../story/reel { Reel }
import ../story/takes { lone_accidents, tangle }
import ./audience { Sighting, Thing, follow, nearest, spot, stage_at, thing_called }
import ./rigs/rigs

// The pieces that things are known by can be this far apart when the things touch, since a goat
// butts with its head and a post has some thickness.
const touching = 0.35

table trigger_of(rig: Rig) -> Thing {
  :bench  => :bench_leg
  :shed   => :ladder
  :palm   => :peg
  :cannon => :lamp_post
}

table debris_of(rig: Rig) -> Thing {
  :bench  => :bowler
  :shed   => :paint_pot
  :palm   => :coconut
  :cannon => :wheel
}

fn only(reel: Reel, thing: Thing, time: Int) -> Sighting {
  [seen] = spot(stage_at(reel, time), thing) else panic("there isn't just one {thing.name}")
  seen
}

fn runner_at(reel: Reel, gag: Gag, time: Int) -> Sighting {
  only(reel, thing_called(gag.cause.runner.name), time)
}

fn trigger_at(reel: Reel, gag: Gag, time: Int) -> Sighting {
  nearest(stage_at(reel, time), trigger_of(gag.rig), rigs.site_of(gag.rig).trigger)
}

test "the two reels that these tests watch have every cause at every rig" {
  pairs = Set.of((lone_accidents().gags + tangle().gags).map(gag => (gag.cause, gag.rig)))
  expect pairs.size == Cause.all.size * Rig.all.size
}

test "a feather comes down on a nose, and then a gust reaches the runner" {
  reel = lone_accidents()
  for gag in reel.gags.filter(gag => gag.cause.spark == :sneeze) {
    aloft = only(reel, :feather, gag.sparked + 200)
    perched = follow(reel, :feather, aloft, gag.sparked + 200, gag.sparked + 1400)
    nose = nearest(stage_at(reel, gag.sparked + 1400), :nose, perched.middle)
    expect aloft.middle.y > 5 and perched.gap_to(nose) < touching

    // He's bent double, toward the runner.
    runner = runner_at(reel, gag, gag.bolted())
    blast = nearest(stage_at(reel, gag.bolted()), :nose, nose.middle)
    expect blast.gap_to(runner) < nose.gap_to(runner) - 0.5

    gusts = [gag.bolted() - 200, gag.bolted() - 1].map(
      time => spot(stage_at(reel, time), :puff).any(puff => puff.gap_to(runner) < touching)
    )
    expect gusts == [false, true]
  }
}

test "the bee flies from its hive to the goat" {
  reel = lone_accidents()
  for gag in reel.gags.filter(gag => gag.cause.spark == :bee) {
    goat = only(reel, :goat, gag.bolted())
    bee = only(reel, :bee, gag.sparked - 1)
    expect bee.gap_to(goat) > 3
    expect follow(reel, :bee, bee, gag.sparked - 1, gag.bolted()).gap_to(goat) < 0.1
  }
}

test "the Mayor's boot is drawn back, and then meets the bucket" {
  reel = lone_accidents()
  for gag in reel.gags.filter(gag => gag.cause.spark == :temper) {
    bucket = only(reel, :bucket, gag.bolted())
    boot = nearest(stage_at(reel, gag.bolted()), :leg, bucket.middle)
    expect boot.gap_to(bucket) < 0.1
    expect spot(stage_at(reel, gag.bolted() - 200), :leg).all(leg => leg.gap_to(bucket) > 0.2)
  }
}

test "debris flies all the way from the rig before to the runner or the trigger that it sets off" {
  reel = tangle()
  for i in 1..reel.gags.size {
    (before, gag) = (reel.gags[i - 1], reel.gags[i])
    (arrival, target) = if gag.cause.runner == :debris {
      (gag.struck(), trigger_at(reel, gag, gag.struck()))
    } else {
      (gag.bolted(), runner_at(reel, gag, gag.bolted()))
    }

    thing = debris_of(before.rig)
    hit = nearest(stage_at(reel, arrival), thing, target.middle)
    expect hit.gap_to(target) < 0.1

    // Run backward, it becomes a part of that rig again.
    source = follow(reel, thing, hit, arrival, before.thrown() - 1)
    expect source.distance_to(rigs.site_of(before.rig).trigger) < 5
    expect source.distance_to(hit.middle) > 2
  }
}

test "a runner waits until it's set off, runs into the trigger, and goes home without a jump" {
  set_time_limit(120s)
  reel = each(lone_accidents(), tangle())
  for gag in reel.gags.filter(gag => gag.cause.runner != :debris) {
    thing = thing_called(gag.cause.runner.name)
    home = runner_at(reel, gag, 0)
    expect runner_at(reel, gag, gag.bolted()).shift_from(home) < 1e-6

    trigger = trigger_at(reel, gag, gag.struck())
    striking = follow(reel, thing, home, gag.bolted(), gag.struck())
    expect home.gap_to(trigger) > 1 and striking.gap_to(trigger) < touching
    expect follow(reel, thing, striking, gag.struck(), gag.thrown() + 1000).shift_from(home) < 1e-6
  }
}
