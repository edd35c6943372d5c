import ./cast { Prop, Rig }
import ./takes { Click, shoot, shoot_evenly }

test "the first pie lands at once, and a sneeze and a goat throw it ten seconds later" {
  gag = shoot_evenly(1, 0).gags[0]
  expect (gag.prop, gag.rig, gag.cause) == (:pie, :bench, :sneeze_at_goat)
  expect (gag.landed(), gag.thrown()) == (1250, 11_000)
}

test "quick clicks tangle into one chain, and slow ones don't" {
  expect shoot_evenly(30, 300).gags[1..].all(gag => gag.is_knock_on())
  expect not shoot_evenly(30, 15_000).gags.any(gag => gag.is_knock_on())
}

test "every prop gets a turn in every rig" {
  pairs = Set.of(shoot_evenly(36, 300).gags.map(gag => (gag.prop, gag.rig)))
  expect pairs.size == Prop.all.size * Rig.all.size
}

test "a throw is owed from the click until it's made" {
  reel = shoot_evenly(2, 500)
  owed = [1000, 1001, 1501, 10_999, 11_000, 15_199, 15_200].map(time => reel.frame(time).owed())
  expect owed == [0, 1, 2, 2, 1, 1, 0]
}

test "the victim is on the spot when the prop lands, however often they're hit" (
  clicks: List<Click>,
) {
  reel = shoot(clicks)
  for gag in reel.gags {
    expect reel.frame(gag.ordered).strolled(gag.victim) == gag.strolled
    expect reel.frame(gag.landed()).strolled(gag.victim) == gag.strolled
  }
}

test "a click tangles with a throw that's four seconds off, but is too late for one that's two" {
  var reel = shoot_evenly(1, 0)
  notice = each(4000, 2000)
  reel.extend_to(reel.gags[0].thrown() - notice)
  reel.flatten(:vicar)
  expect reel.gags[1].is_knock_on() == (notice == 4000)
}
