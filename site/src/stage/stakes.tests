import ../story/cast { Cause, Rig }
import ../story/gag { Help }
import ../story/takes { helped_accidents, press, shoot_presses }
import ./audience {
  Sighting, follow, only, runner_at, runner_of, spot, stage_at, thing_called, touching, trigger_at,
}
import ./limelight

const staked = Help { has_stake: true }

// Whether pieces of rope join one thing to another, with no gap.
fn is_roped(scene: Scene, from: Sighting, to: Sighting) -> Bool {
  var reached: List<Sighting> = [from], left = spot(scene, :tether)
  while left.find_where(link => reached.any(one => one.gap_to(link) < 0.25)) is some(i) {
    reached.push(left.swap_remove(i))
  }

  reached[1..].any(link => link.gap_to(to) < 0.25)
}

test "a stake is in the ground and roped to its runner within a quarter of a second, and stays" {
  (key, name) = each(("7", "goat"), ("8", "barrel"), ("9", "bucket"))
  reel = shoot_presses(key)
  expect spot(stage_at(reel, 600), :stake) == [] and spot(stage_at(reel, 600), :tether) == []
  for time in [850, 100_000] {
    stake = only(reel, :stake, time)
    expect stake.corners.any(corner => corner.y < 0)
    expect is_roped(stage_at(reel, time), stake, only(reel, thing_called(name), time))
  }
}

test "a stake that's called off is pulled up with its rope within half a second, and can come back" {
  (key, name) = each(("7", "goat"), ("8", "barrel"), ("9", "bucket"))
  var reel = shoot_presses(key + key)
  driven = only(reel, :stake, 1200)
  pulled = follow(reel, :stake, driven, 1200, 1500)
  expect pulled.middle.y > 2 and (pulled.middle - driven.middle).xz().length() < 0.1
  for time in [1700, 100_000] {
    expect stage_at(reel, time) == stage_at(shoot_presses(""), time)
  }

  press(edit reel, 1700, key[0])
  expect is_roped(
    stage_at(reel, 1950),
    only(reel, :stake, 1950),
    only(reel, thing_called(name), 1950),
  )
}

test "a goat that's untied at the last moment runs free, and its stake doesn't follow it" {
  var reel = shoot_presses("17")
  press(edit reel, 7599, '7')
  never_tied = shoot_presses("1")
  for time in 7600..8000 by 50 {
    expect only(reel, :goat, time) == only(never_tied, :goat, time)
    expect (only(reel, :stake, time).middle - tether_of(:goat).stake).xz().length() < 0.1
  }

  for time in [8099, 9000, 10_600] { expect stage_at(reel, time) == stage_at(never_tied, time) }
}

test "the helped accidents have a stake for every cause with a runner, at every rig" {
  gags = helped_accidents(false, staked).gags + helped_accidents(true, staked).gags
  pairs = Set.of(gags.filter(gag => gag.help.has_stake).map(gag => (gag.cause, gag.rig)))
  expect pairs.size == (Cause.all.size - 1) * Rig.all.size
}

test "a tied runner strains at its rope, and its stake flies on to the trigger in the limelight" {
  set_time_limit(120s)
  reel = helped_accidents(each(false, true), staked)
  for gag in reel.gags.filter(gag => gag.help.has_stake) {
    (home, driven) = (runner_at(reel, gag, 0), only(reel, :stake, gag.bolted()))
    expect runner_at(reel, gag, gag.bolted()).shift_from(home) < 1e-6

    for time in gag.bolted()..gag.bolted() + 1000 by 111 {
      stake = only(reel, :stake, time)
      expect stake.distance_to(driven.middle) < 0.3
      expect is_roped(stage_at(reel, time), stake, runner_at(reel, gag, time))
    }

    expect runner_at(reel, gag, gag.bolted() + 999).distance_to(home.middle) > 0.8

    var stake = driven
    for time in gag.bolted()..gag.struck() by 200 {
      stake = follow(reel, :stake, stake, time, time + 200)
      light = limelight.limelight_in(reel.frame(time + 200)) else panic("it's off")
      expect stake.distance_to(light.center) < 2
    }

    trigger = trigger_at(reel, gag, gag.struck())
    expect stake.gap_to(trigger) < touching and trigger.shift_from(trigger_at(reel, gag, 0)) < 1e-6
  }
}

test "a tied runner gets nowhere near the trigger, and is loose at home when it can be tied again" {
  set_time_limit(120s)
  reel = helped_accidents(each(false, true), staked)
  for gag in reel.gags.filter(gag => gag.help.has_stake) {
    (home, trigger) = (runner_at(reel, gag, 0), trigger_at(reel, gag, 0))
    var runner = home
    for time in gag.bolted()..gag.bolted() + 3800 by 100 {
      runner = follow(reel, runner_of(gag), runner, time, time + 100)
      expect runner.gap_to(trigger) > 1
    }

    expect runner.shift_from(home) < 1e-6
    after = stage_at(reel, gag.bolted() + 3800)
    expect spot(after, :stake) == [] and spot(after, :tether) == []
  }
}
