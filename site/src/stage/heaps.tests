// Props pile up on Monday. These tests look for that in what the whole stage draws.
import ../solid/geometry { up }
import ../story/reel { Reel }
import ../story/takes { Click, shoot_hastily, shoot_presses }
import ./audience { Body, graze, props_in, sighting_of, stage_at }
import ./monday

// The solid props on Monday, oldest first. A throw is only a double exposure once it's well over
// the line.
fn wrecks_at(reel: Reel, time: Int) -> List<Body> {
  line = if reel.gags.any(gag => gag.thrown() < time < gag.settled()) { -0.5 } else { 0.0 }
  props_in(stage_at(reel, time))
    .filter(body => body.middle.x < line and body.pieces[0].opacity == 1)
}

// The places in the list of any two that lie through each other.
fn clashes(wrecks: [Body]) -> List<(Int, Int)> {
  var found = List<(Int, Int)>()
  for later, wreck in wrecks {
    for earlier in 0..later {
      if wreck.overlap(wrecks[earlier]) > graze { found.push((earlier, later)) }
    }
  }

  found
}

// A fish that's on the lawn flops off it now and then.
fn is_on_lawn(wreck: Body) -> Bool {
  wreck.points.any(point => point.y < if wreck.thing == :fish { 0.5 } else { 0.01 })
}

// The places in the list of any that are neither on the lawn nor on something lower.
fn hanging(wrecks: [Body]) -> List<Int> {
  List
    .filled_by(wrecks.size, i => i)
    .filter(
      i => not is_on_lawn(wrecks[i])
        and not wrecks.any(
          other => other.middle.y < wrecks[i].middle.y
            and wrecks[i].overlap(other, shift: up(-graze)) > 0
        )
    )
}

// Whether everything that has been clicked for has had time to come to rest.
fn is_calm(reel: Reel, time: Int) -> Bool {
  not reel.gags.any(gag => gag.ordered < time < gag.landed() + 600)
}

// How far each prop goes in a fiftieth of a second, apart from any that fades in that time.
fn steps_at(reel: Reel, time: Int) -> List<F64> {
  (before, after) = (wrecks_at(reel, time), wrecks_at(reel, time + 20))
  gone = before.size - after.size
  List.filled_by(after.size, i => (after[i].middle - before[i + gone].middle).length())
}

test "four props on the Duchess can be told apart" {
  wrecks = wrecks_at(shoot_presses("3333"), 7000)
  expect wrecks.map(wreck => wreck.thing) == [:pie, :piano, :fish, :pie]
  expect clashes(wrecks) == []
}

test "each of a heap of four is thrown on time to where it landed, and leaves the rest stacked" {
  reel = shoot_presses("3333")
  expect reel.gags.map(gag => gag.thrown()) == [10_600, 14_800, 17_800, 22_000]
  for gag in reel.gags {
    landed = wrecks_at(reel, gag.landed())[gag.index()]
    ghosts = props_in(stage_at(reel, gag.settled() - 1)).filter(body => body.pieces[0].opacity < 1)
    expect ghosts.map(ghost => (ghost.thing, (ghost.middle - landed.middle).length() < 0.03))
      == [(landed.thing, true)]
  }

  wrecks = wrecks_at(reel, 14_000)
  expect wrecks.map(wreck => wreck.thing) == [:piano, :fish, :pie]
  expect clashes(wrecks) == [] and hanging(wrecks) == []
}

test "as a heap of six is made, nothing goes through anything or jumps" {
  set_time_limit(120s)
  reel = shoot_presses(each("1", "2", "3", "4", "5", "6").repeat(6))
  for gag in reel.gags {
    for time in gag.ordered + 20..gag.ordered + 590 by 20 {
      expect (time, clashes(wrecks_at(reel, time))) == (time, [])

      // The newcomer falls much faster than the heap dodges.
      expect steps_at(reel, time)[..gag.index()].all(step => step < 0.5)
    }
  }
}

test "a heap of six stands at its full height, and a larger one is squashed to a banner's" {
  count = each(6, 7, 40)
  wrecks = wrecks_at(shoot_presses("3".repeat(count), gap: 100), 5000)
  expect wrecks.size == count and clashes(wrecks) == [] and hanging(wrecks) == []

  // The top one is a pie, whose dish is 0.26 high when it isn't squashed.
  dish = sighting_of(wrecks[0].pieces[0]).corners.map(corner => corner.y)
  (low, high) = (dish[0], dish[dish.size - 1])
  expect 5.4 < low < high < 6.2 and (high - low > 0.259) == (count == 6)
}

test "whoever is hit and when, props come to rest on the lawn or on each other, and in nothing" (
  clicks: [Click; 9],
  victims: u8,
) {
  set_time_limit(120s)
  reel = shoot_hastily(clicks, Int(victims) % 6 + 1)
  for gag in reel.gags {
    for time in [gag.landed() + 600, gag.settled(), gag.settled() + 900] {
      if not is_calm(reel, time) { continue }

      wrecks = wrecks_at(reel, time)
      expect (time, clashes(wrecks), hanging(wrecks)) == (time, [], [])
    }
  }
}

test "each prop comes down on its victim, and not on the heap that was there" (
  clicks: [Click; 7],
  victims: u8,
) {
  set_time_limit(120s)
  spaced = clicks.map(click => Click { ..click, pause: max(click.pause % 60, 8) })
  reel = shoot_hastily(spaced, Int(victims) % 6 + 1)
  for gag in reel.gags {
    wrecks = wrecks_at(reel, gag.landed())
    newcomer = wrecks[wrecks.size - 1]
    victim = monday.position_of(reel.frame(gag.landed()), gag.victim)
    expect is_on_lawn(newcomer) and (newcomer.middle - victim).xz().length() < 0.3
    expect clashes(wrecks).filter(pair => pair.1 == wrecks.size - 1) == []
  }
}

test "no prop jumps as one is paid for and goes" (clicks: [Click; 8], victims: u8, watched: u8) {
  set_time_limit(120s)
  reel = shoot_hastily(clicks, Int(victims) % 3 + 1)
  gag = reel.gags[Int(watched) % 8]
  for time in gag.settled()..gag.settled() + 1200 by 20 {
    if is_calm(reel, time) and is_calm(reel, time + 20) {
      expect steps_at(reel, time).all(step => step < 0.12)
    }
  }
}
