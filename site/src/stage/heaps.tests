// Props pile up on Monday. These tests look for that in what the whole stage draws.
import ../solid/geometry { up }
import ../story/reel { Reel }
import ../story/takes { Click, shoot_hastily, shoot_keys }
import ./audience { Body, graze, props_in, stage_at }
import ./monday

// The solid props on Monday, oldest first. A throw is only a double exposure there.
fn wrecks_at(reel: Reel, time: Int) -> List<Body> {
  props_in(stage_at(reel, time)).filter(body => body.middle.x < 0 and body.pieces[0].opacity == 1)
}

// The places in the list of any two that lie through each other.
fn clashes(wrecks: [Body]) -> List<(Int, Int)> {
  var found = List<(Int, Int)>()
  for later, wreck in wrecks {
    for earlier in 0..later {
      if wreck.overlap(wrecks[earlier]) > graze { found.push((earlier, later)) }
    }
  }

  found
}

// A fish that's on the lawn flops off it now and then.
fn is_on_lawn(wreck: Body) -> Bool {
  wreck.points.any(point => point.y < if wreck.thing == :fish { 0.5 } else { 0.01 })
}

// The places in the list of any that are neither on the lawn nor on something lower.
fn hanging(wrecks: [Body]) -> List<Int> {
  List
    .filled_by(wrecks.size, i => i)
    .filter(
      i => not is_on_lawn(wrecks[i])
        and not wrecks.any(
          other => other.middle.y < wrecks[i].middle.y
            and wrecks[i].overlap(other, shift: up(-graze)) > 0
        )
    )
}

// Whether everything that has been clicked for has had time to come to rest.
fn is_calm(reel: Reel, time: Int) -> Bool {
  not reel.gags.any(gag => gag.ordered < time < gag.landed() + 600)
}

test "four props on the Duchess can be told apart" {
  wrecks = wrecks_at(shoot_keys([3, 3, 3, 3]), 7000)
  expect wrecks.map(wreck => wreck.thing) == [:pie, :piano, :fish, :pie]
  expect clashes(wrecks) == []
}

test "whoever is hit and when, props come to rest on the lawn or on each other, and in nothing" (
  clicks: [Click; 9],
  victims: u8,
) {
  set_time_limit(120s)
  reel = shoot_hastily(clicks, Int(victims) % 6 + 1)
  for gag in reel.gags {
    for time in [gag.landed() + 600, gag.settled(), gag.settled() + 900] {
      if not is_calm(reel, time) { continue }

      wrecks = wrecks_at(reel, time)
      expect (time, clashes(wrecks), hanging(wrecks)) == (time, [], [])
    }
  }
}

test "each prop comes down on its victim, and not on the heap that was there" (
  clicks: [Click; 7],
  victims: u8,
) {
  set_time_limit(120s)
  spaced = clicks.map(click => Click { ..click, pause: max(click.pause % 60, 8) })
  reel = shoot_hastily(spaced, Int(victims) % 6 + 1)
  for gag in reel.gags {
    wrecks = wrecks_at(reel, gag.landed())
    newcomer = wrecks[wrecks.size - 1]
    victim = monday.position_of(reel.frame(gag.landed()), gag.victim)
    expect is_on_lawn(newcomer) and (newcomer.middle - victim).xz().length() < 0.3
    expect clashes(wrecks).filter(pair => pair.1 == wrecks.size - 1) == []
  }
}

// How far the prop that moves most goes in a few milliseconds. The oldest may have just gone.
fn longest_step(reel: Reel, time: Int, step: Int) -> F64 {
  (before, after) = (wrecks_at(reel, time), wrecks_at(reel, time + step))
  gone = before.size - after.size
  var longest = 0.0
  for i, wreck in after {
    longest = max(longest, (wreck.middle - before[i + gone].middle).length())
  }

  longest
}

test "no prop jumps as one is paid for and goes" (clicks: [Click; 8], victims: u8, watched: u8) {
  set_time_limit(120s)
  reel = shoot_hastily(clicks, Int(victims) % 3 + 1)
  gag = reel.gags[Int(watched) % 8]
  for time in gag.settled()..gag.settled() + 1200 by 20 {
    if is_calm(reel, time) and is_calm(reel, time + 20) {
      expect longest_step(reel, time, 20) < 0.12
    }
  }
}
