import ../story/takes { Click, shoot, shoot_evenly, shoot_presses }
import ./audience { nearest, spot, stage_at }

fn gap(one: Place, other: Place) -> F64 {
  (one.origin - other.origin).length() + (one.x - other.x).length() + (one.y - other.y).length()
}

test "a throw ends just where its prop landed, and the same way up" (clicks: List<Click>) {
  for gag in shoot(clicks).gags {
    landed = arriving(gag, gag.landed())
    expect (landed.origin - monday.spot_of(gag)).length() < 1e-6
    expect gap(departing(gag, gag.settled()), landed) < 1e-6
  }
}

test "a prop leaves Tuesday at the point of the date line where it came into Monday" {
  for gag in shoot_evenly(12, 700).gags {
    entry = arriving(gag, gag.ordered)
    expect middle_of(gag, entry).x.abs() < 1e-6 and entry.origin.y > 2

    var time = gag.thrown()
    while middle_of(gag, departing(gag, time)).x > 0 { time += 1 }
    expect gap(departing(gag, time), entry) < 0.04
  }
}

test "a prop never jumps, all the way from the trapdoor to the spot" {
  for gag in shoot_evenly(4, 700).gags {
    for time in gag.found..gag.settled() by 5 {
      expect (departing(gag, time + 5).origin - departing(gag, time).origin).length() < 0.15
    }
  }
}

test "a thrown prop keeps its speed over the ground, and falls at a steady rate" {
  gag = shoot_evenly(4, 700).gags[each(0..4)]
  for time in gag.thrown()..=gag.settled() - 200 by 100 {
    [first, second, third] =
      [0, 100, 200].map(step => middle_of(gag, departing(gag, time + step))) else panic("three")

    // A parabola 6 high and 2.2 seconds long has gravity of 8 * 6 / 2.2², which is 9.917.
    expect ((first - second * 2 + third) * 100 - up(-9.917)).length() < 0.001
  }
}

test "every hoop that's on the stage stands on a pole, from a float on the date line" {
  reel = shoot_evenly(12, 300)
  for time in 0..reel.gags[11].cleared() by 1900 {
    scene = stage_at(reel, time)
    hoops = spot(scene, :hoop)
    expect spot(scene, :pole).size == hoops.size
    for hoop in hoops {
      float = nearest(scene, :float, point(0, sea_level, hoop.center.z))
      expect float.middle.x.abs() < 0.01 and float.corners[0].y == sea_level
      expect spot(scene, :pole).any(pole => pole.gap_to(hoop) < 0.1 and pole.gap_to(float) < 0.15)
    }
  }
}

test "a hoop that's waiting its turn is put away after three seconds, until its prop is found" {
  reel = shoot_presses("12345")
  expect (reel.gags[4].prop, reel.gags[4].found) == (:piano, 13_800)
  expect [6200, 6300].map(time => spot(stage_at(reel, time), :hoop).size) == [5, 4]

  // The piano on Monday has a 5 throughout.
  for (time, has_hoop) in [(6200, true), (6300, false), (13_700, false), (13_800, true)] {
    fives = stage_at(reel, time).tags.filter(tag => tag.number == 5)
    expect (time, fives.any(tag => tag.is_hollow)) == (time, has_hoop)
    expect fives.count(tag => not tag.is_hollow and tag.middle.x < 0) == 1
  }
}
