import ../story/takes { Click, shoot, shoot_evenly, shoot_presses }
import ./heaps

test "the victim is flat from the landing, slides clear of the spot, and gets up" {
  reel = shoot_evenly(6, 0)
  for gag in reel.gags {
    flat = [1249, 1250, 3899, 3900].map(time => is_flat(reel.frame(time), gag.victim))
    expect flat == [false, true, true, false]
    expect (position_of(reel.frame(3900), gag.victim) - spot_of(gag)).length() > 1.2
  }
}

test "someone who's hit while flat doesn't get up to meet it" {
  var reel = shoot_evenly(1, 0)
  reel.extend_to(3800)
  reel.flatten(:mayor)
  expect is_flat(reel.frame(each(3801, 3950, 4050)), :mayor)
}

test "every prop lands on its victim, on Monday's lawn" (clicks: List<Click>) {
  reel = shoot(clicks)
  for gag in reel.gags {
    frame = reel.frame(gag.landed())
    expect position_of(frame, gag.victim) == spot_of(gag) and is_flat(frame, gag.victim)
    expect (spot_of(gag) - scenery.monday).length() < 5.5
  }
}

test "people stand on a wreck only while it's there" {
  reel = shoot_evenly(2, 0)
  piano = reel.gags[1]
  heights = [piano.ordered + 1, piano.thrown(), piano.cleared() - 1].map(
    time => footing(reel.frame(time), heaps.wrecks_in(reel.frame(time)), spot_of(piano))
  )
  expect heights == [0.0, 1.35, 0.0]
}

test "someone who's hit on top of a heap is down on the lawn by the time that it lands" {
  var reel = shoot_presses("333333")
  reel.extend_to(18_000)
  reel.flatten(:duchess)
  heights = [18_000, 18_249].map(time => {
    frame = reel.frame(time)
    var figure = Scene {}
    add_citizen(edit figure, frame, heaps.wrecks_in(frame), :duchess)
    figure.pieces[0].center.y
  })

  expect heights[0] > 3 and heights[1] < 0.5
}
