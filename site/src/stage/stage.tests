import ../story/takes { Click, Move, precaution_keys, press, shoot, shoot_evenly, shoot_moves }
import ./audience { looks_like }
import ./limelight

test "no frame of a tangle has anything under the sea or off the stage" {
  set_time_limit(120s)
  reel = shoot_evenly(5, each(300, 9000))
  for time in 0..reel.gags[4].cleared() by 170 {
    for piece in scene_of(reel.frame(time)).pieces {
      expect piece.center.y > -1 and piece.center.length() < 22
    }
  }
}

test "a strike's star is featured, and nothing is featured between accidents" {
  reel = shoot_evenly(6, 15_000)
  for gag in reel.gags {
    expect scene_of(reel.frame(gag.struck())).featured.any(piece => looks_like(piece, :star))
    expect scene_of(reel.frame(gag.sparked - 1)).featured.is_empty()
    after = scene_of(reel.frame(gag.settled()))
    expect after.featured.is_empty() and after.starring.is_empty()
  }
}

// A panic, or a light whose size the canvas refuses, would stop the film for good.
test "any moment of any film can be staged and lit" (
  clicks: [Click; 21],
  moves: [Move; 60],
  is_helped: Bool,
  watched: u8,
  delay: u16,
) {
  set_time_limit(120s)
  reel = if is_helped { shoot_moves(moves) } else { shoot(clicks) }
  gag = reel.gags[Int(watched) % reel.gags.size]
  for cue in [gag.ordered, gag.found, gag.sparked, gag.bolted(), gag.thrown(), gag.settled()] {
    frame = reel.frame(cue + Int(delay) % 4000)
    expect scene_of(frame).pieces.all(piece => piece.center.length() < 22)
    if limelight.limelight_in(frame) is some(light) {
      expect light.center.length() < 22 and 0 <= (light.second?.radius else 0.0) < 2
    }
  }
}

test "taking a precaution or calling it off moves nothing on the stage, and no arc, hoop or spot" (
  moves: [Move; 30],
  last: Move,
) {
  set_time_limit(120s)
  before = shoot_moves(moves)
  var after = copy before
  press(edit after, last.time_after(before.length), precaution_keys[Int(last.choice) % 7])
  expect scene_of(after.frame(after.length)) == scene_of(before.frame(after.length))
  expect after.gags.map(journey.arc_of) == before.gags.map(journey.arc_of)
}
