type Move = wind(i16) | flatten(Citizen)

test "every frame that was shown is the same when it's wound back to" (moves: List<Move>) {
  var projector = Projector()
  var shown = List<Frame>()
  for move in moves {
    match move {
      :wind(step) => projector.wind_to(projector.time + step)
      :flatten(victim) => projector.flatten(victim)
    }

    shown.push(projector.showing())
  }

  for frame in shown {
    projector.wind_to(frame.time)
    expect projector.showing() == frame
  }
}
