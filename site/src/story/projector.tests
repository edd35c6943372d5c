import ./cards
import ./takes

type Move = wind(i16) | flatten(Citizen) | ask_for(Precaution)

test "every frame that was shown is the same when it's wound back to" (moves: List<Move>) {
  var projector = Projector()
  var shown = List<Frame>()
  for move in moves {
    match move {
      :wind(step) => projector.wind_to(projector.time + step)
      :flatten(victim) => projector.flatten(victim)
      :ask_for(precaution) => _ = projector.ask_for(precaution)
    }

    shown.push(projector.showing())
  }

  for frame in shown {
    projector.wind_to(frame.time)
    expect projector.showing() == frame
  }
}

test "a precaution during a paused replay cuts to the end, is judged there, and runs the film" {
  var projector = Projector()
  projector.flatten(:mayor)
  (end, outcome) = each((6000, Outcome.taken), (8000, Outcome.too_late))
  projector.wind_to(end)
  projector.wind_to(1000)
  projector.is_paused = true
  expect projector.ask_for(:stake(:goat)) == outcome
  expect projector.time == end and projector.is_running()
  expect projector.frame(end).taken.is_empty()
  expect projector.frame(end + 1).taken.size == Int(outcome == :taken)
}

test "calling off a stake in a paused replay cuts to the end, is judged there, and runs the film" {
  var projector = Projector()
  projector.flatten(:mayor)
  _ = projector.ask_for(:stake(:goat))
  (end, outcome) =
    each((400, Outcome.too_soon), (6000, Outcome.called_off), (8000, Outcome.too_late))
  projector.wind_to(end)
  projector.wind_to(100)
  projector.is_paused = true
  expect projector.ask_for(:stake(:goat)) == outcome
  expect projector.time == end and projector.is_running()
  expect projector.frame(end).gags[0].thrown() == 11_000
  expect projector.frame(end + 1).gags[0].thrown() == if end == 6000 { 10_000 } else { 11_000 }
}

// A ticket replays from the last reel's times, so these must be the times that were shown.
test "however accidents are rebooked, the card, the debt and the mark don't jump" (
  moves: [takes.Move; 40],
) {
  var projector = Projector()
  for move in moves {
    projector.wind_to(move.time_after(projector.time))
    if takes.precaution_for(move.key()) is some(precaution) {
      _ = projector.ask_for(precaution)
    } else {
      projector.flatten(:mayor)
    }
  }

  taken = projector.reel.taken
  for time in taken.map(one => one.time) + taken.filter_map(one => one.called_off) {
    (shown, last) = (projector.frame(time), projector.reel.frame(time))
    expect cards.card_in(shown)?.from == cards.card_in(last)?.from
    expect cards.card_in(shown)?.words == cards.card_in(last)?.words
    expect (shown.owed(), shown.next_owed(), shown.bought())
      == (last.owed(), last.next_owed(), last.bought())
  }
}
