import ./cards
import ./takes

type Move = wind(i16) | flatten(Citizen) | take_precaution(Precaution)

test "every frame that was shown is the same when it's wound back to" (moves: List<Move>) {
  var projector = Projector()
  var shown = List<Frame>()
  for move in moves {
    match move {
      :wind(step) => projector.wind_to(projector.time + step)
      :flatten(victim) => projector.flatten(victim)
      :take_precaution(precaution) => _ = projector.take_precaution(precaution)
    }

    shown.push(projector.showing())
  }

  for frame in shown {
    projector.wind_to(frame.time)
    expect projector.showing() == frame
  }
}

test "a precaution during a paused replay cuts to the end, is judged there, and runs the film" {
  var projector = Projector()
  projector.flatten(:mayor)
  (end, outcome) = each((6000, Outcome.taken), (8000, Outcome.too_late))
  projector.wind_to(end)
  projector.wind_to(1000)
  projector.is_paused = true
  expect projector.take_precaution(:stake(:goat)) == outcome
  expect projector.time == end and projector.is_running()
  expect projector.frame(end).taken.is_empty()
  expect projector.frame(end + 1).taken.size == Int(outcome == :taken)
}

// A ticket replays from the last reel's times, so these must be the times that were shown.
test "however accidents are put off, the card, the debt and the mark don't jump" (
  moves: [takes.Move; 40],
) {
  var projector = Projector()
  for move in moves {
    projector.wind_to(move.time_after(projector.time))
    if "789BHTN".bytes.find(move.key()) is some(i) {
      _ = projector.take_precaution(precautions.all_precautions[i])
    } else {
      projector.flatten(:mayor)
    }
  }

  for one in projector.reel.taken {
    (shown, last) = (projector.frame(one.time), projector.reel.frame(one.time))
    expect cards.card_in(shown)?.from == cards.card_in(last)?.from
    expect cards.card_in(shown)?.words == cards.card_in(last)?.words
    expect (shown.owed(), shown.next_owed(), shown.bought())
      == (last.owed(), last.next_owed(), last.bought())
  }
}
