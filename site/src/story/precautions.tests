import ./reel { Outcome, Reel }
import ./takes { Move, press, shoot_presses }

fn throws(reel: Reel) -> List<Int> { reel.gags.map(gag => gag.thrown()) }

test "a stake that's tied at 0:03.0 hits the trigger at 0:10.0, and the pie is thrown at 0:11.6" {
  var reel = shoot_presses("1")
  press(edit reel, 3000, '7')
  gag = reel.gags[0]
  expect (gag.bolted(), gag.struck(), gag.thrown()) == (7600, 10_000, 11_600)
  expect [11_599, 11_600].map(time => reel.frame(time).bought()) == [0, 1]
}

test "asking twice for a stake and a sentry gets one of each" {
  reel = shoot_presses("17B7B")
  gag = reel.gags[0]
  expect reel.taken.size == 2 and reel.frame(12_600).bought() == 2
  expect (gag.arrived(), gag.struck(), gag.thrown()) == (10_000, 11_000, 12_600)
}

test "a tangle waits for a stake and then for a sentry, and the goat is loose the second time" {
  reel = shoot_presses("12347T")
  expect throws(reel) == [11_600, 15_800, 19_800, 24_000]
  expect reel.gags[1].cause.runner == :goat and reel.gags[1].help.count() == 0
  expect [19_000, 20_000].map(time => reel.frame(time).bought()) == [1, 2]
}

test "a barrel that's tied while nothing is owed stays tied through three accidents" {
  reel = shoot_presses("81234")
  expect throws(reel) == [11_200, 15_400, 18_400, 23_600]
  expect reel.gags.map(gag => gag.help.has_stake) == [false, false, false, true]
}

test "it's too late from the bolt until the goat is home, or until the bench has been put right" {
  (precaution, over) = each((Precaution.stake(:goat), 11_400), (Precaution.sentry(:bench), 13_800))
  (time, outcome, thrown) = each(
    (7599, Outcome.taken, 11_600),
    (7600, Outcome.too_late, 10_600),
    (over - 1, Outcome.too_late, 10_600),
    (over, Outcome.taken, 10_600),
  )

  var reel = shoot_presses("1")
  reel.extend_to(time)
  expect reel.take_precaution(precaution) == outcome and throws(reel) == [thrown]
  expect reel.taken.is_empty() == (outcome == :too_late)
}

test "a tantrum that's been booked stays a tantrum, and waits only for the throw before it" {
  var reel = shoot_presses("12")
  press(edit reel, 11_400, '3')
  expect throws(reel) == [10_600, 14_800, 20_600]
  press(edit reel, 11_600, '7')
  expect throws(reel) == [10_600, 15_800, 20_800]
  press(edit reel, 11_600, 'H')
  expect throws(reel) == [10_600, 16_800, 21_800]
  expect (reel.gags[2].cause, reel.gags[2].sparked) == (:tantrum, 16_800)
}

test "a sentry who's waiting doesn't change which accident a click gets" {
  var reel = shoot_presses("12T")
  press(edit reel, 11_400, '3')
  expect reel.gags[2].cause == :tantrum and throws(reel)[2] == 21_600
}

// The model books nothing ahead. It lets the film run, and each accident begins when it can and
// uses up what it finds in its way.
data Accident { gag: Gag, earliest: Int, bolted: Int? = none, thrown: Int? = none }

data Model { time: Int = 0, accidents: List<Accident> = [], waiting: List<Precaution> = [] }

fn Model.run_to(edit self, time: Int) {
  var free = 0
  for edit accident in @accidents {
    if accident.thrown is none {
      gag = accident.gag
      bolted = max(free, accident.earliest) + gag.cause.lead
      if time < bolted { break }

      before = @waiting.size
      @waiting.retain(precaution => match precaution {
        :stake(runner) => runner != gag.cause.runner
        :sentry(rig) => rig != gag.rig
      })

      accident.bolted = bolted
      accident.thrown = bolted + 3000 + 1000 * (before - @waiting.size)
    }

    free = accident.thrown else panic("it has been thrown")
  }

  @time = time
}

fn Model.attempt(edit self, precaution: Precaution) -> Outcome {
  for accident in @accidents {
    (some(bolted), some(thrown)) = (accident.bolted, accident.thrown) else break
    is_busy = match precaution {
      :stake(runner) => runner == accident.gag.cause.runner and @time < bolted + 3800
      :sentry(rig) => rig == accident.gag.rig and @time < thrown + 3200
    }

    if is_busy { return :too_late }
  }

  if @waiting.has(precaution) { return :in_place }
  @waiting.push(precaution)
  :taken
}

test "every try and every throw comes out as in a model that books nothing ahead" (
  moves: [Move; 60],
) {
  var reel = Reel(), model = Model {}
  for move in moves {
    reel.extend_to(move.time_after(reel.length))
    model.run_to(reel.length)
    if "789BHTN".bytes.find(move.key()) is some(i) {
      expect reel.take_precaution(all_precautions[i]) == model.attempt(all_precautions[i])
    } else {
      press(edit reel, reel.length, move.key())
      gag = reel.gags[reel.gags.size - 1]
      earliest = if gag.is_knock_on() { 0 } else { gag.ordered + 4200 }
      model.accidents.push(Accident { gag, earliest })
    }
  }

  model.run_to(1_000_000)
  expect reel.gags.map(gag => (some(gag.thrown()), gag.cause, gag.rig, gag.strolled))
    == model.accidents.map(one => (one.thrown, one.gag.cause, one.gag.rig, one.gag.strolled))

  // A prop turns up as soon as its rig has been put right.
  for i, gag in reel.gags {
    expect gag.found == max(gag.ordered + 1200, reel.gags.get(i - 4)?.cleared() else 0)
  }
}
