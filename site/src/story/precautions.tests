import ./reel { Outcome, Reel }
import ./takes { Move, precaution_for, press, shoot_presses }

fn throws(reel: Reel) -> List<Int> { reel.gags.map(gag => gag.thrown()) }

test "a stake that's tied at 0:03.0 hits the trigger at 0:10.0, and the pie is thrown at 0:11.6" {
  var reel = shoot_presses("1")
  press(edit reel, 3000, '7')
  gag = reel.gags[0]
  expect (gag.bolted(), gag.struck(), gag.thrown()) == (7600, 10_000, 11_600)
  expect [11_599, 11_600].map(time => reel.frame(time).bought()) == [0, 1]
}

test "a stake and a sentry buy a second each" {
  reel = shoot_presses("17b")
  gag = reel.gags[0]
  expect reel.taken.size == 2 and reel.frame(12_600).bought() == 2
  expect (gag.arrived(), gag.struck(), gag.thrown()) == (10_000, 11_000, 12_600)
}

test "a tangle waits for a stake and then for a sentry, and the goat is loose the second time" {
  reel = shoot_presses("12347t")
  expect throws(reel) == [11_600, 15_800, 19_800, 24_000]
  expect reel.gags[1].cause.runner == :goat and reel.gags[1].help.count() == 0
  expect [19_000, 20_000].map(time => reel.frame(time).bought()) == [1, 2]
}

test "a barrel that's tied while nothing is owed stays tied through three accidents" {
  reel = shoot_presses("81234")
  expect throws(reel) == [11_200, 15_400, 18_400, 23_600]
  expect reel.gags.map(gag => gag.help.has_stake) == [false, false, false, true]
}

test "a precaution is too late from the bolt until the goat is home or the bench is put right" {
  (precaution, over) = each((Precaution.stake(:goat), 11_400), (Precaution.sentry(:bench), 13_800))
  (time, outcome, thrown) = each(
    (7599, Outcome.taken, 11_600),
    (7600, Outcome.too_late, 10_600),
    (over - 1, Outcome.too_late, 10_600),
    (over, Outcome.taken, 10_600),
  )

  var reel = shoot_presses("1")
  reel.extend_to(time)
  expect reel.ask_for(precaution) == outcome and throws(reel) == [thrown]
  expect reel.taken.is_empty() == (outcome == :too_late)
}

test "a tantrum that's been booked stays a tantrum, and waits only for the throw before it" {
  var reel = shoot_presses("12")
  press(edit reel, 11_400, '3')
  expect throws(reel) == [10_600, 14_800, 20_600]
  press(edit reel, 11_600, '7')
  expect throws(reel) == [10_600, 15_800, 20_800]
  press(edit reel, 11_600, 'h')
  expect throws(reel) == [10_600, 16_800, 21_800]
  expect (reel.gags[2].cause, reel.gags[2].sparked) == (:tantrum, 16_800)
}

test "a sentry who's waiting doesn't change which accident a click gets" {
  var reel = shoot_presses("12t")
  press(edit reel, 11_400, '3')
  expect reel.gags[2].cause == :tantrum and throws(reel)[2] == 21_600
}

test "asking again calls a precaution off, and it buys nothing and gets no blame" {
  reel = shoot_presses(each("177", "17b7b"))
  expect reel.gags == shoot_presses("1").gags
  expect throws(reel) == [10_600] and reel.frame(20_000).bought() == 0
  expect reel.gags[0].excuse.words == "That goat does not speak for the government!"
}

test "calling off the stake leaves the sentry" {
  reel = shoot_presses("17b7")
  expect reel.gags == shoot_presses("1b").gags
  expect throws(reel) == [11_600] and reel.frame(11_600).bought() == 1
}

test "for half a second after an ask that counts, asking for the same one does nothing" {
  cases: List<(List<Int>, Outcome, Int)> = [
    ([3000, 3200], :too_soon, 11_600),
    ([3000, 3499], :too_soon, 11_600),
    ([3000, 3500], :called_off, 10_600),
    ([3000, 3400, 3600], :called_off, 10_600),
    ([3000, 4000, 4200], :too_soon, 10_600),
    ([3000, 4000, 4499], :too_soon, 10_600),
    ([3000, 4000, 4500], :taken, 11_600),
    ([3000, 4000, 5000], :taken, 11_600),

    // The goat bolts between these two clicks.
    ([7500, 7700], :too_soon, 11_600),
    ([3000, 7500, 7700], :too_soon, 10_600),

    // The first of these is too late, and the goat is home at 0:11.4.
    ([8000, 8499], :too_soon, 10_600),
    ([8000, 8500], :too_late, 10_600),
    ([11_300, 11_799], :too_soon, 10_600),
    ([11_300, 11_800], :taken, 10_600),
    ([11_000, 11_300, 11_600], :taken, 10_600),
  ]

  for (times, outcome, thrown) in cases {
    var reel = shoot_presses("1")
    for time in times[..times.size - 1] { press(edit reel, time, '7') }
    reel.extend_to(times[times.size - 1])
    expect (times, reel.ask_for(:stake(:goat)), throws(reel)) == (times, outcome, [thrown])
  }
}

test "other precautions can be asked for within half a second of one that was too late" {
  var reel = shoot_presses("1")
  reel.extend_to(8000)
  expect [0, 1, 3, 0].map(i => reel.ask_for(all_precautions[i]))
    == [:too_late, :taken, :too_late, :too_soon]
}

test "a tangle gets its second back when a stake is called off, and a later sentry keeps his" {
  var reel = shoot_presses("12347t")
  press(edit reel, 6000, '7')
  expect throws(reel) == [10_600, 14_800, 18_800, 23_000]
  expect reel.gags.map(gag => gag.help.count()) == [0, 0, 1, 0]
  expect reel.gags == shoot_presses("1234t").gags and reel.frame(23_000).bought() == 1
}

test "a barrel that's tied and untied while nothing is owed is loose when it's wanted" {
  reel = shoot_presses("881234")
  expect throws(reel) == [11_800, 16_000, 19_000, 23_200]
  expect reel.gags.all(gag => gag.help.count() == 0)
}

test "it's too late to call off a precaution from the bolt on, and then it plays its part" {
  (time, outcome, thrown) = each(
    (7000, Outcome.called_off, 10_600),
    (7599, Outcome.called_off, 10_600),
    (7600, Outcome.too_late, 12_600),
    (8000, Outcome.too_late, 12_600),
  )

  var reel = shoot_presses("17b")
  reel.extend_to(time)
  expect reel.ask_for(:stake(:goat)) == outcome and reel.ask_for(:sentry(:bench)) == outcome
  expect throws(reel) == [thrown]
}

test "calling off a second stake leaves the one that has been used" {
  var reel = shoot_presses("127")
  for time in [11_600, 12_200] { press(edit reel, time, '7') }
  expect throws(reel) == [11_600, 15_800] and reel.gags == shoot_presses("127").gags
}

test "a tantrum that was put off comes forward again, but no sooner than it was first booked" {
  var reel = shoot_presses("12")
  for key in "3h".bytes { press(edit reel, 11_250, key) }
  expect throws(reel) == [10_600, 15_800, 20_800]
  press(edit reel, 11_750, 'h')
  expect throws(reel) == [10_600, 14_800, 20_450]
}

test "a prop that tangled only thanks to a sentry is found sooner, and is in when debris strikes" {
  var reel = shoot_presses("12h")
  press(edit reel, 11_700, '3')
  expect (reel.gags[2].cause, reel.gags[2].found) == (:debris_on_trigger, 12_900)
  press(edit reel, 11_799, 'h')
  expect throws(reel) == [10_600, 14_800, 17_800]
  gag = reel.gags[2]
  expect (gag.cause, gag.found, gag.stowed(), gag.struck())
    == (:debris_on_trigger, 12_400, 16_200, 16_200)
}

// The model books nothing ahead. It lets the film run, and each accident begins when it can and
// uses up what it finds in its way.
data Accident { gag: Gag, earliest: Int, bolted: Int? = none, thrown: Int? = none }

data Model {
  time: Int = 0,
  accidents: List<Accident> = [],
  waiting: List<Precaution> = [],
  counted: Map<Precaution, Int> = Map(),
}

fn Model.run_to(edit self, time: Int) {
  var free = 0
  for edit accident in @accidents {
    if accident.thrown is none {
      gag = accident.gag
      bolted = max(free, accident.earliest) + gag.cause.lead
      if time < bolted { break }

      before = @waiting.size
      @waiting.retain(precaution => match precaution {
        :stake(runner) => runner != gag.cause.runner
        :sentry(rig) => rig != gag.rig
      })

      accident.bolted = bolted
      accident.thrown = bolted + 3000 + 1000 * (before - @waiting.size)
    }

    free = accident.thrown else panic("it has been thrown")
  }

  @time = time
}

fn Model.attempt(edit self, precaution: Precaution) -> Outcome {
  if @counted.get(precaution) is some(time) and @time - time < 500 { return :too_soon }

  @counted[precaution] = @time
  for accident in @accidents {
    (some(bolted), some(thrown)) = (accident.bolted, accident.thrown) else break
    is_busy = match precaution {
      :stake(runner) => runner == accident.gag.cause.runner and @time < bolted + 3800
      :sentry(rig) => rig == accident.gag.rig and @time < thrown + 3200
    }

    if is_busy { return :too_late }
  }

  if @waiting.find(precaution) is some(i) {
    _ = @waiting.remove(i)
    return :called_off
  }

  @waiting.push(precaution)
  :taken
}

test "every ask and every throw comes out as in a model that books nothing ahead" (
  moves: [Move; 60],
  is_hasty: Bool,
) {
  var reel = Reel(), model = Model {}, hurried = Map<Int, Int>()
  for move in moves {
    reel.extend_to(reel.length + move.time_after(0) / if is_hasty { 4 } else { 1 })
    model.run_to(reel.length)
    if precaution_for(move.key()) is some(precaution) {
      expect reel.ask_for(precaution) == model.attempt(precaution)
    } else {
      press(edit reel, reel.length, move.key())
      gag = reel.gags[reel.gags.size - 1]
      earliest = if gag.is_knock_on() { 0 } else { gag.ordered + 4200 }
      model.accidents.push(Accident { gag, earliest })
    }

    var ahead = copy model
    ahead.run_to(1_000_000)
    for Accident { gag, bolted, .. } in ahead.accidents {
      latest = (bolted else panic("it has bolted")) + 1400 - 3800
      if latest < (hurried.get(gag.number) else (gag.ordered + 1200)) {
        hurried[gag.number] = latest
      }
    }
  }

  model.run_to(1_000_000)
  expect reel.gags.map(gag => (some(gag.thrown()), gag.cause, gag.rig, gag.strolled))
    == model.accidents.map(one => (one.thrown, one.gag.cause, one.gag.rig, one.gag.strolled))

  // A prop turns up as soon as its rig has been put right. It's early only if a precaution was
  // called off, and debris would then have beaten it to the rig.
  for i, gag in reel.gags {
    usual = max(gag.ordered + 1200, reel.gags.get(i - 4)?.cleared() else 0)
    expect gag.found == (hurried.get(gag.number) else usual)
  }
}
