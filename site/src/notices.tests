// A notice tells truly what came of the last ask that counted.
import random
import test_tabs { css, wait }
import ./story/takes { precaution_for, shoot_presses }
import ./theater { film_time, open_theater, press_all, stop_at }

with test_tabs

test "whatever is asked and when, the notice is of the last ask that counted, for two seconds" {
  set_time_limit(300s)
  var rng = random.new(each(1, 2)), reel = shoot_presses("123")
  tab = open_theater()
  tab.resize(568, 300)
  press_all(tab, "123")
  stop_at(tab, 6000)
  tab.press("p")

  var notice = "", age = 0, seen = Set<Text>()
  for _ in 0..50 {
    // The goat and the bench come up most, so that some asks are too soon.
    key = "7777bbb89htn"[rng.below(12)]
    precaution = precaution_for(key) else panic("that key flattens someone")
    reel.extend_to(film_time(tab))
    was = reel.frame(reel.length + 1).taken
    outcome = reel.ask_for(precaution)
    tab.press("{Char(key)}")
    if outcome != :too_soon {
      notice = if reel.taken.size > was.size {
        if precaution is :stake(_) { "Tied!" } else { "On guard!" }
      } else {
        if reel.taken != was { "Called off!" } else { "Too late!" }
      }

      age = 0
    }

    seen.add(if outcome == :too_soon { "nothing" } else { notice })
    for _ in 0..[1, 1, 1, 2, 2, 8][rng.below(6)] {
      expect tab.texts(css("[aria-live] .toast")) == if age < 2000 { [notice] } else { [] }
      wait(300ms)
      age += 300
    }
  }

  expect seen.size == 5
}
