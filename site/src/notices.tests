// A notice tells truly what came of the last ask that counted.
import random
import test_tabs { css, wait }
import ./story/takes { precaution_for, shoot_presses }
import ./theater {
  account, account_at_throw, culprits, film_time, open_theater, play_to, press_all, stop_at,
}

with test_tabs

test "each ask's notice replaces the last, goes after two seconds, and is no part of the film" {
  set_time_limit(120s)
  tab = open_theater()
  press_all(tab, "1")
  asks = [("7", "Tied!"), ("7", "Called off!"), ("7", "Tied!"), ("b", "On guard!")]
  for i, (key, notice) in asks {
    play_to(tab, 1200 + 600 * i)
    tab.press(key)
    play_to(tab, 1400 + 600 * i)
    expect tab.texts(css(".toast")) == [notice] and tab.texts(css("[aria-live] .toast")) == [notice]
  }

  play_to(tab, 5600)
  expect tab.count(css(".toast")) == 0
  stop_at(tab, 2600)
  expect tab.count(css(".toast")) == 0
}

test "once the goat has bolted, the page says that it's too late, and the throw is as it was" {
  set_time_limit(120s)
  tab = open_theater()
  press_all(tab, "1")
  for key in ["7", "b"] {
    stop_at(tab, 8000)
    expect not tab.is_visible("Too late!")
    tab.press(key)
    expect tab.is_visible("Too late!") and tab.has_text(css("[aria-live]:has(.toast)"), "Too late!")
    expect tab.is_visible("Pause")
    tab.press("p")
    wait(3s)
  }

  stop_at(tab, 10_600)
  expect account(tab) == "Tuesday owes nothing."
  expect culprits(tab, 1) == "Thrown by a sneeze, a goat, a bench and two aldermen"
  stop_at(tab, 11_400)
  expect tab.is_visible("“That goat does not speak for the government!”")
}

test "a second ask that's too late replaces the notice of the first" {
  set_time_limit(120s)
  tab = open_theater()
  press_all(tab, "1")
  stop_at(tab, 8000)
  for key in ["7", "b"] { tab.press(key) }
  expect tab.is_visible(css(".toast:first-child")) and not tab.is_visible(css(".toast + .toast"))
}

test "a second 7 within half a second does nothing, and gets no notice" {
  set_time_limit(120s)
  tab = open_theater()
  press_all(tab, "1")
  for time in [3000, 3200] {
    play_to(tab, time)
    tab.press("7")
  }

  expect tab.count(css(".toast")) == 1 and tab.is_visible("Tied!")
  expect account_at_throw(tab, 11_600) == "Tuesday owes nothing. You’ve bought 1 second."
}

test "an ask that does nothing doesn't make the half second after a late one any longer" {
  set_time_limit(120s)
  tab = open_theater()
  press_all(tab, "1")
  stop_at(tab, 11_000)
  for time in [11_000, 11_300, 11_600] {
    play_to(tab, time)
    tab.press("7")
  }

  play_to(tab, 11_800)
  expect tab.texts(css(".toast")) == ["Tied!"]
  play_to(tab, 12_000)
  tab.press("1")
  stop_at(tab, 24_000)
  expect culprits(tab, 2) == "Thrown by a bee, a goat, your stake, a ladder and a loose plank"
  expect account(tab) == "Tuesday owes nothing. You’ve bought 1 second."
}

test "whatever is asked and when, the notice is of the last ask that counted, for two seconds" {
  set_time_limit(300s)
  var rng = random.new(each(1, 2)), reel = shoot_presses("123")
  tab = open_theater()
  tab.resize(568, 300)
  press_all(tab, "123")
  stop_at(tab, 6000)
  tab.press("p")

  var notice = "", age = 0, seen = Set<Text>()
  for _ in 0..50 {
    // The goat and the bench come up most, so that some asks are too soon.
    key = "7777bbb89htn"[rng.below(12)]
    precaution = precaution_for(key) else panic("that key flattens someone")
    reel.extend_to(film_time(tab))
    was = reel.frame(reel.length + 1).taken
    outcome = reel.ask_for(precaution)
    tab.press("{Char(key)}")
    if outcome != :too_soon {
      notice = if reel.taken.size > was.size {
        if precaution is :stake(_) { "Tied!" } else { "On guard!" }
      } else {
        if reel.taken != was { "Called off!" } else { "Too late!" }
      }

      age = 0
    }

    seen.add(if outcome == :too_soon { "nothing" } else { notice })
    for _ in 0..[1, 1, 1, 2, 2, 8][rng.below(6)] {
      expect tab.texts(css("[aria-live] .toast")) == if age < 2000 { [notice] } else { [] }
      wait(300ms)
      age += 300
    }
  }

  expect seen.size == 5
}
