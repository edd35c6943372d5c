// Taking precautions and calling them off, on the page.
import test_tabs { css, wait }
import ./solid/geometry { up }
import ./stage/runners
import ./stage/scenery { on_tuesday }
import ./theater {
  account, account_at_throw, click_at, culprits, gray_at, open_theater, play_to, point_at,
  press_all, stop_at, tap_at, tenths,
}

with test_tabs

const goat = runners.home_of(:goat) + up(0.8)
const bench = on_tuesday(4, 1.1, 4.8)

test "a click or a tap on the goat at 0:03.0 buys a second, and starts a paused film" {
  set_time_limit(120s)
  tab = open_theater()
  width = each(1280, 390)
  tab.resize(width, 800)
  press_all(tab, "1")
  stop_at(tab, 3000)
  if width == 390 { tap_at(tab, goat) } else { click_at(tab, goat) }
  wait(300ms)
  expect tenths(tab) == 33
  stop_at(tab, 11_500)
  expect account(tab) == "Tuesday owes 1 throw."
  stop_at(tab, 11_600)
  expect account(tab) == "Tuesday owes nothing. You’ve bought 1 second."
  expect culprits(tab, 1) == "Thrown by a sneeze, a goat, your stake, a bench and two aldermen"
}

test "the pointer lights up the trigger that a click on a catapult then guards" {
  set_time_limit(120s)
  tab = open_theater()
  press_all(tab, "1")
  stop_at(tab, 1000)
  lawn = on_tuesday(0.8, 0, 5.6)
  before = gray_at(tab, lawn)
  point_at(tab, bench)
  wait(200ms)
  expect tab.count(css(".aiming")) == 1 and gray_at(tab, lawn) > before + 20
  click_at(tab, bench)
  stop_at(tab, 11_600)
  expect culprits(tab, 1) == "Thrown by a sneeze, a goat, your sentry, a bench and two aldermen"
}

test "a stake and a sentry buy two seconds" {
  set_time_limit(120s)
  tab = open_theater()
  press_all(tab, "17b")
  stop_at(tab, 12_500)
  expect account(tab) == "Tuesday owes 1 throw." and culprits(tab, 1) == "Not thrown yet"
  stop_at(tab, 12_600)
  expect account(tab) == "Tuesday owes nothing. You’ve bought 2 seconds."
  expect culprits(tab, 1)
    == "Thrown by a sneeze, a goat, your stake, your sentry, a bench and two aldermen"
  expect not tab.is_visible("Too late!")
}

test "the seconds that are bought and the mark are those of the frame on show" {
  set_time_limit(120s)
  tab = open_theater()
  press_all(tab, "12347t")
  stop_at(tab, 20_000)
  expect account(tab) == "Tuesday owes 1 throw. You’ve bought 2 seconds."
  expect culprits(tab, 3) == "Thrown by a flying paint pot, your sentry, a peg and a bent palm"
  stop_at(tab, 19_000)
  expect account(tab) == "Tuesday owes 2 throws. You’ve bought 1 second."
  expect tab.attribute(css("#ticket-3"), "aria-current") == "true"
}

test "8, 9, H and N each take their own precaution" {
  set_time_limit(120s)
  tab = open_theater()

  // In this tangle the goat runs first and second, and the barrel fourth.
  for key in ["1", "1", "1", "1", "8", "h", "n"] { tab.press(key) }
  stop_at(tab, 26_000)
  expect [1, 2, 3, 4].map(number => culprits(tab, number)) == [
    "Thrown by a sneeze, a goat, a bench and two aldermen",
    "Thrown by a flying hat, a goat, your sentry, a ladder and a loose plank",
    "Thrown by a flying paint pot, a peg and a bent palm",
    "Thrown by a flying coconut, a barrel, your stake, your sentry, a lantern and a cannon",
  ]

  for key in ["9", "1"] { tab.press(key) }
  stop_at(tab, 37_000)
  expect culprits(tab, 5) == "Thrown by a tantrum, a bucket, your stake, a bench and two aldermen"
}

test "a stake and a sentry can still be taken just before the goat bolts" {
  set_time_limit(120s)
  tab = open_theater()
  press_all(tab, "1")
  stop_at(tab, 7400)
  for key in ["7", "b"] { tab.press(key) }
  stop_at(tab, 12_500)
  expect account(tab) == "Tuesday owes 1 throw."
  stop_at(tab, 12_600)
  expect account(tab) == "Tuesday owes nothing. You’ve bought 2 seconds."
}

test "a second 7 or a second tap on the goat calls off its stake, which buys nothing" {
  set_time_limit(120s)
  tab = open_theater()
  width = each(1280, 390)
  tab.resize(width, 800)
  press_all(tab, "1")
  for time in [1200, 1800] {
    play_to(tab, time)
    expect not tab.is_visible("Called off!")
    if width == 390 { tap_at(tab, goat) } else { tab.press("7") }
  }

  expect tab.is_visible("Called off!")
  expect tab.has_text(css("[aria-live]:has(.toast)"), "Called off!")
  expect account_at_throw(tab, 10_600) == "Tuesday owes nothing."
  expect culprits(tab, 1) == "Thrown by a sneeze, a goat, a bench and two aldermen"
  stop_at(tab, 11_400)
  expect tab.is_visible("“That goat does not speak for the government!”")
}

test "when the stake is called off, only the sentry is blamed" {
  set_time_limit(120s)
  tab = open_theater()
  press_all(tab, "17b7")
  expect account_at_throw(tab, 11_600) == "Tuesday owes nothing. You’ve bought 1 second."
  expect culprits(tab, 1) == "Thrown by a sneeze, a goat, your sentry, a bench and two aldermen"
}

test "a double click or two 7s either side of the goat's getting home leave it loose" {
  set_time_limit(120s)
  tab = open_theater()
  is_clicked = each(true, false)
  press_all(tab, "1")
  stop_at(tab, 11_300)
  for time in [11_300, 11_500] {
    play_to(tab, time)
    if is_clicked { click_at(tab, goat) } else { tab.press("7") }
  }

  expect tab.texts(css(".toast")) == ["Too late!"]
  play_to(tab, 12_000)
  tab.press("1")
  stop_at(tab, 24_000)
  expect culprits(tab, 2) == "Thrown by a bee, a goat, a ladder and a loose plank"
  expect account(tab) == "Tuesday owes nothing."
}

test "a double click either side of the bench's being put right posts no sentry" {
  set_time_limit(120s)
  tab = open_theater()
  press_all(tab, "1")
  stop_at(tab, 13_700)
  for time in [13_700, 13_900] {
    play_to(tab, time)
    click_at(tab, bench)
  }

  expect tab.texts(css(".toast")) == ["Too late!"]

  // There's nobody for the key to call off.
  play_to(tab, 14_600)
  tab.press("b")
  expect tab.texts(css(".toast")) == ["On guard!"]
}

test "a stake and a sentry can be called off at 0:07.0, but at 0:08.0 it's too late" {
  set_time_limit(120s)
  tab = open_theater()
  (time, notice, thrown, bought) = each(
    (7000, "Called off!", 10_600, ""),
    (8000, "Too late!", 12_600, " You’ve bought 2 seconds."),
  )

  press_all(tab, "17b")
  stop_at(tab, time)
  wait(2s)
  for i, key in ["7", "b"] {
    tab.press(key)
    expect tab.is_visible(notice) and tab.count(css(".toast")) == i + 1 and tab.is_visible("Pause")
  }

  expect account_at_throw(tab, thrown) == "Tuesday owes nothing.{bought}"
}

test "in a tangle whose stake is called off, only the sentry's ticket blames the viewer" {
  set_time_limit(120s)
  tab = open_theater()
  press_all(tab, "12347t")
  stop_at(tab, 6000)
  tab.press("7")
  expect account_at_throw(tab, 23_000) == "Tuesday owes nothing. You’ve bought 1 second."
  expect [1, 2, 3, 4].filter(number => culprits(tab, number).contains("your")) == [3]
  expect culprits(tab, 3) == "Thrown by a flying paint pot, your sentry, a peg and a bent palm"
}
