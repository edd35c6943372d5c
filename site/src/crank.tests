import random
import test_tabs { wait }
import ./theater {
  account, click_at, counter, crank, film_time, grays, lose_pointer, mayor_chest, open_theater,
  stop_at, take_crank, tap_at, tenths, title_card, turn_crank,
}

with test_tabs

test "the film waits for a hand on the crank, goes back with it, and runs on when it's let go" {
  set_time_limit(120s)
  tab = open_theater()
  wait(2s)
  start = tenths(tab)
  take_crank(tab)
  turn_crank(tab, -2)
  wait(1s)
  expect tenths(tab) == start - 15 and counter(tab).contains(" of 0:02.")
  tab.pointer_up()
  wait(1s)
  expect tenths(tab) == start - 5

  take_crank(tab)
  turn_crank(tab, -8)
  expect tenths(tab) == 0
}

test "cranking back and forward shows the same picture, card and debt, flicker and all" {
  set_time_limit(120s)
  tab = open_theater()
  tab.set_reduced_motion(false)
  click_at(tab, mayor_chest)
  wait(1s)
  tab.click("Pause")
  wait(200ms)
  first = (grays(tab), title_card(tab), account(tab))

  take_crank(tab)
  turn_crank(tab, 16)
  tab.pointer_up()
  expect grays(tab) != first.0 and account(tab) == "Tuesday owes nothing."

  take_crank(tab)
  turn_crank(tab, -16)
  tab.pointer_up()
  expect (grays(tab), title_card(tab), account(tab)) == first
}

test "the film runs on if a finger on the crank is interrupted" {
  set_time_limit(120s)
  tab = open_theater()
  take_crank(tab, finger: 1)
  start = tenths(tab)
  wait(500ms)
  tab.cancel_touch()
  wait(500ms)
  expect tenths(tab) == start + 5
}

test "the film runs on if the mouse lets go of the crank behind a menu" {
  set_time_limit(120s)
  tab = open_theater()
  take_crank(tab)
  start = tenths(tab)
  lose_pointer(tab, crank)
  wait(500ms)
  expect tenths(tab) == start + 5
}

test "a tap flattens someone at once, even with another finger on the crank" {
  set_time_limit(120s)
  tab = open_theater()
  take_crank(tab, finger: 1)
  start = tenths(tab)
  tap_at(tab, mayor_chest, finger: 2)
  wait(500ms)
  expect tenths(tab) == start + 5 and account(tab) == "Tuesday owes 1 throw."
}

test "a second finger that brushes the crank leaves it with the first" {
  set_time_limit(120s)
  tab = open_theater()
  tab.resize(390, 800)
  stop_at(tab, 9000)
  tab.press("p")
  take_crank(tab, finger: 1)
  turn_crank(tab, -4, finger: 1)
  expect tenths(tab) == 60

  take_crank(tab, finger: 2, quarter: 2)
  tab.finger_up(finger: 2)
  turn_crank(tab, -4, finger: 1)
  expect tenths(tab) == 30
  wait(1s)
  expect tenths(tab) == 30

  tab.finger_up()
  wait(1s)
  expect tenths(tab) == 40
  take_crank(tab, finger: 2)
  turn_crank(tab, -4, finger: 2)
  expect tenths(tab) == 10
}

test "whatever three fingers do, only the one that took the crank moves or frees the film" {
  set_time_limit(300s)
  var rng = random.new(each(1, 2, 3))
  tab = open_theater()
  tab.resize(390, 800)
  stop_at(tab, 20_000)
  tab.press("p")

  // The quarter that each finger is on, if it's down.
  var down = Map<Int, Int>(), holder: Int? = none
  for step in 0..40 {
    (finger, start) = (1 + rng.below(3), film_time(tab))
    var wound = 0
    if down.get(finger) is none {
      quarter = rng.below(4)
      take_crank(tab, finger: finger, quarter: quarter)
      down[finger] = quarter
      if holder is none { holder = finger }
    } else if rng.below(2) == 0 {
      tab.finger_up(finger: finger)
      _ = down.swap_remove(finger)
      if holder == finger { holder = none }
    } else {
      way = [-1, 1][rng.below(2)]
      turn_crank(tab, way, finger: finger, from: down.get_or_insert(finger, 0), gap: 0ms)
      down.get_or_insert(finger, 0) += way
      if holder == finger { wound = 750 * way }
    }

    wait(100ms)
    expect (step, film_time(tab) - start) == (step, if holder is none { 100 } else { wound })
  }
}
