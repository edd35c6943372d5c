// Several fingers on the crank.
import random
import test_tabs { BrowserTab, wait }
import ./theater { crank, film_time, open_theater, stop_at, tenths }

with test_tabs

// The quarters of the rim, clockwise from its top.
const stops = [(0.0, -40.0), (40.0, 0.0), (0.0, 40.0), (-40.0, 0.0)]

fn slide(tab: BrowserTab, finger: Int, quarter: Int) {
  (x, y) = stops[quarter.floor_mod(4)]
  tab.finger_move(crank, x, y, finger: finger)
}

fn turn_back(tab: BrowserTab, finger: Int) {
  for quarter in 1..=4 {
    slide(tab, finger, -quarter)
    wait(250ms)
  }
}

test "a second finger that brushes the crank leaves it with the first" {
  set_time_limit(120s)
  tab = open_theater()
  tab.resize(390, 800)
  stop_at(tab, 90)
  tab.press("p")
  tab.finger_down(crank, 0, -40)
  turn_back(tab, 1)
  expect tenths(tab) == 60

  tab.finger_down(crank, 0, 40, finger: 2)
  tab.finger_up(finger: 2)
  turn_back(tab, 1)
  expect tenths(tab) == 30
  wait(1s)
  expect tenths(tab) == 30

  tab.finger_up()
  wait(1s)
  expect tenths(tab) == 40
  tab.finger_down(crank, 0, -40, finger: 2)
  turn_back(tab, 2)
  expect tenths(tab) == 10
}

test "whatever three fingers do, only the one that took the crank moves or frees the film" {
  set_time_limit(300s)
  var rng = random.new(each(1, 2, 3))
  tab = open_theater()
  tab.resize(390, 800)
  stop_at(tab, 200)
  tab.press("p")

  // The quarter that each finger is on, if it's down.
  var down = Map<Int, Int>(), holder: Int? = none
  for step in 0..40 {
    (finger, start) = (1 + rng.below(3), film_time(tab))
    var wound = 0
    if down.get(finger) is none {
      quarter = rng.below(4)
      tab.finger_down(crank, stops[quarter].0, stops[quarter].1, finger: finger)
      down[finger] = quarter
      if holder is none { holder = finger }
    } else if rng.below(2) == 0 {
      tab.finger_up(finger: finger)
      _ = down.swap_remove(finger)
      if holder == finger { holder = none }
    } else {
      way = [-1, 1][rng.below(2)]
      down.get_or_insert(finger, 0) += way
      slide(tab, finger, down.get_or_insert(finger, 0))
      if holder == finger { wound = 750 * way }
    }

    wait(100ms)
    expect (step, film_time(tab) - start) == (step, if holder is none { 100 } else { wound })
  }
}
