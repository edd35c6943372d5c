// Several fingers on the crank.
import random
import test_tabs { wait }
import ./theater { film_time, open_theater, stop_at, take_crank, tenths, turn_crank }

with test_tabs

test "a second finger that brushes the crank leaves it with the first" {
  set_time_limit(120s)
  tab = open_theater()
  tab.resize(390, 800)
  stop_at(tab, 9000)
  tab.press("p")
  take_crank(tab, finger: 1)
  turn_crank(tab, -4, finger: 1)
  expect tenths(tab) == 60

  take_crank(tab, finger: 2, quarter: 2)
  tab.finger_up(finger: 2)
  turn_crank(tab, -4, finger: 1)
  expect tenths(tab) == 30
  wait(1s)
  expect tenths(tab) == 30

  tab.finger_up()
  wait(1s)
  expect tenths(tab) == 40
  take_crank(tab, finger: 2)
  turn_crank(tab, -4, finger: 2)
  expect tenths(tab) == 10
}

test "whatever three fingers do, only the one that took the crank moves or frees the film" {
  set_time_limit(300s)
  var rng = random.new(each(1, 2, 3))
  tab = open_theater()
  tab.resize(390, 800)
  stop_at(tab, 20_000)
  tab.press("p")

  // The quarter that each finger is on, if it's down.
  var down = Map<Int, Int>(), holder: Int? = none
  for step in 0..40 {
    (finger, start) = (1 + rng.below(3), film_time(tab))
    var wound = 0
    if down.get(finger) is none {
      quarter = rng.below(4)
      take_crank(tab, finger: finger, quarter: quarter)
      down[finger] = quarter
      if holder is none { holder = finger }
    } else if rng.below(2) == 0 {
      tab.finger_up(finger: finger)
      _ = down.swap_remove(finger)
      if holder == finger { holder = none }
    } else {
      way = [-1, 1][rng.below(2)]
      turn_crank(tab, way, finger: finger, from: down.get_or_insert(finger, 0), gap: 0ms)
      down.get_or_insert(finger, 0) += way
      if holder == finger { wound = 750 * way }
    }

    wait(100ms)
    expect (step, film_time(tab) - start) == (step, if holder is none { 100 } else { wound })
  }
}
