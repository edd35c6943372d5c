// Several fingers on the crank.
import test_tabs { BrowserTab, css, wait }
import ./theater { open_theater, stop_at, tenths }

with test_tabs

const crank = css(".crank")

// The quarters of the rim, clockwise from its top.
const stops = [(0.0, -40.0), (40.0, 0.0), (0.0, 40.0), (-40.0, 0.0)]

fn slide(tab: BrowserTab, finger: Int, quarter: Int) {
  (x, y) = stops[quarter.floor_mod(4)]
  tab.finger_move(crank, x, y, finger: finger)
}

fn turn_back(tab: BrowserTab, finger: Int) {
  for quarter in 1..=4 {
    slide(tab, finger, -quarter)
    wait(250ms)
  }
}

test "a second finger that brushes the crank leaves it with the first" {
  set_time_limit(120s)
  tab = open_theater()
  tab.resize(390, 800)
  stop_at(tab, 90)
  tab.press("p")
  tab.finger_down(crank, 0, -40)
  turn_back(tab, 1)
  expect tenths(tab) == 60

  tab.finger_down(crank, 0, 40, finger: 2)
  tab.finger_up(finger: 2)
  turn_back(tab, 1)
  expect tenths(tab) == 30
  wait(1s)
  expect tenths(tab) == 30

  tab.finger_up()
  wait(1s)
  expect tenths(tab) == 40
  tab.finger_down(crank, 0, -40, finger: 2)
  turn_back(tab, 2)
  expect tenths(tab) == 10
}
