// Clicks, taps and drags on the picture, and the pace of its frames.
import test_tabs { BrowserTab, css, wait }
import ./solid/geometry { Point, point, up }
import ./stage/monday
import ./stage/runners
import ./story/cast { Citizen }
import ./story/frame { Frame }
import ./story/takes { shoot_presses }
import ./theater {
  account, camera_of, canvas, click_at, film_time, gray_at, mayor_chest, open_theater, point_at,
  press_all, press_times, stop_at, take_crank, tap_at, tenths, turn_crank,
}

with test_tabs

test "a click on someone on Monday puts Tuesday in debt, and a click elsewhere doesn't" {
  set_time_limit(120s)
  tab = open_theater()
  click_at(tab, point(2, 0, 9))
  wait(200ms)
  expect account(tab) == "Tuesday owes nothing." and tab.count(css(".aiming")) == 0

  click_at(tab, mayor_chest)
  wait(200ms)
  expect account(tab) == "Tuesday owes 1 throw." and tab.count(css(".aiming")) == 1
}

// How many points round the Mayor's feet are as white as cream.
fn cream(tab: BrowserTab) -> Int {
  List
    .filled_by(9, i => point(-2.95 + 0.06 * F64(i), 0.45, 1.9))
    .count(spot => gray_at(tab, spot) > 225)
}

test "on a phone, everything fits, and a tap puts a pie where the Mayor was" {
  set_time_limit(120s)
  tab = open_theater()
  tab.resize(390, 800)
  wait(100ms)
  expect not tab.overflows_horizontally(css("html")) and cream(tab) == 0

  tap_at(tab, mayor_chest)
  wait(1200ms)
  expect cream(tab) > 5
}

test "a right click is for the browser's menu, and flattens nobody" {
  set_time_limit(120s)
  tab = open_theater()

  // On a phone that's circled round a little, the Mayor is in the middle of the picture.
  tab.resize(390, 800)
  press_times(tab, "a", 2)
  tab.right_click(canvas)
  expect tab.count(css(".landing")) == 0
  tab.click(canvas)
  expect tab.count(css(".landing")) == 1
}

test "a click on a paused replay cuts to the end of the film, and leaves the past alone" {
  set_time_limit(120s)
  tab = open_theater()
  tab.click("Pause")
  start = tenths(tab)
  take_crank(tab)
  turn_crank(tab, 4)
  turn_crank(tab, -4)
  tab.pointer_up()

  click_at(tab, mayor_chest)
  wait(500ms)
  expect tenths(tab) == start + 35 and account(tab) == "Tuesday owes 1 throw."
  take_crank(tab)
  turn_crank(tab, -1)
  expect account(tab) == "Tuesday owes nothing."
}

fn shins_of(citizen: Citizen, time: Int) -> Point {
  monday.position_of(Frame { time, gags: [] }, citizen) + up(0.3)
}

// At 0:12.0 the Sailor is in front of where the Baker's shins were at 0:00.4.
test "a double click during a replay drops both props on the one who was clicked" {
  set_time_limit(120s)
  tab = open_theater()
  for time in [12_000, 400] { stop_at(tab, time) }
  click_at(tab, shins_of(:baker, 400))
  wait(150ms)
  click_at(tab, shins_of(:baker, 400))
  expect tab.texts(css(".landing")) == ["2. A piano on the Baker", "1. A pie on the Baker"]
}

test "a click on one person just after a click on another hits the second" {
  set_time_limit(120s)
  tab = open_theater()
  click_at(tab, shins_of(:baker, 200))
  wait(150ms)
  click_at(tab, shins_of(:duchess, 350))
  expect tab.texts(css(".landing")) == ["2. A piano on the Duchess", "1. A pie on the Baker"]
}

test "a click over half a second after another hits whoever is there, even in a pause" {
  set_time_limit(120s)
  tab = open_theater()
  for time in [12_000, 400] { stop_at(tab, time) }
  click_at(tab, shins_of(:baker, 400))
  tab.press("p")
  wait(600ms)
  click_at(tab, shins_of(:baker, 400))
  expect tab.texts(css(".landing")) == ["2. A piano on the Sailor", "1. A pie on the Baker"]
}

test "a double tap counts once, though the first has cut the film and something else is there now" {
  set_time_limit(120s)
  tab = open_theater()
  tab.resize(390, 800)
  reel = shoot_presses("1")
  running = runners.position_of(reel.frame(8800), :goat) + up(0.8)
  camera = camera_of(tab)
  expect [8800, 14_200].map(
    time => aim.target_at(reel.frame(time), camera, camera.project(running))
  ) == [some(:precaution(:stake(:goat))), some(:precaution(:sentry(:bench)))]

  press_all(tab, "1")
  for time in [14_000, 8800] { stop_at(tab, time) }
  tap_at(tab, running)
  wait(200ms)
  tap_at(tab, running)

  // Only the one that's in place is called off by its key.
  wait(600ms)
  tab.press("b")
  expect not tab.is_visible("Called off!")
  tab.press("7")
  expect tab.is_visible("Called off!")
}

test "a drag that starts on someone doesn't flatten them, even if it ends there too" {
  set_time_limit(120s)
  tab = open_theater()
  point_at(tab, mayor_chest)
  tab.pointer_down()
  point_at(tab, point(5, 1, 0))
  point_at(tab, mayor_chest)
  tab.pointer_up()
  wait(200ms)
  expect account(tab) == "Tuesday owes nothing."
}

test "dragging circles the stage" {
  set_time_limit(120s)
  tab = open_theater()
  lawn = point(12, 0, 6.8)
  expect gray_at(tab, lawn) > 160
  tab.point_at(canvas, 300, 100)
  tab.pointer_down()
  tab.point_at(canvas, 560, 100)
  tab.pointer_up()
  wait(200ms)

  // Tuesday's bright lawn has swung away from the right of the picture.
  expect gray_at(tab, lawn) < 130
}

test "the close-up goes in, two quick presses leave it there, and the wheel backs out" {
  set_time_limit(120s)
  tab = open_theater()
  tab.click("Close-up")
  wait(700ms)
  expect tab.attribute("Close-up", "aria-pressed") == "true"
  tab.double_click("Close-up")
  wait(1400ms)
  expect tab.attribute("Close-up", "aria-pressed") == "true"

  for _ in 0..8 { tab.scroll_by(canvas, 0, 120) }
  expect tab.attribute("Close-up", "aria-pressed") == "false"
}

test "two fingers spread into the close-up and pinch out of it, and flatten nobody" {
  set_time_limit(120s)
  tab = open_theater()
  tab.resize(390, 800)
  for (from, to, is_close) in [(30.0, 60.0, true), (60.0, 30.0, false)] {
    tab.finger_down(canvas, 180 - from, 330, finger: 1)
    tab.finger_down(canvas, 180 + from, 330, finger: 2)
    tab.finger_move(canvas, 180 - to, 330, finger: 1)
    tab.finger_move(canvas, 180 + to, 330, finger: 2)
    for finger in [1, 2] { tab.finger_up(finger: finger) }
    wait(200ms)
    expect tab.attribute("Close-up", "aria-pressed") == "{is_close}"
    expect account(tab) == "Tuesday owes nothing."
  }
}

test "the film never skips more than a quarter of a second between frames" {
  set_time_limit(120s)
  tab = open_theater()
  tab.set_frame_rate(1)

  // A wait that ends between two frames gets an extra one, so this begins on a whole second.
  wait(800ms)
  start = film_time(tab)
  wait(8s)
  expect film_time(tab) == start + 2000
}
