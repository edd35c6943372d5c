import test_tabs { BrowserTab, css, wait }
import ./solid/geometry { Point, point, up }
import ./stage/monday
import ./stage/rigs/rigs
import ./story/cast { Citizen, Rig }
import ./story/frame { Frame }
import ./theater {
  account, canvas, click_at, counter, crank, gray_at, open_theater, pixel_of, point_at, press_times,
  stop_at, take_crank, tap_at, tenths, turn_crank,
}

// These all paint in Chromium with no GPU, several at once, so each is given plenty of time.
with test_tabs

// The grays along a line across the middle of the picture.
fn picture(tab: BrowserTab) -> List<Int> {
  box = tab.bounding_box(canvas)
  List.filled_by(40, i => tab.color_at(canvas, box.width * F64(i) / 40, box.height * 0.55).r)
}

// Wherever he has strolled to in the first second or so, the Mayor's chest is about here.
const mayor = point(-2.9, 1.2, 1.6)

test "a click on someone on Monday puts Tuesday in debt, and a click elsewhere doesn't" {
  set_time_limit(120s)
  tab = open_theater()
  click_at(tab, point(2, 0, 9))
  wait(200ms)
  expect account(tab) == "Tuesday owes nothing." and tab.count(css(".aiming")) == 0

  click_at(tab, mayor)
  wait(200ms)
  expect account(tab) == "Tuesday owes 1 throw." and tab.count(css(".aiming")) == 1
}

test "a right click is for the browser's menu, and flattens nobody" {
  set_time_limit(120s)
  tab = open_theater()

  // On a phone that's circled round a little, the Mayor is in the middle of the picture.
  tab.resize(390, 800)
  press_times(tab, "a", 2)
  tab.right_click(canvas)
  expect tab.count(css(".landing")) == 0
  tab.click(canvas)
  expect tab.count(css(".landing")) == 1
}

test "a drag that starts on someone doesn't flatten them, even if it ends there too" {
  set_time_limit(120s)
  tab = open_theater()
  point_at(tab, mayor)
  tab.pointer_down()
  point_at(tab, point(5, 1, 0))
  point_at(tab, mayor)
  tab.pointer_up()
  wait(200ms)
  expect account(tab) == "Tuesday owes nothing."
}

test "dragging circles the stage" {
  set_time_limit(120s)
  tab = open_theater()
  lawn = point(12, 0, 6.8)
  expect gray_at(tab, lawn) > 160
  tab.point_at(canvas, 300, 100)
  tab.pointer_down()
  tab.point_at(canvas, 560, 100)
  tab.pointer_up()
  wait(200ms)

  // Tuesday's bright lawn has swung away from the right of the picture.
  expect gray_at(tab, lawn) < 130
}

fn card(tab: BrowserTab) -> List<Text> { tab.texts(css(".title-card > *")) }

test "the first card says what to do, and the next is the victim's" {
  set_time_limit(120s)
  tab = open_theater()
  expect card(tab)[0] == "Click anyone on Monday."
  click_at(tab, mayor)
  wait(1s)
  expect card(tab)[0] == "“This pie has not even been BAKED yet!”"
  expect card(tab)[1].lower_ascii() == "the mayor of monday"
}

test "a title card keeps below every trigger, on a laptop and on a phone either way up" {
  set_time_limit(120s)
  tab = open_theater()
  tab.press("2")
  wait(1s)
  expect card(tab)[0] == "“Forgive them, for they know not what they will do.”"
  for (width, height) in [(1280, 800), (390, 800), (844, 390)] {
    tab.resize(width, height)
    top = tab.bounding_box(css(".title-card")).y - tab.bounding_box(canvas).y
    for rig in Rig.all { expect pixel_of(tab, rigs.site_of(rig).trigger).y < top }
  }
}

test "the film waits for a hand on the crank, goes back with it, and runs on when it's let go" {
  set_time_limit(120s)
  tab = open_theater()
  wait(2s)
  start = tenths(tab)
  take_crank(tab)
  turn_crank(tab, -2)
  wait(1s)
  expect tenths(tab) == start - 15 and counter(tab).contains(" of 0:02.")
  tab.pointer_up()
  wait(1s)
  expect tenths(tab) == start - 5

  take_crank(tab)
  turn_crank(tab, -8)
  expect tenths(tab) == 0
}

test "cranking back and forward shows the same picture, card and debt, flicker and all" {
  set_time_limit(120s)
  tab = open_theater()
  tab.set_reduced_motion(false)
  click_at(tab, mayor)
  wait(1s)
  tab.click("Pause")
  wait(200ms)
  first = (picture(tab), card(tab), account(tab))

  take_crank(tab)
  turn_crank(tab, 16)
  tab.pointer_up()
  expect picture(tab) != first.0 and account(tab) == "Tuesday owes nothing."

  take_crank(tab)
  turn_crank(tab, -16)
  tab.pointer_up()
  expect (picture(tab), card(tab), account(tab)) == first
}

test "a click on a paused replay cuts to the end of the film, and leaves the past alone" {
  set_time_limit(120s)
  tab = open_theater()
  tab.click("Pause")
  start = tenths(tab)
  take_crank(tab)
  turn_crank(tab, 4)
  turn_crank(tab, -4)
  tab.pointer_up()

  click_at(tab, mayor)
  wait(500ms)
  expect tenths(tab) == start + 35 and account(tab) == "Tuesday owes 1 throw."
  take_crank(tab)
  turn_crank(tab, -1)
  expect account(tab) == "Tuesday owes nothing."
}

fn shins_of(citizen: Citizen, time: Int) -> Point {
  monday.position_of(Frame { time, gags: [] }, citizen) + up(0.3)
}

// At 0:12.0 the Sailor is in front of where the Baker's shins were at 0:00.4.
test "a double click during a replay drops both props on the one who was clicked" {
  set_time_limit(120s)
  tab = open_theater()
  for time in [12_000, 400] { stop_at(tab, time) }
  click_at(tab, shins_of(:baker, 400))
  wait(150ms)
  click_at(tab, shins_of(:baker, 400))
  expect tab.texts(css(".landing")) == ["2. A piano on the Baker", "1. A pie on the Baker"]
}

test "a quick click on someone else hits them" {
  set_time_limit(120s)
  tab = open_theater()
  click_at(tab, shins_of(:baker, 200))
  wait(150ms)
  click_at(tab, shins_of(:duchess, 350))
  expect tab.texts(css(".landing")) == ["2. A piano on the Duchess", "1. A pie on the Baker"]
}

test "a click that comes later hits whoever is there, even if the film has been paused since" {
  set_time_limit(120s)
  tab = open_theater()
  for time in [12_000, 400] { stop_at(tab, time) }
  click_at(tab, shins_of(:baker, 400))
  tab.press("p")
  wait(600ms)
  click_at(tab, shins_of(:baker, 400))
  expect tab.texts(css(".landing")) == ["2. A piano on the Sailor", "1. A pie on the Baker"]
}

test "the film runs on if a finger on the crank is interrupted" {
  set_time_limit(120s)
  tab = open_theater()
  take_crank(tab, finger: 1)
  start = tenths(tab)
  wait(500ms)
  tab.cancel_touch()
  wait(500ms)
  expect tenths(tab) == start + 5
}

// If the browser's menu opens during a press, this is all that the page hears of its end.
fn lose_pointer(tab: BrowserTab, target: Str) { tab.fire_event(target, "lostpointercapture") }

test "the film runs on if the mouse lets go of the crank behind a menu" {
  set_time_limit(120s)
  tab = open_theater()
  take_crank(tab)
  start = tenths(tab)
  lose_pointer(tab, crank)
  wait(500ms)
  expect tenths(tab) == start + 5
}

test "however a press ends, the pointer moves nothing after that, and the film runs on" {
  set_time_limit(120s)
  (control, x) = each((canvas, 300.0), (crank, -30.0))
  tab = open_theater()
  tab.press("p")
  match each("lifted", "lost", "interrupted") {
    "interrupted" => {
      tab.finger_down(control, 30, 10)
      tab.cancel_touch()
    }
    ending => {
      tab.point_at(control, 30, 10)
      tab.pointer_down()
      if ending == "lost" { lose_pointer(tab, control) } else { tab.pointer_up() }
    }
  }

  (start, before) = (tenths(tab), picture(tab))
  tab.point_at(control, x, 10)
  wait(200ms)
  expect (tenths(tab), picture(tab)) == (start, before)
  tab.press("p")
  wait(500ms)
  expect tenths(tab) == start + 5
}

test "a tap flattens someone at once, even with another finger on the crank" {
  set_time_limit(120s)
  tab = open_theater()
  take_crank(tab, finger: 1)
  start = tenths(tab)
  tap_at(tab, mayor, finger: 2)
  wait(500ms)
  expect tenths(tab) == start + 5 and account(tab) == "Tuesday owes 1 throw."
}

test "two clicks make two tickets, which name their causes once thrown, and replay them" {
  set_time_limit(120s)
  tab = open_theater()
  click_at(tab, mayor)
  click_at(tab, mayor)
  tickets = css("footer li > *")
  expect tab.texts(tickets) == [
    "2. A piano on the Mayor",
    "“I demand an apology! In advance!”",
    "Not thrown yet",
    "1. A pie on the Mayor",
    "“This pie has not even been BAKED yet!”",
    "Not thrown yet",
  ]

  start = tenths(tab)
  take_crank(tab)
  turn_crank(tab, 12)
  tab.pointer_up()
  expect tab.texts(tickets)[5] == "Not thrown yet"
  take_crank(tab)
  turn_crank(tab, 8)
  tab.pointer_up()
  first_cause = "Thrown by a sneeze, a goat, a bench and two aldermen"
  expect tab.texts(tickets)[5] == first_cause
  expect tab.texts(tickets)[2] == "Thrown by a flying hat, a goat, a ladder and a loose plank"

  // The feather starts down 4.2 seconds after the click.
  tab.click(first_cause)
  expect tenths(tab) == start + 35 and account(tab) == "Tuesday owes 2 throws."
  tab.click("1. A pie on the Mayor")
  expect tenths(tab) == 0
}

test "each number key has its own victim, and replaying a landing writes off no debt" {
  set_time_limit(120s)
  tab = open_theater()
  for key in ["1", "2", "3", "4", "5"] { tab.press(key) }
  wait(1s)
  clicked = tenths(tab)
  tab.press("6")
  wait(100ms)

  tab.click("6. A fish on the Sailor")
  expect tenths(tab) == clicked - 7 and account(tab) == "Tuesday owes 5 throws."
  tab.click("5. A piano on the Constable")
  expect tenths(tab) == 0 and account(tab) == "Tuesday owes nothing."

  take_crank(tab)
  turn_crank(tab, 3)
  expect account(tab) == "Tuesday owes 6 throws."
  expect tab.texts(css(".landing")) == [
    "6. A fish on the Sailor", "5. A piano on the Constable", "4. A pie on the Baker",
    "3. A fish on the Duchess", "2. A piano on the Vicar", "1. A pie on the Mayor",
  ]
}

test "the keys flatten, crank and pause, and a held key drops only one prop" {
  set_time_limit(120s)
  tab = open_theater()
  start = tenths(tab)
  tab.key_down("3")
  tab.key_repeat("3")
  tab.key_up("3")
  expect tab.texts(css(".landing")) == ["1. A pie on the Duchess"]

  tab.key_down("right")
  tab.key_repeat("right")
  tab.key_up("right")
  tab.press("left")
  wait(300ms)
  expect tenths(tab) == start + 2
  tab.press("p")
  wait(300ms)
  expect tenths(tab) == start + 5

  tab.click("Help")
  expect tab.is_visible("Flatten the Duchess")
  tab.press("escape")
  expect not tab.is_visible("Flatten the Duchess")
}

test "a key looks at the stage from higher up, as a drag does" {
  set_time_limit(120s)
  tab = open_theater()
  tab.press("p")
  before = picture(tab)
  tab.press("w")
  wait(200ms)
  expect picture(tab) != before
}

type Gesture = drag(x: F64, y: F64) | zoom(F64) | wind(F64)

test "whatever the pointer does to the view or the crank, a key can undo" {
  set_time_limit(300s)
  opposites: List<(Gesture, Text)> = [
    (:drag(50, 0), "d"), (:drag(-50, 0), "a"), (:drag(0, 30), "s"), (:drag(0, -30), "w"),
    (:zoom(-20), "o"), (:zoom(20), "i"), (:wind(30), "shift+left"), (:wind(-30), "shift+right"),
  ]

  // This starts clear of the limits, and with a flicker that tells one frame from the next.
  tab = open_theater()
  tab.set_reduced_motion(false)
  tab.press("p")
  tab.scroll_by(canvas, 0, -30)
  wait(200ms)
  before = picture(tab)
  for (gesture, key) in opposites {
    match gesture {
      :drag(x, y) => {
        tab.point_at(canvas, 300, 100)
        tab.pointer_down()
        tab.point_at(canvas, 300 + x, 100 + y)
        tab.pointer_up()
      }
      :zoom(amount) => tab.scroll_by(canvas, 0, amount)
      :wind(amount) => tab.scroll_by(crank, 0, amount)
    }

    wait(200ms)
    expect picture(tab) != before
    press_times(tab, key, 3)
    wait(200ms)
    expect (key, picture(tab)) == (key, before)
  }
}

test "the close-up goes in, two quick presses leave it there, and the wheel backs out" {
  set_time_limit(120s)
  tab = open_theater()
  tab.click("Close-up")
  wait(700ms)
  expect tab.attribute("Close-up", "aria-pressed") == "true"
  tab.double_click("Close-up")
  wait(1400ms)
  expect tab.attribute("Close-up", "aria-pressed") == "true"

  for _ in 0..8 { tab.scroll_by(canvas, 0, 120) }
  expect tab.attribute("Close-up", "aria-pressed") == "false"
}

// How many points round the Mayor's feet are as white as cream.
fn cream(tab: BrowserTab) -> Int {
  List
    .filled_by(9, i => point(-2.95 + 0.06 * F64(i), 0.45, 1.9))
    .count(spot => gray_at(tab, spot) > 225)
}

test "on a phone, everything fits, and a tap puts a pie where the Mayor was" {
  set_time_limit(120s)
  tab = open_theater()
  tab.resize(390, 800)
  wait(100ms)
  expect not tab.overflows_horizontally(css("html")) and cream(tab) == 0

  tap_at(tab, mayor)
  wait(1200ms)
  expect cream(tab) > 5
}

fn is_on_screen(tab: BrowserTab, target: Str, width: Int, height: Int) -> Bool {
  box = tab.bounding_box(target)
  0 <= box.x <= F64(width) - box.width and 0 <= box.y <= F64(height) - box.height
}

test "a small phone on its side shows the whole crank" {
  set_time_limit(120s)
  tab = open_theater()
  tab.resize(667, 300)
  expect is_on_screen(tab, crank, 667, 300)
}

test "the picture, the crank and its buttons are all in view on any phone, either way up" {
  set_time_limit(120s)
  tab = open_theater()
  for short in [280, 320, 375, 430, 481, 600] {
    for long in [568, 667, 740, 932] {
      for (width, height) in [(short, long), (long, short)] {
        tab.resize(width, height)
        outside = [canvas, crank, "Help"].filter(part => not is_on_screen(tab, part, width, height))
        expect outside.map(part => (width, height, part)) == []
      }
    }
  }
}

test "random use never breaks the page" {
  set_time_limit(120s)
  tab = open_theater()
  tab.set_frame_rate(2)
  for key in ["1", "2", "3"] { tab.press(key) }
  tab.run_random_steps(25)
  expect account(tab).starts_with("Tuesday owes")
}
