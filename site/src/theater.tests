// Helpers for the tests that open the page. Times are in milliseconds of film, as on the reel.
// Those tests paint in Chromium with no GPU, several at once, so each is given plenty of time.
import test_tabs { BrowserTab, css, open_tab, wait }
import ./solid/camera { Camera, Pixel }
import ./solid/geometry { Point, point }
import ./viewpoint { Viewpoint }

pub const canvas = css("canvas")
pub const crank = css(".crank")
pub const invitation = css(".invitation p")

pub fn open_theater() -> BrowserTab {
  tab = open_tab("/")
  tab.resize(1280, 800)
  tab.set_frame_rate(10)
  tab.set_reduced_motion(true)
  wait(200ms)
  tab
}

// The debt, and any seconds that have been bought.
pub fn account(tab: BrowserTab) -> Text { tab.texts(css(".account p")).join(" ").trim() }

// The landing, the complaint and the culprits.
pub fn ticket(tab: BrowserTab, number: Int) -> List<Text> { tab.texts(css("#ticket-{number} > *")) }

pub fn culprits(tab: BrowserTab, number: Int) -> Text { ticket(tab, number)[2] }

// The words, and then who says them.
pub fn title_card(tab: BrowserTab) -> List<Text> { tab.texts(css(".title-card > *")) }

pub fn counter(tab: BrowserTab) -> Text { tab.texts(css(".counter")).join("") }

// The tenths of a second on the counter, in the film's first minute.
pub fn tenths(tab: BrowserTab) -> Int {
  counter(tab).first_bytes(6).replace(":", "").replace(".", "").to_int() else panic("no time")
}

// The crank goes round once in three seconds.
pub fn film_time(tab: BrowserTab) -> Int {
  turned = tab.attribute(css(".crank g"), "transform") else panic("the crank doesn't turn")
  degrees = turned.replace("rotate(", "").replace(")", "").to_float() else panic("no angle")
  (degrees / 360 * 3000).round().to_int_clamped()
}

// Lets the film run to a time.
pub fn play_to(tab: BrowserTab, time: Int) {
  while film_time(tab) < time { wait(1ms * (time - film_time(tab))) }
}

// Pauses the film, and winds it to a time by the mouse's wheel, which is the quickest way there.
pub fn stop_at(tab: BrowserTab, time: Int) {
  if tab.is_visible("Pause") { tab.press("p") }
  while film_time(tab) != time {
    // A pixel winds three milliseconds, and the page drops any part of one.
    way = F64(time - film_time(tab))
    tab.scroll_by(crank, 0, (way + way.sign() / 2) / 3)
  }

  wait(200ms)
}

// The quarters of the crank's rim, clockwise from its top.
const rim = [(0.0, -40.0), (40.0, 0.0), (0.0, 40.0), (-40.0, 0.0)]

// Takes hold of the crank with a finger, or else with the mouse.
pub fn take_crank(tab: BrowserTab, finger: Int? = none, quarter: Int = 0) {
  (x, y) = rim[quarter]
  if finger is some(which) {
    tab.finger_down(crank, x, y, finger: which)
  } else {
    tab.point_at(crank, x, y)
    tab.pointer_down()
  }
}

// Turns it by some quarters, clockwise if that's positive, and waits for `gap` after each.
pub fn turn_crank(
  tab: BrowserTab,
  quarters: Int,
  finger: Int? = none,
  from: Int = 0,
  gap: Duration = 250ms,
) {
  for step in 1..=quarters.abs() {
    (x, y) = rim[(if quarters > 0 { from + step } else { from - step }).floor_mod(4)]
    if finger is some(which) {
      tab.finger_move(crank, x, y, finger: which)
    } else {
      tab.point_at(crank, x, y)
    }

    wait(gap)
  }
}

// Presses keys 0.6 seconds apart, and the first at 0:00.6.
pub fn press_all(tab: BrowserTab, keys: Str) {
  for i, key in keys.bytes {
    play_to(tab, 600 * (i + 1))
    tab.press("{Char(key)}")
  }
}

pub fn press_times(tab: BrowserTab, key: Str, times: Int) {
  for _ in 0..times { tab.press(key) }
}

pub fn camera_of(tab: BrowserTab, from: Viewpoint = Viewpoint {}) -> Camera {
  box = tab.bounding_box(canvas)
  from.camera(box.width, box.height)
}

// Where a spot on the stage is in the opening view.
pub fn pixel_of(tab: BrowserTab, spot: Point) -> Pixel { camera_of(tab).project(spot) }

pub fn point_at(tab: BrowserTab, spot: Point) {
  pixel = pixel_of(tab, spot)
  tab.point_at(canvas, pixel.x, pixel.y)
}

pub fn click_at(tab: BrowserTab, spot: Point) {
  point_at(tab, spot)
  tab.pointer_down()
  tab.pointer_up()
}

pub fn tap_at(tab: BrowserTab, spot: Point, finger: Int = 1) {
  pixel = pixel_of(tab, spot)
  tab.finger_down(canvas, pixel.x, pixel.y, finger: finger)
  tab.finger_up(finger: finger)
}

// The red of the picture at a spot, which is as good as its gray.
pub fn gray_at(tab: BrowserTab, spot: Point) -> Int {
  pixel = pixel_of(tab, spot)
  tab.color_at(canvas, pixel.x, pixel.y).r
}

// Wherever he has strolled to in the first second or so, the Mayor's chest is about here.
pub const mayor_chest = point(-2.9, 1.2, 1.6)

// The grays along a line across the middle of the picture.
pub fn grays(tab: BrowserTab) -> List<Int> {
  box = tab.bounding_box(canvas)
  List.filled_by(40, i => tab.color_at(canvas, box.width * F64(i) / 40, box.height * 0.55).r)
}

// If the browser's menu opens during a press, this is all that the page hears of its end.
pub fn lose_pointer(tab: BrowserTab, target: Str) { tab.fire_event(target, "lostpointercapture") }

// Checks that the last throw that's owed is made at just this time, and returns the account then.
pub fn account_at_throw(tab: BrowserTab, time: Int) -> Text {
  stop_at(tab, time - 100)
  expect account(tab).starts_with("Tuesday owes 1 throw.")
  stop_at(tab, time)
  account(tab)
}
