// Helpers for the tests that open the page.
import test_tabs { BrowserTab, css, open_tab, wait }
import ./solid/camera { Camera, Pixel }
import ./solid/geometry { Point }
import ./viewpoint { Viewpoint }

pub const canvas = css("canvas")
pub const crank = css(".crank")
pub const invitation = css(".invitation p")

pub fn open_theater() -> BrowserTab {
  tab = open_tab("/")
  tab.resize(1280, 800)
  tab.set_frame_rate(10)
  tab.set_reduced_motion(true)
  wait(200ms)
  tab
}

// The debt, and any seconds that have been bought.
pub fn account(tab: BrowserTab) -> Text { tab.texts(css(".account p")).join(" ").trim() }

// The landing, the complaint and the culprits.
pub fn ticket(tab: BrowserTab, number: Int) -> List<Text> { tab.texts(css("#ticket-{number} > *")) }

pub fn culprits(tab: BrowserTab, number: Int) -> Text { ticket(tab, number)[2] }

pub fn counter(tab: BrowserTab) -> Text { tab.texts(css(".counter")).join("") }

// The tenths of a second on the counter, in the film's first minute.
pub fn tenths(tab: BrowserTab) -> Int {
  counter(tab).first_bytes(6).replace(":", "").replace(".", "").to_int() else panic("no time")
}

// The crank goes round once in three seconds.
pub fn film_time(tab: BrowserTab) -> Int {
  turned = tab.attribute(css(".crank g"), "transform") else panic("the crank doesn't turn")
  degrees = turned.replace("rotate(", "").replace(")", "").to_float() else panic("no angle")
  (degrees / 360 * 3000).round().to_int_clamped()
}

// Lets the film run to a time on its counter, in tenths of a second.
pub fn play_to(tab: BrowserTab, time: Int) {
  while tenths(tab) < time { wait(100ms * (time - tenths(tab))) }
}

// Presses keys 0.6 seconds apart, and the first at 0:00.6.
pub fn press_all(tab: BrowserTab, keys: Str) {
  for i, key in keys.bytes {
    play_to(tab, 6 * (i + 1))
    tab.press("{Char(key)}")
  }
}

// Pauses the film at a time, in tenths of a second. The wheel winds up to a second at once.
pub fn stop_at(tab: BrowserTab, time: Int) {
  if tab.is_visible("Pause") { tab.press("p") }
  while (time - tenths(tab)).abs() >= 10 {
    tab.scroll_by(crank, 0, if time > tenths(tab) { 400.0 } else { -400.0 })
  }

  while tenths(tab) > time { tab.press("left") }
  tab.press("p")
  play_to(tab, time)
  tab.press("p")
}

pub fn camera_of(tab: BrowserTab, standpoint: Viewpoint = Viewpoint {}) -> Camera {
  box = tab.bounding_box(canvas)
  standpoint.camera(box.width, box.height)
}

// Where a spot on the stage is in the opening view.
pub fn pixel_of(tab: BrowserTab, spot: Point) -> Pixel { camera_of(tab).project(spot) }

pub fn point_at(tab: BrowserTab, spot: Point) {
  pixel = pixel_of(tab, spot)
  tab.point_at(canvas, pixel.x, pixel.y)
}

pub fn click_at(tab: BrowserTab, spot: Point) {
  point_at(tab, spot)
  tab.pointer_down()
  tab.pointer_up()
}

pub fn tap_at(tab: BrowserTab, spot: Point, finger: Int = 1) {
  pixel = pixel_of(tab, spot)
  tab.finger_down(canvas, pixel.x, pixel.y, finger: finger)
  tab.finger_up(finger: finger)
}

// The red of the picture at a spot, which is as good as its gray.
pub fn gray_at(tab: BrowserTab, spot: Point) -> Int {
  pixel = pixel_of(tab, spot)
  tab.color_at(canvas, pixel.x, pixel.y).r
}
