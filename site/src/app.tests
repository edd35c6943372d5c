import test_tabs { BrowserTab, css, open_tab, wait }
import ./solid/geometry { Point, point }
import ./viewpoint { Viewpoint }

with test_tabs

const canvas = css("canvas")

// The grays along a line across the middle of the picture.
fn picture(tab: BrowserTab) -> List<Int> {
  box = tab.bounding_box(canvas)
  List.filled_by(40, i => tab.color_at(canvas, box.width * F64(i) / 40, box.height * 0.55).r)
}

fn open_theater() -> BrowserTab {
  tab = open_tab("/")
  tab.resize(1280, 800)
  tab.set_frame_rate(10)
  tab.set_reduced_motion(true)
  wait(200ms)
  tab
}

// Wherever he has strolled to in the first second or so, the Mayor's chest is about here.
const mayor = point(-2.9, 1.2, 1.6)

fn point_at(tab: BrowserTab, spot: Point) {
  box = tab.bounding_box(canvas)
  pixel = Viewpoint {}.camera(box.width, box.height).project(spot)
  tab.point_at(canvas, pixel.x, pixel.y)
}

fn click_at(tab: BrowserTab, spot: Point) {
  point_at(tab, spot)
  tab.pointer_down()
  tab.pointer_up()
}

fn debt(tab: BrowserTab) -> Text { tab.texts(css(".debt")).join("") }

test "a click on someone on Monday puts Tuesday in debt, and a click elsewhere doesn't" {
  tab = open_theater()
  click_at(tab, point(9, 1, 0))
  wait(200ms)
  expect debt(tab) == "Tuesday owes nothing." and tab.count(css(".aiming")) == 0

  click_at(tab, mayor)
  wait(200ms)
  expect debt(tab) == "Tuesday owes 1 throw." and tab.count(css(".aiming")) == 1
}

test "a drag that starts on someone doesn't flatten them, even if it ends there too" {
  tab = open_theater()
  point_at(tab, mayor)
  tab.pointer_down()
  point_at(tab, point(5, 1, 0))
  point_at(tab, mayor)
  tab.pointer_up()
  wait(200ms)
  expect debt(tab) == "Tuesday owes nothing."
}

test "dragging circles the stage" {
  tab = open_theater()
  before = picture(tab)
  tab.point_at(canvas, 300, 100)
  tab.pointer_down()
  tab.point_at(canvas, 560, 100)
  tab.pointer_up()
  wait(200ms)

  // Monday's bright lawn has swung away from the left edge.
  expect before[5] > 160 and picture(tab)[5] < 130
}

fn card(tab: BrowserTab) -> List<Text> { tab.texts(css(".title-card > *")) }

test "the first card says what to do, and the next is the victim's" {
  tab = open_theater()
  expect card(tab)[0] == "Click anyone on Monday."
  click_at(tab, mayor)
  wait(1s)
  expect card(tab)[0] == "“This pie has not even been BAKED yet!”"
  expect card(tab)[1].lower_ascii() == "the mayor of monday"
}
