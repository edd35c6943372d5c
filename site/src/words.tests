// The page's own words, and what they leave of the picture.
import test_tabs { BoundingBox, BrowserTab, css, wait }
import vectors { vec2 }
import ./solid/callouts { Callout }
import ./solid/camera { Camera, Pixel }
import ./solid/geometry { Point, at }
import ./solid/scene { ring }
import ./stage/audience { stage_at }
import ./stage/journey
import ./stage/rigs/rigs
import ./stage/scenery
import ./story/reel { Reel }
import ./story/takes { press, shoot_presses }
import ./theater { open_theater, play_to, press_all, stop_at }
import ./viewpoint { Viewpoint }

with test_tabs

const canvas = css("canvas")
const invitation = css(".invitation p")
const words = css("h1, .account p:not(:empty), .invitation p, .toast")

// Whether they share more than a rounding error.
fn overlap(a: BoundingBox, b: BoundingBox) -> Bool {
  min(a.x + a.width, b.x + b.width) - max(a.x, b.x) > 0.1
    and min(a.y + a.height, b.y + b.height) - max(a.y, b.y) > 0.1
}

// Raises the view by W, and circles it by D.
fn stand(tab: BrowserTab, raises: Int, turns: Int) -> Viewpoint {
  for _ in 0..raises { tab.press("w") }
  for _ in 0..turns { tab.press("d") }
  var standpoint = Viewpoint {}
  standpoint.circle(0.1 * F64(turns), 0.04 * F64(raises))
  standpoint
}

fn camera_of(tab: BrowserTab, standpoint: Viewpoint) -> Camera {
  box = tab.bounding_box(canvas)
  standpoint.camera(box.width, box.height)
}

// Whether a disc is wholly in the picture, and under none of the words.
fn shows(tab: BrowserTab, center: Pixel, radius: F64) -> Bool {
  box = tab.bounding_box(canvas)
  (x, y) = (box.x + center.x - radius, box.y + center.y - radius)
  square = BoundingBox { x, y, width: 2 * radius, height: 2 * radius }
  radius <= center.x <= box.width - radius
    and radius <= center.y <= box.height - radius
    and not tab.bounding_boxes(words).any(other => overlap(square, other))
}

fn hidden_spots(tab: BrowserTab, standpoint: Viewpoint, spots: [Point]) -> List<Point> {
  camera = camera_of(tab, standpoint)
  spots.filter(spot => not shows(tab, camera.project(spot), 0.3 * camera.scale(spot)))
}

// The numbers that have any part in the picture.
fn numbers_at(tab: BrowserTab, standpoint: Viewpoint, reel: Reel, time: Int) -> List<Callout> {
  box = tab.bounding_box(canvas)
  callouts.lay_out(
    stage_at(reel, time),
    camera_of(tab, standpoint),
    vec2(box.width, box.height),
  ).callouts
    .filter(
      disc => -disc.radius < disc.center.x < box.width + disc.radius
        and -disc.radius < disc.center.y < box.height + disc.radius
    )
}

fn hidden_numbers(tab: BrowserTab, discs: [Callout]) -> List<Int> {
  discs.filter(disc => not shows(tab, disc.center, disc.radius)).map(disc => disc.number)
}

test "on a phone, the invitation leaves the blow on the peg, the palm, the fish and the numbers" {
  set_time_limit(300s)
  (width, height, raises, turns) = each((568, 300, 0, 45), (375, 553, 11, 46))
  tab = open_theater()
  tab.resize(width, height)
  standpoint = stand(tab, raises, turns)
  press_all(tab, "123")
  reel = shoot_presses("123")
  fish = reel.gags[2]
  expect (fish.rig, fish.struck()) == (:palm, 16_200)
  for time in [162, 176] {
    stop_at(tab, time)
    expect tab.has_text(invitation, "Try to stop the throw!")
    spots = [rigs.site_of(:palm).trigger, journey.departing(fish, 100 * time).origin]
    expect hidden_spots(tab, standpoint, spots) == []
    expect hidden_numbers(tab, numbers_at(tab, standpoint, reel, 100 * time)) == []
  }
}

test "on a phone on its side, the invitation leaves all of Monday, seen from Tuesday" {
  set_time_limit(120s)
  tab = open_theater()
  tab.resize(568, 300)
  standpoint = stand(tab, 0, 15)
  press_all(tab, "123")
  expect tab.is_visible(invitation)
  expect hidden_spots(tab, standpoint, ring(at(scenery.monday), 6.5, 16)) == []
}

test "on a phone on its side, the invitation leaves hoop 2's number in the opening view" {
  set_time_limit(120s)
  tab = open_theater()
  tab.resize(667, 331)
  press_all(tab, "12345622")
  stop_at(tab, 84)
  discs = numbers_at(tab, Viewpoint {}, shoot_presses("12345622"), 8400)
  expect tab.is_visible(invitation) and discs.count(disc => disc.number == 2) == 3
  expect hidden_numbers(tab, discs) == []
}

test "from high up, “Too late!” leaves the blow that it's about, and doesn't move the stage" {
  set_time_limit(120s)
  tab = open_theater()
  standpoint = stand(tab, 11, 46)
  press_all(tab, "123")
  stop_at(tab, 160)
  before = tab.bounding_box(canvas)
  tab.press("t")
  play_to(tab, 162)
  expect tab.is_visible("Too late!") and tab.bounding_box(canvas) == before
  expect hidden_spots(tab, standpoint, [rigs.site_of(:palm).trigger]) == []
}

test "in the close-up, the title and the debt leave every number that's in the picture" {
  set_time_limit(120s)
  tab = open_theater()
  var reel = Reel()
  for i, key in "1234".bytes {
    play_to(tab, 6 + 2 * i)
    tab.press("{Char(key)}")
    press(edit reel, 600 + 200 * i, key)
  }

  play_to(tab, 14)
  tab.press("c")
  play_to(tab, 20)
  stop_at(tab, 68)
  discs = numbers_at(tab, Viewpoint { closeness: 1 }, reel, 6800)
  expect tab.is_visible("The Pie From Tuesday") and tab.is_visible("Tuesday owes 4 throws.")
  expect discs.size >= 7 and hidden_numbers(tab, discs) == []
}
