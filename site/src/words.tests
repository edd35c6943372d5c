// The page's own words, and what they leave of the picture.
import test_tabs { BoundingBox, BrowserTab, css }
import vectors { vec2 }
import ./solid/callouts { Callout }
import ./solid/camera { Pixel }
import ./solid/geometry { Point, at }
import ./solid/scene { ring }
import ./stage/audience { stage_at }
import ./stage/journey
import ./stage/rigs/rigs
import ./stage/scenery
import ./story/reel { Reel }
import ./story/takes { press, shoot_presses }
import ./theater {
  account, camera_of, canvas, invitation, open_theater, play_to, press_all, press_times, stop_at,
}
import ./viewpoint { Viewpoint }

with test_tabs

const words = css("h1, .account p:not(:empty), .invitation p, .toast")

// Whether they share more than a rounding error.
fn overlap(a: BoundingBox, b: BoundingBox) -> Bool {
  min(a.x + a.width, b.x + b.width) - max(a.x, b.x) > 0.1
    and min(a.y + a.height, b.y + b.height) - max(a.y, b.y) > 0.1
}

// Raises the view by W, and circles it by D.
fn stand(tab: BrowserTab, raises: Int, turns: Int) -> Viewpoint {
  press_times(tab, "w", raises)
  press_times(tab, "d", turns)
  var standpoint = Viewpoint {}
  standpoint.circle(0.1 * F64(turns), 0.04 * F64(raises))
  standpoint
}

// Whether a disc is wholly in the picture, and under none of the words.
fn shows(tab: BrowserTab, center: Pixel, radius: F64) -> Bool {
  box = tab.bounding_box(canvas)
  (x, y) = (box.x + center.x - radius, box.y + center.y - radius)
  square = BoundingBox { x, y, width: 2 * radius, height: 2 * radius }
  radius <= center.x <= box.width - radius
    and radius <= center.y <= box.height - radius
    and not tab.bounding_boxes(words).any(other => overlap(square, other))
}

fn hidden_spots(tab: BrowserTab, standpoint: Viewpoint, spots: [Point]) -> List<Point> {
  camera = camera_of(tab, from: standpoint)
  spots.filter(spot => not shows(tab, camera.project(spot), 0.3 * camera.scale(spot)))
}

// The numbers that have any part in the picture.
fn numbers_at(tab: BrowserTab, standpoint: Viewpoint, reel: Reel, time: Int) -> List<Callout> {
  box = tab.bounding_box(canvas)
  callouts.lay_out(
    stage_at(reel, time),
    camera_of(tab, from: standpoint),
    vec2(box.width, box.height),
  ).callouts
    .filter(
      disc => -disc.radius < disc.center.x < box.width + disc.radius
        and -disc.radius < disc.center.y < box.height + disc.radius
    )
}

fn hidden_numbers(tab: BrowserTab, discs: [Callout]) -> List<Int> {
  discs.filter(disc => not shows(tab, disc.center, disc.radius)).map(disc => disc.number)
}

test "on a phone, the invitation doesn't cover the peg, the palm, the fish or the numbers" {
  set_time_limit(300s)
  (width, height, raises, turns) = each((568, 300, 0, 45), (375, 553, 11, 46))
  tab = open_theater()
  tab.resize(width, height)
  standpoint = stand(tab, raises, turns)
  press_all(tab, "123")
  reel = shoot_presses("123")
  fish = reel.gags[2]
  expect (fish.rig, fish.struck()) == (:palm, 16_200)
  for time in [16_200, 17_600] {
    stop_at(tab, time)
    expect tab.has_text(invitation, "Try to stop the throw!")
    spots = [rigs.site_of(:palm).trigger, journey.departing(fish, time).origin]
    expect hidden_spots(tab, standpoint, spots) == []
    expect hidden_numbers(tab, numbers_at(tab, standpoint, reel, time)) == []
  }
}

test "on a phone on its side, the invitation covers none of Monday, seen from Tuesday" {
  set_time_limit(120s)
  tab = open_theater()
  tab.resize(568, 300)
  standpoint = stand(tab, 0, 15)
  press_all(tab, "123")
  expect tab.is_visible(invitation)
  expect hidden_spots(tab, standpoint, ring(at(scenery.monday), 6.5, 16)) == []
}

test "on a phone on its side, the invitation doesn't cover hoop 2's number in the opening view" {
  set_time_limit(120s)
  tab = open_theater()
  tab.resize(667, 331)
  press_all(tab, "12345622")
  stop_at(tab, 8400)
  discs = numbers_at(tab, Viewpoint {}, shoot_presses("12345622"), 8400)
  expect tab.is_visible(invitation) and discs.count(disc => disc.number == 2) == 3
  expect hidden_numbers(tab, discs) == []
}

test "from high up, “Too late!” neither covers the blow that it's about nor moves the stage" {
  set_time_limit(120s)
  tab = open_theater()
  standpoint = stand(tab, 11, 46)
  press_all(tab, "123")
  stop_at(tab, 16_000)
  before = tab.bounding_box(canvas)
  tab.press("t")
  play_to(tab, 16_200)
  expect tab.is_visible("Too late!") and tab.bounding_box(canvas) == before
  expect hidden_spots(tab, standpoint, [rigs.site_of(:palm).trigger]) == []
}

test "in the close-up, the title and the debt cover no number that's in the picture" {
  set_time_limit(120s)
  tab = open_theater()
  var reel = Reel()
  for i, key in "1234".bytes {
    play_to(tab, 600 + 200 * i)
    tab.press("{Char(key)}")
    press(edit reel, 600 + 200 * i, key)
  }

  play_to(tab, 1400)
  tab.press("c")
  play_to(tab, 2000)
  stop_at(tab, 6800)
  discs = numbers_at(tab, Viewpoint { closeness: 1 }, reel, 6800)
  expect tab.is_visible("The Pie From Tuesday") and tab.is_visible("Tuesday owes 4 throws.")
  expect discs.size >= 7 and hidden_numbers(tab, discs) == []
}

// Whatever holds words, wherever it is, but for the title cards. The strip cuts off its tickets.
const writing = css(":is(p, ol, .toast, main :not(:has(*))):not(:empty, .titles *, ol *)")

// Windows either side of each change of layout, and the height of a full-sized picture in each.
const windows = [
  (1920, 1080, 964), (1280, 800, 684), (1024, 600, 484), (768, 1024, 804), (704, 800, 580),
  (703, 800, 512), (390, 800, 512), (375, 553, 265), (320, 568, 240), (280, 653, 310),
  (932, 480, 480), (844, 390, 390), (667, 331, 331), (568, 300, 300), (544, 280, 280),
]

// Checks the words that are on show in every window, and returns where the picture is in each.
fn survey(tab: BrowserTab, wanted: Str) -> List<BoundingBox> {
  windows.map(((width, height, _)) => {
    tab.resize(width, height)
    picture = tab.bounding_box(canvas)
    expect (width, tab.bounding_boxes(writing).filter(box => overlap(box, picture))) == (width, [])

    boxes = tab.bounding_boxes(words)
    others = tab.bounding_boxes(css(".crank, .hint, .counter, .buttons, ol, .blurb"))
    expect tab.has_text(words, wanted) and not tab.overflows_horizontally(words)
    for i, box in boxes {
      expect (width, (boxes[..i] + others).filter(other => overlap(box, other))) == (width, [])
      expect 0 <= box.x <= F64(width) - box.width and 0 <= box.y <= F64(height) - box.height
    }

    picture
  })
}

// In a close-up, some side puts an island or a number under any part of the picture.
test "in any window, no words lie on the picture or on each other, and none moves the picture" {
  set_time_limit(300s)
  tab = open_theater()
  tab.press("p")
  pictures = survey(tab, "Tuesday owes nothing.")
  press_times(tab, "1", 12)
  stop_at(tab, 1000)
  expect survey(tab, "Try to stop the throw!") == pictures

  for key in ["7", "b"] { tab.press(key) }
  stop_at(tab, 9000)
  tab.press("7")
  expect survey(tab, "Too late!") == pictures

  tab.press("n")
  expect survey(tab, "On guard!") == pictures
  stop_at(tab, 13_000)
  tab.press("n")
  expect survey(tab, "Called off!") == pictures
  expect tab.is_visible("You’ve bought 2 seconds.")
}

test "the room that's kept for words takes no more than a tenth off the stage, from any side" {
  set_time_limit(120s)
  tab = open_theater()
  for (width, height, whole) in windows {
    tab.resize(width, height)
    box = tab.bounding_box(canvas)
    expect box.width >= F64(if height <= 480 { width - 192 } else { width })
    if box.height >= F64(whole) { continue }

    for step in 0..72 {
      standpoint = Viewpoint {
        turn: F64(step / 6) * 0.52,
        pitch: [0.15, 0.52, 0.95][step % 3],
        closeness: F64(step % 2),
      }

      (now, most) =
        (standpoint.camera(box.width, box.height), standpoint.camera(box.width, F64(whole)))
      expect (width, now.focal_length >= 0.9 * most.focal_length) == (width, true)
    }
  }
}

test "in a window so small that the page scrolls, a notice stays off the picture" {
  set_time_limit(120s)
  tab = open_theater()
  tab.resize(320, 400)
  press_all(tab, "177")
  tab.focus(css(".landing"))
  picture = tab.bounding_box(canvas)
  expect picture.y < 0 and not overlap(tab.bounding_box(css(".toast:first-child")), picture)
}

test "the seconds and the wordiest ticket fit on a phone, and don't move the picture" {
  set_time_limit(120s)
  tab = open_theater()
  (width, height) = each((390, 800), (320, 568), (568, 300))
  tab.resize(width, height)
  screen = tab.bounding_box(canvas)
  for key in ["1", "1", "1", "1", "1", "1", "1", "8", "n", "7", "b", "h", "t"] { tab.press(key) }
  stop_at(tab, 15_000)
  for key in ["7", "h"] { tab.press(key) }
  stop_at(tab, 30_000)
  expect account(tab).contains("bought")
  expect tab.bounding_box(canvas) == screen
  expect not tab.overflows_horizontally(css("html")) and not tab.overflows_horizontally(css("li"))
  bought = tab.bounding_box(css(".bought"))
  expect bought.x + bought.width <= F64(width)
}
