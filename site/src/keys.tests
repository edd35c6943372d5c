import test_tabs { css, role, wait }
import ./theater { canvas, crank, grays, open_theater, press_times, tenths }

with test_tabs

test "the keys flatten, crank and pause, and a held key drops only one prop" {
  set_time_limit(120s)
  tab = open_theater()
  start = tenths(tab)
  tab.key_down("3")
  tab.key_repeat("3")
  tab.key_up("3")
  expect tab.texts(css(".landing")) == ["1. A pie on the Duchess"]

  tab.key_down("right")
  tab.key_repeat("right")
  tab.key_up("right")
  tab.press("left")
  wait(300ms)
  expect tenths(tab) == start + 2
  tab.press("p")
  wait(300ms)
  expect tenths(tab) == start + 5

  tab.click("Help")
  expect tab.is_visible("Flatten the Duchess")
  tab.press("escape")
  expect not tab.is_visible("Flatten the Duchess")
}

test "a key looks at the stage from higher up, as a drag does" {
  set_time_limit(120s)
  tab = open_theater()
  tab.press("p")
  before = grays(tab)
  tab.press("w")
  wait(200ms)
  expect grays(tab) != before
}

type Gesture = drag(x: F64, y: F64) | zoom(F64) | wind(F64)

test "whatever the pointer does to the view or the crank, a key can undo" {
  set_time_limit(300s)
  opposites: List<(Gesture, Text)> = [
    (:drag(50, 0), "d"), (:drag(-50, 0), "a"), (:drag(0, 30), "s"), (:drag(0, -30), "w"),
    (:zoom(-20), "o"), (:zoom(20), "i"), (:wind(30), "shift+left"), (:wind(-30), "shift+right"),
  ]

  // This starts clear of the limits, and with a flicker that tells one frame from the next.
  tab = open_theater()
  tab.set_reduced_motion(false)
  tab.press("p")
  tab.scroll_by(canvas, 0, -30)
  wait(200ms)
  before = grays(tab)
  for (gesture, key) in opposites {
    match gesture {
      :drag(x, y) => {
        tab.point_at(canvas, 300, 100)
        tab.pointer_down()
        tab.point_at(canvas, 300 + x, 100 + y)
        tab.pointer_up()
      }
      :zoom(amount) => tab.scroll_by(canvas, 0, amount)
      :wind(amount) => tab.scroll_by(crank, 0, amount)
    }

    wait(200ms)
    expect grays(tab) != before
    press_times(tab, key, 3)
    wait(200ms)
    expect (key, grays(tab)) == (key, before)
  }
}

test "help explains stakes, sentries, calling off and hoops that are put away, and lists the keys" {
  set_time_limit(120s)
  tab = open_theater()
  tab.click("Help")
  for words in [
    "tie it to a stake",
    "post a sentry",
    "To call off a stake or a sentry",
    "put away after three seconds",
    "Guard the palm",
  ] {
    expect tab.has_text(role(:dialog), words)
  }
}
