import test_tabs { css, wait }
import ./stage/rigs/rigs
import ./story/cast { Rig }
import ./theater { canvas, click_at, mayor_chest, open_theater, pixel_of, stop_at, title_card }

with test_tabs

test "the first card says what to do, and the next is the victim's" {
  set_time_limit(120s)
  tab = open_theater()
  expect title_card(tab)[0] == "Click anyone on Monday."
  click_at(tab, mayor_chest)
  wait(1s)
  expect title_card(tab)[0] == "“This pie has not even been BAKED yet!”"
  expect title_card(tab)[1].lower_ascii() == "the mayor of monday"
}

test "a title card keeps below every trigger, on a laptop and on a phone either way up" {
  set_time_limit(120s)
  tab = open_theater()
  tab.press("2")
  wait(1s)
  expect title_card(tab)[0] == "“Forgive them, for they know not what they will do.”"
  for (width, height) in [(1280, 800), (390, 800), (844, 390)] {
    tab.resize(width, height)
    top = tab.bounding_box(css(".title-card")).y - tab.bounding_box(canvas).y
    for rig in Rig.all { expect pixel_of(tab, rigs.site_of(rig).trigger).y < top }
  }
}

test "the narrator's morals take turns, and a catapult's second prop gets a new denial" {
  set_time_limit(120s)
  tab = open_theater()
  for time in 600..=72_600 by 18_000 {
    stop_at(tab, time)
    tab.press("1")
  }

  for (time, words) in [
    (33_600, "Peace was signed. The date is disputed."),
    (50_600, "Tomorrow, as ever, was another day."),
    (69_600, "And so both mayors were proved right. Again."),
    (77_600, "“The council is sitting, and will not be moved!”"),
  ] {
    stop_at(tab, time)
    expect title_card(tab)[0] == words
  }
}
