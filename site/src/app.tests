// The page as a whole.
import test_tabs { BrowserTab, wait }
import ./seats { Device }
import ./theater {
  account, canvas, crank, grays, invitation, lose_pointer, open_theater, press_all, stop_at, tenths,
}

with test_tabs

test "the page invites a precaution while a throw is owed, until one has been tried" {
  set_time_limit(120s)
  tab = open_theater()
  expect tab.count(invitation) == 0
  press_all(tab, "1")
  stop_at(tab, 10_500)
  expect tab.has_text(invitation, "Try to stop the throw!")
  stop_at(tab, 10_600)
  expect tab.count(invitation) == 0
  tab.press("2")
  wait(200ms)
  expect tab.count(invitation) == 1
  tab.press("9")
  expect tab.count(invitation) == 0
}

test "an ask that's too late ends the invitation, and the crank doesn't bring it back" {
  set_time_limit(120s)
  tab = open_theater()
  press_all(tab, "1")
  stop_at(tab, 8000)
  expect tab.count(invitation) == 1
  tab.press("7")
  expect tab.is_visible("Too late!") and tab.count(invitation) == 0
  stop_at(tab, 3000)
  expect account(tab) == "Tuesday owes 1 throw." and tab.count(invitation) == 0
}

test "however a press ends, the pointer moves nothing after that, and the film runs on" {
  set_time_limit(120s)
  (control, x) = each((canvas, 300.0), (crank, -30.0))
  tab = open_theater()
  tab.press("p")
  match each("lifted", "lost", "interrupted") {
    "interrupted" => {
      tab.finger_down(control, 30, 10)
      tab.cancel_touch()
    }
    ending => {
      tab.point_at(control, 30, 10)
      tab.pointer_down()
      if ending == "lost" { lose_pointer(tab, control) } else { tab.pointer_up() }
    }
  }

  (start, before) = (tenths(tab), grays(tab))
  tab.point_at(control, x, 10)
  wait(200ms)
  expect (tenths(tab), grays(tab)) == (start, before)
  tab.press("p")
  wait(500ms)
  expect tenths(tab) == start + 5
}

test "on each device, the picture is the size that the tests of sight take it to be" {
  set_time_limit(120s)
  tab = open_theater()
  for device in Device.all {
    tab.resize(device.window.0, device.window.1)
    box = tab.bounding_box(canvas)
    expect (device, box.width.round(), box.height.round()) == (device, device.width, device.height)
  }
}

fn is_on_screen(tab: BrowserTab, target: Str, width: Int, height: Int) -> Bool {
  box = tab.bounding_box(target)
  0 <= box.x <= F64(width) - box.width and 0 <= box.y <= F64(height) - box.height
}

test "a small phone on its side shows the whole crank" {
  set_time_limit(120s)
  tab = open_theater()
  tab.resize(667, 300)
  expect is_on_screen(tab, crank, 667, 300)
}

test "the picture, the crank and its buttons are all in view on any phone, either way up" {
  set_time_limit(120s)
  tab = open_theater()
  for short in [280, 320, 375, 430, 481, 600] {
    for long in [568, 667, 740, 932] {
      for (width, height) in [(short, long), (long, short)] {
        tab.resize(width, height)
        outside = [canvas, crank, "Help"].filter(part => not is_on_screen(tab, part, width, height))
        expect outside.map(part => (width, height, part)) == []
      }
    }
  }
}

test "random use never breaks the page" {
  set_time_limit(120s)
  tab = open_theater()
  tab.set_frame_rate(2)
  for key in ["1", "2", "3"] { tab.press(key) }
  tab.run_random_steps(25)
  expect account(tab).starts_with("Tuesday owes")
}
