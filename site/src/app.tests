import test_tabs { BrowserTab, css, open_tab, wait }

with test_tabs

const canvas = css("canvas")

// The grays along a line across the middle of the picture.
fn picture(tab: BrowserTab) -> List<Int> {
  box = tab.bounding_box(canvas)
  List.filled_by(40, i => tab.color_at(canvas, box.width * F64(i) / 40, box.height * 0.55).r)
}

fn open_theater() -> BrowserTab {
  tab = open_tab("/")
  tab.resize(1280, 800)
  tab.set_frame_rate(10)
  tab.set_reduced_motion(true)
  wait(200ms)
  tab
}

test "dragging circles the stage" {
  tab = open_theater()
  before = picture(tab)
  tab.point_at(canvas, 300, 100)
  tab.pointer_down()
  tab.point_at(canvas, 560, 100)
  tab.pointer_up()
  wait(200ms)

  // Monday's bright lawn has swung away from the left edge.
  expect before[5] > 160 and picture(tab)[5] < 130
}
