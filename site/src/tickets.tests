import test_tabs { BrowserTab, css, wait }
import ./theater { open_theater, play_to, press_keys, tenths }

with test_tabs

const strip = css("footer ol")
const eight_clicks = [1, 2, 3, 4, 5, 6, 2, 2]

// The numbers of the tickets that a screen reader is told are current.
fn marked(tab: BrowserTab) -> List<Int> {
  tab.texts(css("li[aria-current=true] .landing"))
    .map(words => words.cut('.').0.to_int() else panic("a ticket has no number"))
}

fn is_in_view(tab: BrowserTab, number: Int) -> Bool {
  (room, ticket) = (tab.bounding_box(strip), tab.bounding_box(css("li:nth-last-child({number})")))
  room.x <= ticket.x and ticket.x + ticket.width <= room.x + room.width
}

test "after eight quick clicks, the first ticket is marked and in view as its accident plays" {
  set_time_limit(120s)
  tab = open_theater()
  press_keys(tab, eight_clicks)
  play_to(tab, 84)
  expect is_in_view(tab, 1) and marked(tab) == [1]
}
