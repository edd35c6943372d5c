import random
import test_tabs { BrowserTab, css, wait }
import ./story/cast { Citizen }
import ./story/projector { Projector }
import ./theater {
  account, canvas, click_at, counter, crank, culprits, film_time, mayor_chest, open_theater,
  play_to, press_all, press_times, stop_at, take_crank, tenths, ticket, turn_crank,
}

with test_tabs

const whole_strip = css("footer ol")
const eight_clicks = "12345622"

// The numbers of the tickets that a screen reader is told are current.
fn marked(tab: BrowserTab) -> List<Int> {
  tab.texts(css("li[aria-current=true] .landing"))
    .map(words => words.cut('.').0.to_int() else panic("a ticket has no number"))
}

fn is_in_view(tab: BrowserTab, number: Int) -> Bool {
  (room, box) =
    (tab.bounding_box(whole_strip), tab.bounding_box(css("li:nth-last-child({number})")))
  room.x <= box.x and box.x + box.width <= room.x + room.width
}

// Where the oldest ticket is, which moves if the strip does.
fn position(tab: BrowserTab) -> F64 { tab.bounding_box(css("li:last-child")).x.round() }

test "after eight quick clicks, the mark follows the next throw and is in view, cranked or playing" {
  set_time_limit(300s)
  tab = open_theater()
  tab.resize(each(1280, 390), 800)
  press_all(tab, eight_clicks)
  play_to(tab, 8400)
  expect is_in_view(tab, 1) and marked(tab) == [1]
  play_to(tab, 16_000)
  expect is_in_view(tab, 3) and marked(tab) == [3]
  press_times(tab, "left", 20)
  expect tenths(tab) == 120 and is_in_view(tab, 2) and marked(tab) == [2]
  stop_at(tab, 36_000)
  expect tenths(tab) == 360 and marked(tab) == []
}

test "the strip keeps still under the mouse while the mark moves, and catches up when it leaves" {
  set_time_limit(300s)
  tab = open_theater()
  width = each(1280, 390)
  tab.resize(width, 800)
  press_all(tab, eight_clicks)
  play_to(tab, 9000)
  tab.hover(whole_strip)
  before = position(tab)
  expect marked(tab) == [1]
  play_to(tab, 16_000)
  expect marked(tab) == [3] and position(tab) == before
  expect width == 1280 or not is_in_view(tab, 3)
  tab.hover(css(".counter"))
  expect is_in_view(tab, 3)
}

type Move = click | crank | enter | scroll | leave

fn next_in(film: Projector) -> List<Int> {
  owed = film.reel.gags.filter(gag => gag.ordered < film.time < gag.thrown())
  if owed.first() is some(gag) { [gag.number] } else { [] }
}

test "whatever the viewer does, the strip moves only to show the mark, and never under the mouse" {
  set_time_limit(300s)
  (width, seed) = each((1280, 1), (1280, 2), (390, 3))
  tab = open_theater()
  tab.resize(width, 800)
  tab.focus(crank)
  var film = Projector(), rng = random.new(seed), is_over = false, is_behind = false
  film.wind_to(film_time(tab))
  moves: List<Move> = [:click, :crank, :crank, :enter, :scroll, :leave]
  for step in 0..90 {
    (mark, start) = (next_in(film), if step == 0 { 0.0 } else { position(tab) })
    move = if step == 0 { Move.click } else { moves[rng.below(moves.size)] }
    match move {
      :click => {
        tab.press("2")
        tab.press("p")
        film.flatten(:vicar)
      }
      :crank => {
        // No more than one throw fits in this, so the mark can't go and come back.
        fifths = rng.below(24) - 9
        press_times(tab, if fifths < 0 { "left" } else { "right" }, fifths.abs())
        film.wind_to(film.time + 200 * fifths)
      }
      :enter => tab.hover(whole_strip)
      :scroll => {
        // The test's wheel doesn't bring the mouse with it.
        tab.hover(whole_strip)
        tab.scroll_by(whole_strip, F64(rng.below(1200) - 600), 0)
      }
      :leave => tab.hover(css(".counter"))
    }

    is_over = move is :enter | :scroll or (is_over and move != :leave)
    is_behind = is_behind or move == :click or next_in(film) != mark
    expect marked(tab) == next_in(film) and tab.is_focused(crank)
    if move == :scroll {
      // The viewer has the last word.
      if position(tab) != start { is_behind = false }
    } else if is_behind and not is_over {
      expect next_in(film).all(number => is_in_view(tab, number))
      is_behind = false
    } else {
      expect (step, position(tab)) == (step, start)
    }
  }
}

test "a ticket has its victim's complaint before and after its throw, and replays both" {
  set_time_limit(300s)
  tab = open_theater()
  press_all(tab, eight_clicks)
  (landing, complaint) = ("3. A fish on the Duchess", "“We have not been introduced!”")
  accident = "Thrown by a flying paint pot, a peg and a bent palm"
  expect ticket(tab, 3) == [landing, complaint, "Not thrown yet"]
  stop_at(tab, 18_800)
  expect ticket(tab, 3) == [landing, complaint, accident]

  tab.click(css("#ticket-3 .landing"))
  expect tenths(tab) == 11
  tab.click(accident)
  expect tenths(tab) == 141
}

test "every victim's complaint about every prop is on its ticket, which fits without moving the picture" {
  set_time_limit(300s)
  tab = open_theater()
  tab.resize(each(1280, 390), 800)
  screen = tab.bounding_box(canvas)
  var film = Projector()
  for citizen in Citizen.all {
    for _ in 0..3 {
      tab.press("{Int(citizen) + 1}")
      film.flatten(citizen)
    }
  }

  expect Set.of(film.reel.gags.map(gag => (gag.victim, gag.prop))).size == 18
  for time in [200, 80_200] {
    stop_at(tab, time)
    expect tab.bounding_box(canvas) == screen and not tab.overflows_horizontally(css("li"))
    for gag in film.reel.gags {
      expect ticket(tab, gag.number).has("“{lines.complaint(gag.victim, gag.prop)}”")
    }
  }
}

test "the marked ticket is wholly on the screen of a phone on its side, however wordy the rest are" {
  set_time_limit(300s)
  tab = open_theater()
  for _ in 0..7 {
    for key in ["5", "2", "2"] { tab.press(key) }
  }

  stop_at(tab, 72_200)
  for (width, height) in [(568, 300), (667, 300), (740, 360), (844, 390), (932, 430)] {
    tab.resize(width, height)
    press_times(tab, "left", 25)
    [number] = marked(tab) else panic("there isn't one mark")
    box = tab.bounding_box(css("#ticket-{number}"))
    expect is_in_view(tab, number) and box.y + box.height <= F64(height)
  }
}

test "two clicks make two tickets, which name their causes once thrown, and replay them" {
  set_time_limit(120s)
  tab = open_theater()
  click_at(tab, mayor_chest)
  click_at(tab, mayor_chest)
  tickets = css("footer li > *")
  expect tab.texts(tickets) == [
    "2. A piano on the Mayor",
    "“I demand an apology! In advance!”",
    "Not thrown yet",
    "1. A pie on the Mayor",
    "“This pie has not even been BAKED yet!”",
    "Not thrown yet",
  ]

  start = tenths(tab)
  take_crank(tab)
  turn_crank(tab, 12)
  tab.pointer_up()
  expect tab.texts(tickets)[5] == "Not thrown yet"
  take_crank(tab)
  turn_crank(tab, 8)
  tab.pointer_up()
  first_cause = "Thrown by a sneeze, a goat, a bench and two aldermen"
  expect tab.texts(tickets)[5] == first_cause
  expect tab.texts(tickets)[2] == "Thrown by a flying hat, a goat, a ladder and a loose plank"

  // The feather starts down 4.2 seconds after the click.
  tab.click(first_cause)
  expect tenths(tab) == start + 35 and account(tab) == "Tuesday owes 2 throws."
  tab.click("1. A pie on the Mayor")
  expect tenths(tab) == 0
}

test "each number key has its own victim, and replaying a landing writes off no debt" {
  set_time_limit(120s)
  tab = open_theater()
  for key in ["1", "2", "3", "4", "5"] { tab.press(key) }
  wait(1s)
  clicked = tenths(tab)
  tab.press("6")
  wait(100ms)

  tab.click("6. A fish on the Sailor")
  expect tenths(tab) == clicked - 7 and account(tab) == "Tuesday owes 5 throws."
  tab.click("5. A piano on the Constable")
  expect tenths(tab) == 0 and account(tab) == "Tuesday owes nothing."

  take_crank(tab)
  turn_crank(tab, 3)
  expect account(tab) == "Tuesday owes 6 throws."
  expect tab.texts(css(".landing")) == [
    "6. A fish on the Sailor", "5. A piano on the Constable", "4. A pie on the Baker",
    "3. A fish on the Duchess", "2. A piano on the Vicar", "1. A pie on the Mayor",
  ]
}

test "cranked back, the counter, debt and mark are the frame's, but a ticket keeps its culprits" {
  set_time_limit(120s)
  tab = open_theater()
  press_all(tab, "1")
  play_to(tab, 12_000)
  press_times(tab, "left", 45)
  expect counter(tab) == "0:03.0 of 0:12.0"
  expect (tab.attribute(crank, "aria-valuenow"), tab.attribute(crank, "aria-valuemax"))
    == (some("3"), some("12"))
  expect account(tab) == "Tuesday owes 1 throw." and marked(tab) == [1]

  accident = "Thrown by a sneeze, a goat, a bench and two aldermen"
  expect culprits(tab, 1) == accident
  tab.click(accident)
  expect tenths(tab) == 41
  wait(1s)
  expect tenths(tab) == 51
}

test "README.md's example gives the ticket that it shows, twelve seconds after the first key" {
  set_time_limit(120s)
  tab = open_theater()
  for i, key in ["1", "7", "b"] {
    play_to(tab, 1000 * (i + 1))
    tab.press(key)
  }

  stop_at(tab, 12_900)
  expect culprits(tab, 1) == "Not thrown yet"
  stop_at(tab, 13_000)
  expect ticket(tab, 1) == [
    "1. A pie on the Mayor",
    "“This pie has not even been BAKED yet!”",
    "Thrown by a sneeze, a goat, your stake, your sentry, a bench and two aldermen",
  ]
}
