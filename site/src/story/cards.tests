import ./excuses { Excuse }
import ./gag { Gag }
import ./reel { Reel }
import ./takes {
  Click, Move, press, shoot, shoot_evenly, shoot_hastily, shoot_moves, shoot_presses,
}

test "one pie gets a complaint, a denial, an excuse and a moral, and no card during its accident" {
  reel = shoot_evenly(1, 0)
  words = [1500, 2000, 5000, 9000, 12_000, 15_000, 18_000].map(
    time => card_in(reel.frame(time))?.words else ""
  )
  expect words == [
    "",
    "This pie has not even been BAKED yet!",
    "Throw a pie? We shall sit on our hands!",
    "",
    "That goat does not speak for the government!",
    "And so both mayors were proved right. Again.",
    "",
  ]
}

test "a card stays up long enough to be read, whatever is clicked meanwhile" (clicks: [Click; 6]) {
  reel = shoot(clicks)
  for gag in reel.gags {
    card = card_in(reel.frame(gag.ordered)) else continue
    expect card_in(reel.frame(card.from)) == card
    expect card_in(reel.frame(card.from + 2500)) == card
  }
}

test "someone has a card up after every throw, before the next one is made" (clicks: List<Click>) {
  reel = shoot(clicks)
  for gag in reel.gags {
    expect card_in(reel.frame(gag.thrown() + 700)) is some(card) and card.speaker is not none
  }
}

// What's on the card as each throw comes down, which is time for it to have waited for another.
fn said_after_throws(reel: Reel) -> List<Text> {
  reel.gags.map(gag => card_in(reel.frame(gag.settled()))?.words else "")
}

test "eight quick clicks get eight different excuses, and so do eight slow ones" {
  reel = each(shoot_presses("12345622"), shoot_presses("1".repeat(8), gap: 15_000))
  expect Set.of(said_after_throws(reel)).size == 8
}

fn blames_viewer(words: Str) -> Bool {
  ["you ", "you,", "your "].any(clue => words.lower_ascii().contains(clue))
    and not words.contains("island")
}

// Whether a line blames nothing that had no part in an accident, and blames the viewer just if they
// helped, going by its words alone.
fn suits(words: Str, gag: Gag) -> Bool {
  (runner, lower) = (gag.cause.runner, words.lower_ascii())
  blames: List<(List<Text>, Bool)> = [
    (["goat", "butting"], runner == :goat),
    (["barrel", "rolling"], runner == :barrel),
    (["bucket", "foot"], runner == :bucket),
    (["another", "left over"], gag.is_knock_on()),
    (["stake", "rope", "knot", "tied"], gag.help.has_stake),
    (["sentry", "guard"], gag.help.has_sentry),
  ]

  blames_viewer(words) == (gag.help.count() > 0)
    and blames.all(((clues, had_part)) => had_part or not clues.any(clue => lower.contains(clue)))
}

fn check_excuses(reel: Reel) {
  said = said_after_throws(reel)
  for i in 0..said.size { expect not said[max(0, i - 7)..i].has(said[i]) }

  known = Excuse.all.map(excuse => "{excuse.words}")
  for i, gag in reel.gags {
    expect known.has(said[i]) and suits(said[i], gag)
    last_time = said[..i].find_last_where(words => words == said[i]) else continue
    expect known.filter(words => suits(words, gag) and not said[last_time..i].has(words)) == []
  }
}

test "every throw gets an excuse that suits it, and none comes again before the others that do" (
  clicks: [Click; 40],
  is_hasty: Bool,
) {
  set_time_limit(120s)
  check_excuses(if is_hasty { shoot_hastily(clicks, 6) } else { shoot(clicks) })
}

test "whatever precautions are taken, each excuse suits its throw and waits for its turn" (
  moves: [Move; 100],
) {
  set_time_limit(120s)
  check_excuses(shoot_moves(moves))
}

test "eight sentries get eight different excuses, which blame the viewer and not a stake" {
  var reel = Reel()
  for i in 0..8 {
    press(edit reel, 600 + 15_000 * i, '1')
    press(edit reel, 1200 + 15_000 * i, "bhtn"[i % 4])
  }

  expect (reel.gags[0].thrown(), reel.gags[7].thrown()) == (11_600, 115_800)
  expect reel.frame(115_800).bought() == 8
  said = said_after_throws(reel)
  expect Set.of(said).size == 8 and said.all(words => blames_viewer(words))
  expect not said.any(words => ["stake", "rope"].any(clue => words.lower_ascii().contains(clue)))
}
