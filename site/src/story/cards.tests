import ./takes { Click, shoot, shoot_evenly }

test "one pie gets a complaint, a denial, an excuse and a moral, and no card during its accident" {
  reel = shoot_evenly(1, 0)
  words = [1500, 2000, 5000, 9000, 12_000, 15_000, 18_000].map(
    time => card_in(reel.frame(time))?.words else ""
  )
  expect words == [
    "",
    "This pie has not even been BAKED yet!",
    "Throw a pie? We shall sit on our hands!",
    "",
    "That goat does not speak for the government!",
    "And so both mayors were proved right. Again.",
    "",
  ]
}

test "a card stays up long enough to be read, whatever is clicked meanwhile" (clicks: [Click; 6]) {
  reel = shoot(clicks)
  for gag in reel.gags {
    card = card_in(reel.frame(gag.ordered)) else continue
    expect card_in(reel.frame(card.from)) == card
    expect card_in(reel.frame(card.from + 2500)) == card
  }
}

test "someone has a card up after every throw, before the next one is made" (clicks: List<Click>) {
  reel = shoot(clicks)
  for gag in reel.gags {
    expect card_in(reel.frame(gag.thrown() + 700)) is some(card) and card.speaker is not none
  }
}
