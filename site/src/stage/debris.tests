import ../story/takes { Click, shoot, shoot_presses }
import ./audience { follow, nearest, spot, stage_at }
import ./routes

test "a knock-on is set off by debris that has flown from the rig before" (clicks: List<Click>) {
  reel = shoot(clicks)
  for i, gag in reel.gags {
    if not gag.is_knock_on() { continue }

    toss = toss_of(reel.frame(gag.sparked), reel.gags[i - 1])
    if gag.cause.runner is some(runner) {
      expect (toss.at(gag.bolted()) - routes.route(runner, gag, 0)).length() < 1.2
    } else {
      expect (toss.at(gag.struck()) - rigs.site_of(gag.rig).trigger).length() < 0.7
    }
  }
}

test "a later click never turns debris that's already in the air" (clicks: List<Click>) {
  reel = shoot(clicks)
  for gag in reel.gags {
    expect toss_of(reel.frame(gag.thrown()), gag) == toss_of(reel.frame(gag.cleared()), gag)
  }
}

test "debris that has no accident to start falls in the sea, with a ring of spray" {
  reel = shoot_presses("1")
  gag = reel.gags[0]
  expect gag.thrown() == 10_600 and reel.frame(10_600).owed() == 0

  worn = nearest(stage_at(reel, 10_600), :bowler, rigs.site_of(:bench).trigger)
  hat = follow(reel, :bowler, worn, 10_600, 11_700)
  expect hat.middle.y > 0 and hat.distance_to(worn.middle) > 3

  after = stage_at(reel, 11_900)
  expect spot(after, :bowler).all(other => other.distance_to(hat.middle) > 3)
  spray = spot(after, :puff).filter(puff => puff.distance_to(hat.middle) < 3)
  expect spray.size == 9

  // Tuesday's beach ends 8.7 from its middle.
  expect spray.all(puff => puff.middle.y < 0 and puff.middle.z > 8.7)
}
