import ../story/takes { Click, shoot }
import ./routes

test "a knock-on is set off by debris that has flown from the rig before" (clicks: List<Click>) {
  reel = shoot(clicks)
  for i, gag in reel.gags {
    if not gag.is_knock_on() { continue }

    toss = toss_of(reel.frame(gag.sparked), reel.gags[i - 1])
    if gag.cause.runner is some(runner) {
      expect (toss.at(gag.bolted()) - routes.route(runner, gag, 0)).length() < 1.2
    } else {
      expect (toss.at(gag.struck()) - rigs.site_of(gag.rig).trigger).length() < 0.7
    }
  }
}

test "a later click never turns debris that's already in the air" (clicks: List<Click>) {
  reel = shoot(clicks)
  for gag in reel.gags {
    expect toss_of(reel.frame(gag.thrown()), gag) == toss_of(reel.frame(gag.cleared()), gag)
  }
}
