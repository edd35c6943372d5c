import ../story/takes { shoot_evenly }
import ./monday

test "the light comes on for an accident, is at each trigger when it's struck, and ends at the spot" {
  reel = shoot_evenly(5, each(300, 15_000))
  expect limelight_in(reel.frame(reel.gags[0].found)) is none
  for gag in reel.gags {
    light = limelight_in(reel.frame(gag.struck())) else panic("it's off")
    expect light.strength == 1.0 and (light.center - rigs.site_of(gag.rig).trigger).length() < 2

    pool = limelight_in(reel.frame(gag.settled()))?.second else panic("the prop is in the dark")
    expect (pool.center - monday.spot_of(gag)).length() < 1 and pool.radius == 1.9
  }

  last = reel.gags[4]
  fading = limelight_in(reel.frame(last.settled() + 200)) else panic("it's off")
  expect (fading.center - monday.spot_of(last)).length() < 2
  expect limelight_in(reel.frame(last.cleared())) is none
}
