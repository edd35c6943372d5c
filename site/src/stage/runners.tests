import ../story/takes { Click, shoot }
import ./rigs/rigs

test "a runner leaves home when it's set off, and is touching the trigger when that's struck" (
  clicks: List<Click>,
) {
  reel = shoot(clicks)
  for gag in reel.gags {
    runner = gag.cause.runner else continue
    home = home_of(runner)
    expect errand(reel.frame(gag.bolted() - 1), runner) is none
    expect (position_of(reel.frame(gag.bolted()), runner) - home).length() < 1e-6
    expect (position_of(reel.frame(gag.struck()), runner) - rigs.site_of(gag.rig).trigger).length()
      < 0.76
  }
}
