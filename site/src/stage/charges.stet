// The charge at a rig's trigger, which is made by a free runner, a tied one's stake or debris.
import ../solid/geometry { Point, up }
import ../solid/scene { Scene }
import ../story/frame { Frame }
import ../story/gag { Gag }
import ./debris
import ./effects
import ./rigs/rigs
import ./routes
import ./stakes

// Where a gag's charge has got to, from the bolt until it arrives.
pub fn charge_at(frame: Frame, gag: Gag, time: Int) -> Point {
  match gag.cause.runner {
    some(runner) if gag.help.has_stake => stakes.charge_at(runner, gag, time)
    some(runner) => routes.charge_at(runner, gag, time)
    none => debris.toss_into(frame, gag).at(time)
  }
}

// A star flashes on each trigger as it's struck.
pub fn add_blows(edit scene: Scene, frame: Frame) {
  for gag in frame.gags {
    effects.add_knock(
      edit scene,
      rigs.site_of(gag.rig).trigger + up(0.7),
      frame.since(gag.struck()),
    )
  }
}
