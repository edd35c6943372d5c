// The four rigs, behind one set of functions.
import ../../solid/geometry { Place, Point, at }
import ../../solid/scene { Scene, white }
import ../../story/cast { Rig }
import ../../story/frame { Frame }
import ../../story/gag { Gag }
import ../../story/reel { Reel }
import ../figure
import ./act { Act, Site, act_of, idle, release }
import ./bench
import ./cannon
import ./palm
import ./shed

pub table site_of(rig: Rig) -> Site {
  :bench  => bench.site
  :shed   => shed.site
  :palm   => palm.site
  :cannon => cannon.site
}

// Where a prop rests in the rig.
pub fn cradle_of(rig: Rig, act: Act) -> Point {
  match rig {
    :bench => bench.cradle(act)
    :shed => shed.cradle(act)
    :palm => palm.cradle(act)
    :cannon => cannon.cradle(act)
  }
}

// Where the rig's debris is until it flies off.
pub fn debris_of(rig: Rig, act: Act) -> Point {
  match rig {
    :bench => bench.debris(act)
    :shed => shed.debris(act)
    :palm => palm.debris(act)
    :cannon => cannon.debris(act)
  }
}

pub fn current_act(frame: Frame, rig: Rig) -> Act {
  user = frame.gags.first_where(gag => gag.rig == rig and gag.found <= frame.time < gag.cleared())
  if user is some(gag) { act_of(gag, frame.time) } else { idle }
}

// However the accidents tangle, a rig keeps time with the prop that it has been given.
pub proof fn acts_for_its_prop(reel: Reel, gag: Gag, time: Size) {
  require reel.gags.has(gag) and gag.found <= time < gag.cleared()
  claim identical(current_act(reel.frame(time), gag.rig), act_of(gag, time))
}

pub fn add_rig(edit scene: Scene, rig: Rig, act: Act) {
  var workings = Scene {}
  match rig {
    :bench => bench.add(edit workings, act)
    :shed => shed.add(edit workings, act)
    :palm => palm.add(edit workings, act)
    :cannon => cannon.add(edit workings, act)
  }

  // A spare takes the place of the debris that flew off. The bench's is drawn by its wearer.
  size = if act.struck < release { 1.0 } else { 1 - act.disarray() }
  if rig != :bench and size > 0 {
    add_debris(edit workings, rig, at(debris_of(rig, act)).scaled(size))
  }

  scene.cast(workings, is_featured: act.is_going_off())
  if rig == :shed { shed.add_building(edit scene, act) }
}

pub fn add_debris(edit scene: Scene, rig: Rig, place: Place) {
  match rig {
    :bench => figure.add_hat(edit scene, place, :bowler, 0.12)
    :shed => scene.lathe(place, [(-0.27, 0.26), (0.27, 0.32)], white)
    :palm => scene.ball(place, 0.32, 0.14)
    :cannon => cannon.add_wheel(edit scene, place)
  }
}
