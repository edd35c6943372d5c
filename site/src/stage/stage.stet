// Sets the whole stage for one frame of the film.
import ../solid/scene { Scene }
import ../story/cast { Citizen, Rig }
import ../story/frame { Frame }
import ./charges
import ./debris
import ./heaps
import ./journey
import ./keeper
import ./monday
import ./props
import ./rigs/rigs
import ./runners
import ./scenery
import ./sentries
import ./sparks

pub fn scene_of(frame: Frame) -> Scene {
  // No prop is drawn without a booking, and no booking is left out until its throw has landed.
  claim before props.add_prop(_, drawn) { frame.gags.has(drawn) }
  claim every booked in frame.gags {
    frame.time > booked.settled() or journey.add_journey(_, booked, frame.time) called
  }

  // Every link of an accident is drawn, and from this very frame.
  claim every booked in frame.gags { debris.add_debris(_, frame, booked) called }
  claim sparks.add_sparks(_, frame) called and runners.add_runners(_, frame) called
  claim charges.add_blows(_, frame) called
  claim every catapult: Rig {
    rigs.add_rig(_, catapult, rigs.current_act(frame, catapult)) called
      and sentries.add_sentry(_, frame, catapult) called
  }

  var scene = Scene {}
  seconds = frame.since(0)
  scenery.add_scenery(edit scene, seconds)
  for rig in Rig.all {
    act = rigs.current_act(frame, rig)
    rigs.add_rig(edit scene, rig, act)
    keeper.add_keeper(edit scene, rig, act, seconds)
    sentries.add_sentry(edit scene, frame, rig)
  }

  sparks.add_sparks(edit scene, frame)
  runners.add_runners(edit scene, frame)
  charges.add_blows(edit scene, frame)
  wrecks = heaps.wrecks_in(frame)
  for i, gag in frame.gags {
    debris.add_debris(edit scene, frame, gag)
    if journey.is_on_stage(gag, frame.time) {
      journey.add_journey(edit scene, gag, frame.time, wrecks[i])
    }
  }

  for citizen in Citizen.all { monday.add_citizen(edit scene, frame, wrecks, citizen) }
  scene
}
