// Sets the whole stage for one frame of the film.
import ../solid/scene { Scene }
import ../story/cast { Citizen, Rig }
import ../story/frame { Frame }
import ./debris
import ./journey
import ./keeper
import ./monday
import ./rigs/rigs
import ./runners
import ./scenery
import ./sparks

pub fn scene_of(frame: Frame) -> Scene {
  var scene = Scene {}
  seconds = frame.since(0)
  scenery.add_scenery(edit scene, seconds)
  for rig in Rig.all {
    act = rigs.current_act(frame, rig)
    rigs.add_rig(edit scene, rig, act)
    keeper.add_keeper(edit scene, rig, act, seconds)
  }

  sparks.add_sparks(edit scene, frame)
  runners.add_runners(edit scene, frame)
  for gag in frame.gags {
    debris.add_debris(edit scene, frame, gag)
    if journey.is_on_stage(gag, frame.time) { journey.add_journey(edit scene, gag, frame.time) }
  }

  for citizen in Citizen.all { monday.add_citizen(edit scene, frame, citizen) }
  scene
}
