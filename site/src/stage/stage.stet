// Sets the whole stage for one frame of the film.
import ../solid/scene { Scene }
import ../story/cast { Citizen, Rig }
import ../story/frame { Frame }
import ./monday
import ./rigs/rigs
import ./scenery

pub fn scene_of(frame: Frame) -> Scene {
  var scene = Scene {}
  scenery.add_scenery(edit scene, frame.since(0))
  for citizen in Citizen.all { monday.add_citizen(edit scene, frame, citizen) }
  for rig in Rig.all { rigs.add_rig(edit scene, rig, rigs.current_act(frame, rig)) }
  scene
}
