// Sets the whole stage for one frame of the film.
import ../solid/scene { Scene }
import ../story/frame { Frame }
import ./scenery

pub fn scene_of(frame: Frame) -> Scene {
  var scene = Scene {}
  scenery.add_scenery(edit scene, frame.since(0))
  scene
}
