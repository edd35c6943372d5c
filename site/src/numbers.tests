// The numbers on the props and the hoops, as they fall on the screen.
import ./solid/camera { Camera, Pixel }
import ./solid/scene { Scene }
import ./stage/audience { stage_at }
import ./story/takes { shoot_keys }
import ./viewpoint { Viewpoint }

data Disc { words: Text, center: Pixel, radius: F64 }

fn discs_of(scene: Scene, camera: Camera) -> List<Disc> {
  scene.pieces.flat_map(piece => piece.marks).filter_map(mark => {
    :label(center, words) = mark else return none
    some(Disc { words, center: camera.project(center), radius: 0.31 * camera.scale(center) })
  })
}

fn overlaps(discs: [Disc]) -> List<(Text, Text)> {
  var found = List<(Text, Text)>()
  for i, disc in discs {
    for other in discs[..i] {
      if (disc.center - other.center).length() < disc.radius + other.radius {
        found.push((other.words, disc.words))
      }
    }
  }

  found
}

test "the numbers on a heap of four, on its hoops and on Tuesday can all be read" {
  discs = discs_of(stage_at(shoot_keys([3, 3, 3, 3]), 7000), Viewpoint {}.camera(1280, 684))
  expect discs.size == 12 and overlaps(discs) == []
}
