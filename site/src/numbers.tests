// The numbers on the props and the hoops, as they fall on the screen.
import ./solid/camera { Camera, Pixel }
import ./solid/scene { Scene }
import ./stage/audience { stage_at }
import ./story/takes { Click, shoot_hastily, shoot_keys }
import ./viewpoint { Viewpoint }

data Disc { words: Text, center: Pixel, radius: F64 }

fn discs_of(scene: Scene, camera: Camera) -> List<Disc> {
  scene.pieces.flat_map(piece => piece.marks).filter_map(mark => {
    :label(center, words) = mark else return none
    some(Disc { words, center: camera.project(center), radius: 0.31 * camera.scale(center) })
  })
}

fn overlaps(discs: [Disc]) -> List<(Text, Text)> {
  var found = List<(Text, Text)>()
  for i, disc in discs {
    for other in discs[..i] {
      if (disc.center - other.center).length() < disc.radius + other.radius {
        found.push((other.words, disc.words))
      }
    }
  }

  found
}

test "the numbers on a heap of four, on its hoops and on Tuesday can all be read" {
  discs = discs_of(stage_at(shoot_keys([3, 3, 3, 3]), 7000), Viewpoint {}.camera(1280, 684))
  expect discs.size == 12 and overlaps(discs) == []
}

const sizes = [(1280.0, 684.0), (390.0, 520.0), (652.0, 390.0)]

test "with eight props or fewer, no number covers another or leaves the picture, from any side" (
  clicks: [Click; 8],
  victims: u8,
  delay: u16,
  turn: u8,
  pitch: u8,
) {
  set_time_limit(120s)
  reel = shoot_hastily(clicks, Int(victims) % 6 + 1)
  scene = stage_at(reel, reel.length + 250 + Int(delay) % 12_000)
  standpoint = Viewpoint { turn: F64(turn) * 0.4, pitch: 0.15 + 0.1 * F64(pitch % 9) }
  for (width, height) in sizes {
    discs = discs_of(scene, standpoint.camera(width, height))
    expect overlaps(discs) == []
    for disc in discs {
      expect disc.radius <= disc.center.x <= width - disc.radius
      expect disc.radius <= disc.center.y <= height - disc.radius
    }
  }
}
