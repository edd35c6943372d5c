// A banner can be read from either side, and hides nobody.
import ./solid/camera { Camera }
import ./solid/geometry { Point, up }
import ./solid/scene { Piece, Scene }
import ./solid/slow_painter { Blot, blots_of, share_at }
import ./stage/audience { stage_at }
import ./stage/monday
import ./story/takes { shoot_keys }
import ./viewpoint { Viewpoint }

// All the pieces of the cloth that bears these words.
fn banner_in(scene: Scene, words: Str) -> List<Piece> {
  lettered = scene.pieces.first_where(
    piece => piece.marks.any(mark => mark is :lettering(_, written, _) and written == words)
  ) else panic("no banner says {words}")
  scene.pieces.filter(piece => piece.center == lettered.center)
}

// How much of a point shows through a banner, between its letters.
fn clearness(banner: [Piece], camera: Camera, point: Point) -> F64 {
  if camera.depth(point) < camera.depth(banner[0].center) { return 1 }

  cloth = blots_of(Scene { pieces: banner }, camera).filter(blot => blot.is_closed)
  1 - share_at(cloth, camera.project(point), _ => true)
}

test "from behind, the Baker shows through Monday's banner" {
  reel = shoot_keys([1, 2, 3, 4])
  chest = monday.position_of(reel.frame(7000), :baker) + up(1.2)
  camera = Viewpoint { turn: 3.1 }.camera(1280, 684)
  expect 0.5 < clearness(banner_in(stage_at(reel, 7000), "MONDAY"), camera, chest) < 1
}
