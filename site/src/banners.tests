// A banner can be read from either side, and hides nobody.
import ./seats { Device, Seat }
import ./solid/camera { Camera }
import ./solid/geometry { Point, up }
import ./solid/scene { Piece, Scene }
import ./solid/slow_painter { Blot, blots_of, share_at, tone_at }
import ./stage/audience { stage_at }
import ./stage/monday
import ./story/takes { Click, shoot, shoot_presses }
import ./viewpoint { Viewpoint }

// All the pieces of the cloth that bears these words.
fn banner_in(scene: Scene, words: Str) -> List<Piece> {
  lettered = scene.pieces.first_where(
    piece => piece.marks.any(mark => mark is :lettering(_, written, _) and written == words)
  ) else panic("no banner says {words}")
  scene.pieces.filter(piece => piece.center == lettered.center)
}

// How much of a point shows through a banner, between its letters.
fn clearness(banner: [Piece], camera: Camera, point: Point) -> F64 {
  if camera.depth(point) < camera.depth(banner[0].center) { return 1 }

  cloth = blots_of(Scene { pieces: banner }, camera).filter(blot => blot.is_closed)
  1 - share_at(cloth, camera.project(point), _ => true)
}

test "from behind, the Baker shows through Monday's banner" {
  reel = shoot_presses("1234")
  chest = monday.position_of(reel.frame(7000), :baker) + up(1.2)
  camera = Device.laptop.camera(from: Viewpoint { turn: 3.1 })
  expect 0.5 < clearness(banner_in(stage_at(reel, 7000), "MONDAY"), camera, chest) < 1
}

test "from any side, whatever is behind a banner shows through it" (
  clicks: [Click; 4],
  delay: u16,
  seat: Seat,
) {
  reel = shoot(clicks)
  scene = stage_at(reel, reel.length + Int(delay) % 12_000)
  camera = Device.laptop.camera(from: seat.viewpoint())

  for banner in [banner_in(scene, "MONDAY"), banner_in(scene, "TUESDAY")] {
    expect scene.pieces.all(piece => clearness(banner, camera, piece.center) > 0.5)
  }
}

test "a banner's letters face both ways, and stand out from its cloth whatever is behind that" {
  banner = banner_in(stage_at(shoot_presses(""), 0), each("MONDAY", "TUESDAY"))
  camera = Device.laptop.camera(from: Viewpoint { turn: each(0.0, 3.1) })
  middle = camera.project(banner[0].center)
  backdrop = Blot { path: [middle], spread: 100, tone: each(0.0, 1.0) }
  cloth = blots_of(Scene { pieces: banner }, camera).filter(blot => blot.is_closed)
  paper = tone_at([backdrop] + cloth, middle) else panic("the cloth has no tone")

  var legible = 0
  for piece in banner.filter(piece => piece.opacity == 1) {
    for mark in piece.marks {
      :lettering(place, _, ink) = mark else continue
      if place.z.dot(camera.eye - place.origin) > 0 and (ink - paper).abs() > 0.3 { legible += 1 }
    }
  }

  expect legible == 1
}
