// A slow model of the painter, which needs no canvas and works out one pixel at a time.
import ./callouts { Callout }
import ./camera { Camera, Pixel }
import ./geometry { Point, point }
import ./scene { Mark, Scene }

// A mark as it lies on the screen. Paint spreads `spread` pixels from its path, and fills the path
// if that's closed. Writing has no one tone.
pub data Blot {
  path: List<Pixel>,
  is_closed: Bool = false,
  spread: F64 = 0.0,
  tone: F64?,
  opacity: F64 = 1.0,
  owner: Point = point(0, 0, 0),  // The center of its piece.
}

// From the back to the front.
pub fn blots_of(scene: Scene, camera: Camera) -> List<Blot> {
  standing = scene.pieces.sorted_by(piece => -(camera.depth(piece.center) * 1000).to_int_clamped())
  var blots = List<Blot>()
  for piece in scene.ground + standing {
    for mark in piece.marks {
      blot = blot_of(mark, camera) else continue
      blots.push(Blot { ..blot, opacity: piece.opacity.clamp(0, 1), owner: piece.center })
    }
  }

  blots
}

// Where the pieces of a further exposure are solid, this much of a pixel comes from that.
const second_exposure = 0.6

// The four ways that a scene's exposures can lie on each other, and how much of a pixel each gives.
pub fn exposures_of(scene: Scene, camera: Camera) -> List<(List<Blot>, F64)> {
  first = blots_of(scene, camera)
  second = blots_of(Scene { pieces: scene.featured }, camera)
  third = blots_of(Scene { pieces: scene.starring }, camera)
  (on, off) = (second_exposure, 1 - second_exposure)
  [
    (first, off * off),
    (first + second, on * off),
    (first + third, off * on),
    (first + second + third, on * on),
  ]
}

// A number is writing, and so are its string and its pin.
pub fn blots_of_callout(callout: Callout) -> List<Blot> {
  [
    Blot { path: [callout.pin, callout.center], spread: 0.3 * callout.radius, tone: none },
    Blot { path: [callout.center], spread: callout.radius, tone: none },
  ]
}

fn blot_of(mark: Mark, camera: Camera) -> Blot? {
  match mark {
    :face(corners, tone) => {
      normal = (corners[1] - corners[0]).cross(corners[2] - corners[1]).normalize_or_zero()
      if normal.dot(camera.eye - corners[0]) <= 0 { return none }
      polygon(corners, camera, tone * (0.78 + 0.26 * normal.dot(point(-0.35, 0.8, 0.48))))
    }
    :patch(corners, tone) => polygon(corners, camera, tone)
    :cord(points, width, tone) => stroke(points, camera, width / 2, tone)
    :dot(center, radius, tone) => stroke([center], camera, radius, tone)
    :lettering(place, words, _) => {
      reach = 0.4 * F64(words.size)
      stroke([place.point(-reach, 0, 0), place.point(reach, 0, 0)], camera, place.y.length(), none)
    }
  }
}

fn polygon(corners: [Point], camera: Camera, tone: F64) -> Blot {
  Blot {
    path: (corners + [corners[0]]).map(corner => camera.project(corner)),
    is_closed: true,
    tone,
  }
}

fn stroke(points: [Point], camera: Camera, radius: F64, tone: F64?) -> Blot {
  Blot {
    path: points.map(at => camera.project(at)),
    spread: radius * camera.scale(points[0]),
    tone,
  }
}

// How many pixels inside the blot's edge a pixel is, which is negative outside it.
fn Blot.cover(self, pixel: Pixel) -> F64 {
  var distance = (pixel - @path[0]).length(), is_inside = false
  for i in 1..@path.size {
    (offset, edge) = (pixel - @path[i - 1], @path[i] - @path[i - 1])
    part = (offset.dot(edge) / max(edge.length_squared(), 1e-12)).clamp(0, 1)
    distance = min(distance, (offset - edge * part).length())
    if (offset.y < 0) != (offset.y < edge.y) and offset.x < edge.x * offset.y / edge.y {
      is_inside = not is_inside
    }
  }

  if @is_closed and is_inside { distance } else { @spread - distance }
}

// A face's outline, smoothed by the browser, tints pixels that are up to this far from its corner.
const blur = 2.0

// It's none in the sky, on writing, and near an edge.
pub fn tone_at(blots: [Blot], pixel: Pixel) -> F64? {
  var total = 0.0, clearness = 1.0
  for blot in reverse blots {
    cover = blot.cover(pixel)
    if cover < -blur { continue }
    if cover < blur { return none }

    total += clearness * blot.opacity * (try blot.tone).clamp(0, 1)
    clearness *= 1 - blot.opacity
    if clearness == 0 { return total }
  }

  none
}

// The center of the foremost piece at a pixel, apart from any that's more than half transparent.
pub fn owner_at(blots: [Blot], pixel: Pixel) -> Point? {
  blots.last_where(blot => blot.opacity >= 0.5 and blot.cover(pixel) >= 0)?.owner
}

// How much of a pixel's paint, from 0 to 1, comes from the pieces whose centers are wanted.
pub fn share_at(blots: [Blot], pixel: Pixel, is_wanted: fn(Point) -> Bool) -> F64 {
  var share = 0.0
  for blot in blots {
    if blot.cover(pixel) < 0 { continue }

    share *= 1 - blot.opacity
    if is_wanted(blot.owner) { share += blot.opacity }
  }

  share
}
