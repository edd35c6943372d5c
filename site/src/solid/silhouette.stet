// How near a pixel is to the part of the screen that a piece covers.
import ./camera { Camera, Pixel }
import ./geometry { Point }
import ./scene { Piece }

// In pixels. It's 0 for a pixel that's on the piece.
pub fn distance_to(piece: Piece, camera: Camera, pixel: Pixel) -> F64 {
  var least = F64.infinity()
  for mark in piece.marks {
    distance = match mark {
      :face(corners, _) | :patch(corners, _) => distance_to_polygon(corners, camera, pixel)
      :cord(points, width, _) => distance_to_cord(points, width, camera, pixel)
      :dot(center, radius, _) => distance_to_cord([center], 2 * radius, camera, pixel)
      :lettering(_, _, _) => continue
    }

    least = min(least, distance)
  }

  least
}

fn distance_to_polygon(corners: [Point], camera: Camera, pixel: Pixel) -> F64 {
  outline = (corners + [corners[0]]).map(corner => camera.project(corner) - pixel)

  // From inside, every edge goes round the same way.
  turns = List.filled_by(corners.size, i => outline[i].cross(outline[i + 1]))
  if turns.all(turn => turn > 0) or turns.all(turn => turn < 0) { 0.0 } else { nearest_on(outline) }
}

fn distance_to_cord(points: [Point], width: F64, camera: Camera, pixel: Pixel) -> F64 {
  path = points.map(at => camera.project(at) - pixel)
  max(0.0, nearest_on(path) - width / 2 * camera.scale(points[0]))
}

// How near a path comes to (0, 0).
pub fn nearest_on(path: [Pixel]) -> F64 {
  var least = path[0].length()
  for i in 1..path.size {
    edge = path[i] - path[i - 1]
    along = edge.normalize() else continue
    nearest = path[i - 1] + along * (-path[i - 1].dot(along)).clamp(0, edge.length())
    least = min(least, nearest.length())
  }

  least
}
