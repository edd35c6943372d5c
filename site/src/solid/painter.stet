// Paints a scene on a 2D canvas, from the back to the front.
import browser
import math { tau }
import ./camera { Camera }
import ./geometry { Place, Point, point }
import ./scene { Mark, Piece, Scene, black, white }

const sunlight = point(-0.35, 0.8, 0.48)
const grays = List.filled_by(256, level => "rgb({level} {level} {level})")
const font_size = 40.0
const font = `bold 40px Georgia, "Liberation Serif", serif`

pub fn gray(tone: F64) -> Str { grays[(tone * 255).to_int_clamped(0, 255)] }

pub fn paint(pen: CanvasRenderingContext2D, camera: Camera, scene: Scene) {
  pen.save()
  pen.line_join = :round
  pen.line_cap = :round
  pen.text_align = :center
  pen.text_baseline = :middle
  pen.font = font
  for piece in scene.ground { paint_piece(pen, camera, piece) }

  nearness = scene.pieces.map(piece => camera.nearness(piece.center))
  order = List.filled_by(nearness.size, i => i).sorted_by(i => nearness[i])
  for i in order { paint_piece(pen, camera, scene.pieces[i]) }
  pen.restore()
}

fn paint_piece(pen: CanvasRenderingContext2D, camera: Camera, piece: Piece) {
  pen.global_alpha = piece.opacity.clamp(0, 1)
  for mark in piece.marks {
    match mark {
      :face(corners, tone) => paint_face(pen, camera, corners, tone)
      :patch(corners, tone) => fill_polygon(pen, camera, corners, tone)
      :cord(points, width, tone) => paint_cord(pen, camera, points, width, tone)
      :dot(center, radius, tone) => paint_dot(pen, camera, center, radius, tone)
      :lettering(place, words, tone) => paint_lettering(pen, camera, place, words, tone)
      :label(center, words) => paint_label(pen, camera, center, words)
    }
  }
}

fn paint_face(pen: CanvasRenderingContext2D, camera: Camera, corners: [Point], tone: F64) {
  // Using the diagonals copes with a face that narrows to a point.
  normal = (corners[2] - corners[0]).cross(corners[corners.size - 1] - corners[1])
  if normal.dot(camera.eye - corners[0]) <= 0 { return }

  lit = tone * (0.78 + 0.26 * normal.dot(sunlight) / normal.length())
  fill_polygon(pen, camera, corners, lit)

  // Outlines take as long as the rest together, and only clutter a small face.
  if normal.length() < 0.24 { return }
  pen.close_path()
  pen.line_width = 1
  pen.stroke_style = gray(lit * 0.62)
  pen.stroke()
}

fn fill_polygon(pen: CanvasRenderingContext2D, camera: Camera, corners: [Point], tone: F64) {
  trace_path(pen, camera, corners)
  pen.fill_style = gray(tone)
  pen.fill()
}

fn paint_cord(
  pen: CanvasRenderingContext2D,
  camera: Camera,
  points: [Point],
  width: F64,
  tone: F64,
) {
  trace_path(pen, camera, points)
  pen.line_width = width * camera.scale(points[0])
  pen.stroke_style = gray(tone)
  pen.stroke()
}

fn paint_dot(pen: CanvasRenderingContext2D, camera: Camera, center: Point, radius: F64, tone: F64) {
  pixel = camera.project(center)
  pen.begin_path()
  pen.arc(pixel.x, pixel.y, max(0.0, radius) * camera.scale(center), 0, tau)
  pen.fill_style = gray(tone)
  pen.fill()
}

fn paint_lettering(
  pen: CanvasRenderingContext2D,
  camera: Camera,
  place: Place,
  words: Str,
  tone: F64,
) {
  origin = camera.project(place.origin)
  across = (camera.project(place.point(1, 0, 0)) - origin) / font_size
  down = (camera.project(place.point(0, -1, 0)) - origin) / font_size
  if across.cross(down) <= 0 { return }

  pen.save()
  pen.transform(across.x, across.y, down.x, down.y, origin.x, origin.y)
  pen.fill_style = gray(tone)
  pen.fill_text(words, 0, 2)
  pen.restore()
}

fn paint_label(pen: CanvasRenderingContext2D, camera: Camera, center: Point, words: Str) {
  paint_dot(pen, camera, center, 0.31, black)
  paint_dot(pen, camera, center, 0.27, white)
  facing = Place { origin: center, x: camera.right, y: camera.upward, z: -camera.forward }
  paint_lettering(pen, camera, facing.scaled(min(0.46, 0.75 / F64(words.size))), words, black)
}

fn trace_path(pen: CanvasRenderingContext2D, camera: Camera, points: [Point]) {
  pen.begin_path()
  for corner in points {
    pixel = camera.project(corner)
    pen.line_to(pixel.x, pixel.y)
  }
}
