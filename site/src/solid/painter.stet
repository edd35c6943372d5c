// Paints a scene on a 2D canvas, from the back to the front.
import browser
import math { tau }
import ./callouts { Callout }
import ./camera { Camera, Pixel }
import ./geometry { Place, Point, point }
import ./scene { Piece, Scene, black, white }

const sunlight = point(-0.35, 0.8, 0.48)
const grays = List.filled_by(256, level => "rgb({level} {level} {level})")
const font_size = 40.0
const font = `bold 40px Georgia, "Liberation Serif", serif`

pub fn gray(tone: F64) -> Str { grays[(tone * 255).to_int_clamped(0, 255)] }

fn prepare(pen: CanvasRenderingContext2D) {
  pen.line_join = :round
  pen.line_cap = :round
  pen.text_align = :center
  pen.text_baseline = :middle
  pen.font = font
}

pub fn paint(pen: CanvasRenderingContext2D, camera: Camera, scene: Scene) {
  pen.save()
  prepare(pen)
  for piece in scene.ground { paint_piece(pen, camera, piece) }

  nearness = scene.pieces.map(piece => camera.nearness(piece.center))
  order = List.filled_by(nearness.size, i => i).sorted_by(i => nearness[i])
  for i in order { paint_piece(pen, camera, scene.pieces[i]) }
  pen.restore()
}

fn paint_piece(pen: CanvasRenderingContext2D, camera: Camera, piece: Piece) {
  pen.global_alpha = piece.opacity.clamp(0, 1)
  for mark in piece.marks {
    match mark {
      :face(corners, tone) => paint_face(pen, camera, corners, tone)
      :patch(corners, tone) => fill_polygon(pen, camera, corners, tone)
      :cord(points, width, tone) => paint_cord(pen, camera, points, width, tone)
      :dot(center, radius, tone) => paint_dot(pen, camera, center, radius, tone)
      :lettering(place, words, tone) => paint_lettering(pen, camera, place, words, tone)
    }
  }
}

fn paint_face(pen: CanvasRenderingContext2D, camera: Camera, corners: [Point], tone: F64) {
  // Using the diagonals copes with a face that narrows to a point.
  normal = (corners[2] - corners[0]).cross(corners[corners.size - 1] - corners[1])
  if normal.dot(camera.eye - corners[0]) <= 0 { return }

  lit = tone * (0.78 + 0.26 * normal.dot(sunlight) / normal.length())
  fill_polygon(pen, camera, corners, lit)

  // Outlines take as long as the rest together, and only clutter a small face.
  if normal.length() < 0.24 { return }
  pen.close_path()
  pen.line_width = 1
  pen.stroke_style = gray(lit * 0.62)
  pen.stroke()
}

fn fill_polygon(pen: CanvasRenderingContext2D, camera: Camera, corners: [Point], tone: F64) {
  trace_path(pen, camera, corners)
  pen.fill_style = gray(tone)
  pen.fill()
}

fn paint_cord(
  pen: CanvasRenderingContext2D,
  camera: Camera,
  points: [Point],
  width: F64,
  tone: F64,
) {
  trace_path(pen, camera, points)
  pen.line_width = width * camera.scale(points[0])
  pen.stroke_style = gray(tone)
  pen.stroke()
}

fn paint_dot(pen: CanvasRenderingContext2D, camera: Camera, center: Point, radius: F64, tone: F64) {
  fill_disc(pen, camera.project(center), max(0.0, radius) * camera.scale(center), tone)
}

fn fill_disc(pen: CanvasRenderingContext2D, center: Pixel, radius: F64, tone: F64) {
  pen.begin_path()
  pen.arc(center.x, center.y, radius, 0, tau)
  pen.fill_style = gray(tone)
  pen.fill()
}

fn paint_lettering(
  pen: CanvasRenderingContext2D,
  camera: Camera,
  place: Place,
  words: Str,
  tone: F64,
) {
  origin = camera.project(place.origin)
  across = (camera.project(place.point(1, 0, 0)) - origin) / font_size
  down = (camera.project(place.point(0, -1, 0)) - origin) / font_size
  if across.cross(down) <= 0 { return }

  pen.save()
  pen.transform(across.x, across.y, down.x, down.y, origin.x, origin.y)

  // An edge in the opposite tone keeps it legible over anything.
  pen.line_width = 3
  pen.stroke_style = gray(1 - tone)
  pen.stroke_text(words, 0, 2)
  pen.fill_style = gray(tone)
  pen.fill_text(words, 0, 2)
  pen.restore()
}

pub fn paint_callouts(pen: CanvasRenderingContext2D, callouts: [Callout]) {
  pen.save()
  prepare(pen)

  // Every string goes under every disc.
  for callout in callouts { paint_string(pen, callout) }
  for callout in callouts { paint_number(pen, callout) }
  pen.restore()
}

// It's black with a white edge, so that it shows on a piano as well as on a pie.
fn paint_string(pen: CanvasRenderingContext2D, callout: Callout) {
  pen.global_alpha = callout.opacity
  for (width, tone) in [(0.28, white), (0.14, black)] {
    pen.begin_path()
    pen.move_to(callout.pin.x, callout.pin.y)
    pen.line_to(callout.center.x, callout.center.y)
    pen.line_width = width * callout.radius
    pen.stroke_style = gray(tone)
    pen.stroke()
    fill_disc(pen, callout.pin, (0.16 + width / 2) * callout.radius, tone)
  }
}

fn paint_number(pen: CanvasRenderingContext2D, callout: Callout) {
  pen.global_alpha = callout.opacity
  fill_disc(pen, callout.center, callout.radius, black)
  fill_disc(pen, callout.center, 0.87 * callout.radius, white)

  words = "{callout.number}"
  scale = min(1.48, 2.42 / F64(words.size)) * callout.radius / font_size
  pen.save()
  pen.transform(scale, 0, 0, scale, callout.center.x, callout.center.y)
  pen.fill_style = gray(black)
  pen.fill_text(words, 0, 2)
  pen.restore()
}

fn trace_path(pen: CanvasRenderingContext2D, camera: Camera, points: [Point]) {
  pen.begin_path()
  for corner in points {
    pixel = camera.project(corner)
    pen.line_to(pixel.x, pixel.y)
  }
}
