// A scene is all that's on the stage in one frame, as gray polygons, with no camera yet.
import math { tau }
import ./geometry { Place, Point, point, up }

// A tone is a gray, from 0 for black to 1 for white. One above 1 stays bright in the shade.
pub const black = 0.08
pub const white = 1.0

pub type Mark =
  // Lit, outlined, and seen from its counterclockwise side.
  | face(corners: List<Point>, tone: F64)
  | patch(corners: List<Point>, tone: F64)  // Flat paint, seen from both sides.
  | cord(points: List<Point>, width: F64, tone: F64)
  | dot(center: Point, radius: F64, tone: F64)
  | lettering(place: Place, words: Text, tone: F64)  // One unit high, on the place's x and y.

// A piece's marks are painted in order, and pieces are sorted by their centers.
pub data Piece { center: Point, marks: List<Mark>, opacity: F64 = 1.0 }

// The number of the thing whose pieces go `from` one place in the scene's list up `to` another.
// It's pinned to the thing's top, or if that's covered, to a point round its waist.
pub data Tag {
  number: Int,
  from: Int,
  to: Int,
  middle: Point,
  top: Point,
  waist: List<Point>,
  opacity: F64,
  is_at_rest: Bool,
  is_hollow: Bool = false,
}

// The ground is painted first and in order, since nothing is ever under it. `featured` has those of
// the pieces that show faintly through anything in front of them. `starring` has those that also
// show through the featured ones, which in turn show through them.
pub data Scene {
  ground: List<Piece> = [],
  pieces: List<Piece> = [],
  featured: List<Piece> = [],
  starring: List<Piece> = [],
  tags: List<Tag> = [],
}

pub fn Scene.add(edit self, center: Point, take marks: List<Mark>, opacity: F64 = 1.0) {
  @pieces.push(Piece { center, marks, opacity })
}

pub fn Scene.lay(edit self, take mark: Mark, opacity: F64 = 1.0) {
  @ground.push(Piece { center: up(0), marks: [mark], opacity })
}

// Adds all that's in another scene, with no double exposure.
pub fn Scene.join(edit self, take other: Scene) {
  for tag in other.tags {
    @tags.push(Tag { ..tag, from: tag.from + @pieces.size, to: tag.to + @pieces.size })
  }

  @ground.append(other.ground)
  @pieces.append(other.pieces)
}

// Adds something that has a part in accidents, and is featured or starring while it plays that
// part.
pub fn Scene.cast(
  edit self,
  take actor: Scene,
  is_featured: Bool = true,
  is_starring: Bool = false,
) {
  if is_featured { @featured.extend(actor.pieces) }
  if is_starring { @starring.extend(actor.pieces) }
  @join(actor)
}

// Paints a mark on the piece that was added last.
pub fn Scene.decorate(edit self, take mark: Mark) { @pieces[@pieces.size - 1].marks.push(mark) }

// A box that stands on `place`.
pub fn Scene.block(edit self, place: Place, width: F64, height: F64, depth: F64, tone: F64) {
  (x, z) = (width / 2, depth / 2)
  outline = [(-x, z), (x, z), (x, -z), (-x, -z)]
  rings = [0.0, height].map(y => outline.map(corner => place.point(corner.0, y, corner.1)))
  @add(place.point(0, height / 2, 0), skin(rings, tone))
}

// A solid that's turned round the place's y. Its profile is (height, radius) pairs, going upward.
pub fn Scene.lathe(edit self, place: Place, profile: [(F64, F64)], tone: F64, sides: Int = 6) {
  rings = profile.map(((y, radius)) => ring(place.moved(0, y, 0), radius, sides))
  middle = (profile[0].0 + profile[profile.size - 1].0) / 2
  @add(place.point(0, middle, 0), skin(rings, tone))
}

pub fn Scene.ball(edit self, place: Place, radius: F64, tone: F64) {
  @lathe(place.scaled(radius), [(-1.0, 0.5), (-0.4, 1.0), (0.4, 1.0), (1.0, 0.5)], tone)
}

// A square bar between two points.
pub fn Scene.bar(edit self, from: Point, to: Point, thickness: F64, tone: F64) {
  y = (to - from).normalize() else return
  x = y.cross(point(0.01, 0, 1)).normalize_or_zero()
  place = Place { origin: from, x, y, z: x.cross(y) }
  @block(place, thickness, (to - from).length(), thickness, tone)
}

// A polygon with two sides and no thickness.
pub fn Scene.sheet(edit self, corners: [Point], tone: F64) {
  @add(middle_of(corners), [:face(corners, tone), :face(corners.reversed(), tone)])
}

pub fn Scene.cord(edit self, points: [Point], width: F64, tone: F64) {
  @add(middle_of(points), [:cord(points, width, tone)])
}

pub fn Scene.dot(edit self, center: Point, radius: F64, tone: F64, opacity: F64 = 1.0) {
  @add(center, [:dot(center, radius, tone)], opacity: opacity)
}

pub fn Scene.shadow(edit self, under: Point, radius: F64) {
  @lay(:patch(ring(geometry.at(point(under.x, 0, under.z)), radius, 8), black), opacity: 0.2)
}

// A level polygon round a place, counterclockwise from above, with a flat side to the front.
pub fn ring(place: Place, radius: F64, sides: Int) -> List<Point> {
  List.filled_by(sides, side => {
    angle = tau * (F64(side) + 0.5) / F64(sides)
    place.point(radius * angle.sin(), 0, radius * angle.cos())
  })
}

// An upright rectangle that stands on a place, and faces the way that it does.
pub fn panel(place: Place, width: F64, height: F64) -> List<Point> {
  x = width / 2
  [
    place.point(-x, 0, 0),
    place.point(x, 0, 0),
    place.point(x, height, 0),
    place.point(-x, height, 0),
  ]
}

// The faces that join each ring to the one above it, and close the two ends.
pub fn skin(rings: [List<Point>], tone: F64) -> List<Mark> {
  var faces: List<Mark> = [:face(rings[0].reversed(), tone)]
  for level in 1..rings.size {
    low = rings[level - 1]
    high = rings[level]
    for i in 0..low.size {
      next = (i + 1) % low.size
      faces.push(:face([low[i], low[next], high[next], high[i]], tone))
    }
  }

  faces.push(:face(rings[rings.size - 1], tone))
  faces
}

fn middle_of(points: [Point]) -> Point {
  var total = up(0)
  for corner in points { total = total + corner }
  total / F64(points.size)
}
