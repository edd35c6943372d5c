// Picks things out of the whole stage by their looks, as an audience has to. It never asks the code
// that draws them, so a thing that's restyled needs its row here changed too.
import ../solid/geometry { Point, up }
import ../solid/scene { Mark, Piece, Scene }
import ../story/reel { Reel }
import ./stage

// Each thing is known by one of its pieces: by the corners and the tone of that piece's first mark,
// and by how many marks it has.
pub table Thing | corners: Int | tone: F64 | marks: Int {
  pie | 10 | 0.65 | 12
  fish | 6 | 0.95 | 24
  piano | 4 | 0.17 | 7
  hoop | 17 | 1.0 | 2
  nose | 1 | 0.62 | 1
}

// The thing that plays a prop or a runner.
pub fn thing_called(name: Str) -> Thing {
  Thing.from_name(name) else panic("nobody knows what a {name} looks like")
}

// `corners` has those of all the piece's marks, in the order that they're drawn.
pub data Sighting { middle: Point, corners: List<Point> }

pub fn stage_at(reel: Reel, time: Int) -> Scene { stage.scene_of(reel.frame(time)) }

fn corners_of(mark: Mark) -> List<Point> {
  match mark {
    :face(points, _) | :patch(points, _) | :cord(points, _, _) => points
    :dot(center, _, _) => [center]
    :lettering(_, _, _) | :label(_, _) => []
  }
}

fn tone_of(mark: Mark) -> F64? {
  match mark {
    :face(_, tone) | :patch(_, tone) | :cord(_, _, tone) | :dot(_, _, tone) => tone
    :lettering(_, _, _) | :label(_, _) => none
  }
}

// A piece that's more than half transparent isn't seen.
pub fn looks_like(piece: Piece, thing: Thing) -> Bool {
  piece.opacity >= 0.5
    and piece.marks.size == thing.marks
    and tone_of(piece.marks[0]) == thing.tone
    and corners_of(piece.marks[0]).size == thing.corners
}

pub fn sighting_of(piece: Piece) -> Sighting {
  corners = piece.marks.flat_map(corners_of)
  var total = up(0)
  for corner in corners { total = total + corner }
  Sighting { middle: total / F64(corners.size), corners }
}

pub fn spot(scene: Scene, thing: Thing) -> List<Sighting> {
  var found = List<Sighting>()
  for piece in scene.pieces {
    if looks_like(piece, thing) { found.push(sighting_of(piece)) }
  }

  found
}

pub fn nearest(scene: Scene, thing: Thing, to: Point) -> Sighting {
  spot(scene, thing).min_by(seen => (seen.distance_to(to) * 1e6).to_int_clamped())
    else panic("there's no {thing.name} on the stage")
}

pub fn Sighting.distance_to(self, point: Point) -> F64 { (@middle - point).length() }

// The farthest that any corner is from its place in another sighting of the same kind of thing.
pub fn Sighting.shift_from(self, other: Sighting) -> F64 {
  var most = 0.0
  for i, corner in @corners { most = max(most, (corner - other.corners[i]).length()) }
  most
}
