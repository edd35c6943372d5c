// Picks things out of the whole stage by their looks, as an audience has to. It never asks the code
// that draws them, so a thing that's restyled needs its row here changed too.
import ../solid/geometry { Point, up }
import ../solid/scene { Mark, Piece, Scene }
import ../story/cast { Rig }
import ../story/gag { Gag }
import ../story/reel { Reel }
import ./rigs/rigs
import ./stage

// Each thing is known by one of its pieces: by the corners and the tone of that piece's first mark,
// and by how many marks it has.
pub table Thing | corners: Int | tone: F64 | marks: Int {
  pie           | 10           | 0.65      | 12
  fish          | 6            | 0.95      | 24
  piano         | 4            | 0.17      | 10
  hoop          | 17           | 1.0       | 1
  pole          | 2            | 0.08      | 7
  float         | 7            | 1.05      | 16
  nose          | 1            | 0.62      | 1
  leg           | 2            | 0.2       | 2
  feather       | 4            | 1.0       | 2
  puff          | 1            | 1.0       | 1
  bee           | 1            | 0.08      | 3
  goat          | 4            | 1.1       | 6
  goat_head     | 4            | 1.1       | 8
  barrel        | 9            | 0.5       | 29
  bucket        | 8            | 0.3       | 11
  bowler        | 6            | 0.12      | 14
  paint_pot     | 6            | 1.0       | 8
  coconut       | 6            | 0.14      | 20
  wheel         | 10           | 0.75      | 15
  bench_leg     | 4            | 0.3       | 6
  ladder        | 4            | 0.22      | 4
  peg           | 4            | 0.2       | 6
  lamp_post     | 3            | 0.15      | 1
  bench_seat    | 4            | 0.55      | 6
  loose_plank   | 4            | 0.5       | 6
  frond         | 3            | 0.36      | 2
  cannon        | 8            | 0.24      | 18
  alderman      | 6            | 0.3       | 17
  workman       | 6            | 1.0       | 17
  trunk         | 5            | 0.5       | 7
  rope          | 2            | 1.0       | 1
  shed_wall     | 4            | 0.62      | 6
  roof          | 3            | 0.36      | 5
  lantern       | 4            | 1.3       | 6
  star          | 11           | 0.08      | 2
  stake         | 5            | 1.2       | 12
  sentry        | 6            | 0.46      | 17
  tether        | 2            | 0.1       | 1
}

// The thing that plays a prop or a runner.
pub fn thing_called(name: Str) -> Thing {
  Thing.from_name(name) else panic("nobody knows what a {name} looks like")
}

pub fn runner_of(gag: Gag) -> Thing {
  thing_called(gag.cause.runner?.name else panic("it has no runner"))
}

pub table trigger_of(rig: Rig) -> Thing {
  :bench  => :bench_leg
  :shed   => :ladder
  :palm   => :peg
  :cannon => :lamp_post
}

// The part of a rig that throws the prop.
pub table arm_of(rig: Rig) -> Thing {
  :bench  => :bench_seat
  :shed   => :loose_plank
  :palm   => :frond
  :cannon => :cannon
}

pub table debris_of(rig: Rig) -> Thing {
  :bench  => :bowler
  :shed   => :paint_pot
  :palm   => :coconut
  :cannon => :wheel
}

// The debris that sets off a knock-on.
pub fn debris_for(reel: Reel, gag: Gag) -> Thing {
  debris_of(gag.previous_in(reel.gags)?.rig else panic("no gag comes before it"))
}

// `corners` has those of all the piece's marks, in the order that they're drawn, and `middle` is
// their average. `center` is the piece's own, by which it's sorted.
pub data Sighting { middle: Point, corners: List<Point>, center: Point }

pub fn stage_at(reel: Reel, time: Int) -> Scene { stage.scene_of(reel.frame(time)) }

fn corners_of(mark: Mark) -> List<Point> {
  match mark {
    :face(points, _) | :patch(points, _) | :cord(points, _, _) => points
    :dot(center, _, _) => [center]
    :lettering(_, _, _) => []
  }
}

fn tone_of(mark: Mark) -> F64? {
  match mark {
    :face(_, tone) | :patch(_, tone) | :cord(_, _, tone) | :dot(_, _, tone) => tone
    :lettering(_, _, _) => none
  }
}

// A piece that's more than half transparent isn't seen, and nor is a speck.
pub fn looks_like(piece: Piece, thing: Thing) -> Bool {
  piece.opacity >= 0.5
    and piece.marks.size == thing.marks
    and tone_of(piece.marks[0]) == thing.tone
    and corners_of(piece.marks[0]).size == thing.corners
    and not (piece.marks[0] is :dot(_, radius, _) and radius < 0.06)
}

pub fn sighting_of(piece: Piece) -> Sighting {
  corners = piece.marks.flat_map(corners_of)
  var total = up(0)
  for corner in corners { total = total + corner }
  Sighting { middle: total / F64(corners.size), corners, center: piece.center }
}

pub fn spot(scene: Scene, thing: Thing) -> List<Sighting> {
  var found = List<Sighting>()
  for piece in scene.pieces {
    if looks_like(piece, thing) { found.push(sighting_of(piece)) }
  }

  found
}

pub fn nearest(scene: Scene, thing: Thing, to: Point) -> Sighting {
  spot(scene, thing).min_by(seen => (seen.distance_to(to) * 1e6).to_int_clamped())
    else panic("there's no {thing.name} on the stage")
}

pub fn only(reel: Reel, thing: Thing, time: Int) -> Sighting {
  [seen] = spot(stage_at(reel, time), thing) else panic("there isn't just one {thing.name}")
  seen
}

pub fn runner_at(reel: Reel, gag: Gag, time: Int) -> Sighting { only(reel, runner_of(gag), time) }

pub fn trigger_at(reel: Reel, gag: Gag, time: Int) -> Sighting {
  nearest(stage_at(reel, time), trigger_of(gag.rig), rigs.site_of(gag.rig).trigger)
}

pub fn Sighting.distance_to(self, point: Point) -> F64 { (@middle - point).length() }

pub fn Sighting.radius(self) -> F64 { @distance_to(@corners[0]) }

// The farthest that any corner is from its place in another sighting of the same kind of thing.
pub fn Sighting.shift_from(self, other: Sighting) -> F64 {
  var most = 0.0
  for i, corner in @corners { most = max(most, (corner - other.corners[i]).length()) }
  most
}

// How near a point is to the line that joins up the corners.
pub fn Sighting.reach_to(self, point: Point) -> F64 {
  var least = (point - @corners[0]).length()
  for i in 1..@corners.size {
    (from, edge) = (@corners[i - 1], @corners[i] - @corners[i - 1])
    part = ((point - from).dot(edge) / max(edge.length_squared(), 1e-12)).clamp(0, 1)
    least = min(least, (point - from - edge * part).length())
  }

  least
}

// The gap between two things, from a corner of either to an edge of the other.
pub fn Sighting.gap_to(self, other: Sighting) -> F64 {
  var least = F64.infinity()
  for corner in other.corners { least = min(least, @reach_to(corner)) }
  for corner in @corners { least = min(least, other.reach_to(corner)) }
  least
}

// Keeps an eye on one thing, which mustn't jump, shrink or vanish, and returns how it ends up.
pub fn follow(reel: Reel, thing: Thing, take first: Sighting, from: Int, to: Int) -> Sighting {
  var seen = first, time = from
  while time != to {
    time += (to - time).clamp(-40, 40)
    next = nearest(stage_at(reel, time), thing, seen.middle)
    if next.distance_to(seen.middle) > 0.7 { panic("the {thing.name} jumps at {time}") }
    if next.radius() < seen.radius() / 2 { panic("the {thing.name} shrinks at {time}") }
    seen = next
  }

  seen
}

// The pieces that things are known by can be this far apart when the things touch, since a goat
// butts with its head and a post has some thickness.
pub const touching = 0.35

// This is a few pixels in a close-up.
pub const graze = 0.1

// How far a point is inside a convex piece. Faces in another tone are only painted on it.
pub fn depth_in(piece: Piece, point: Point) -> F64 {
  :face(_, own_tone) = piece.marks[0] else return 0
  var least = F64.infinity()
  for mark in piece.marks {
    if mark is :face(corners, tone) and tone == own_tone {
      outward = (corners[1] - corners[0]).cross(corners[2] - corners[1]).normalize_or_zero()
      least = min(least, outward.dot(corners[0] - point))
      if least <= 0 { return 0 }
    }
  }

  least
}

// All the pieces of a thing, with points along their edges and at their middles.
pub data Body { thing: Thing, pieces: List<Piece>, points: List<Point>, middle: Point }

pub fn body_of(thing: Thing, pieces: [Piece]) -> Body {
  var points = List<Point>()
  for seen in pieces.map(sighting_of) {
    points.push(seen.middle)
    for i in 1..seen.corners.size {
      for part in [0.0, 0.25, 0.5, 0.75] {
        points.push(seen.corners[i - 1].mix(seen.corners[i], part))
      }
    }
  }

  Body { thing, pieces, points, middle: sighting_of(pieces[0]).middle }
}

// The rest of a prop is drawn straight after the piece that it's known by.
pub fn props_in(scene: Scene) -> List<Body> {
  var found = List<Body>()
  for i, piece in scene.pieces {
    for (thing, count) in [(Thing.pie, 3), (Thing.fish, 3), (Thing.piano, 4)] {
      if looks_like(piece, thing) { found.push(body_of(thing, scene.pieces[i..i + count])) }
    }
  }

  found
}

// A figure's legs are drawn just before its coat, and its arms, head and nose just after.
pub fn figure_at(scene: Scene, thing: Thing, coat: Int) -> Body {
  body_of(thing, scene.pieces[coat..coat + 5] + scene.pieces[coat - 2..coat])
}

pub fn sentries_in(scene: Scene) -> List<Body> {
  var found = List<Body>()
  for i, piece in scene.pieces {
    if looks_like(piece, :sentry) { found.push(figure_at(scene, :sentry, i)) }
  }

  found
}

pub fn Body.gap_to(self, other: Sighting) -> F64 {
  @pieces.map(piece => sighting_of(piece).gap_to(other)).min() else panic("it has no pieces")
}

// How far either of two bodies goes into the other, if this one is moved by `shift`.
pub fn Body.overlap(self, other: Body, shift: Point = up(0)) -> F64 {
  if (@middle - other.middle).length() > 4 { return 0 }

  var most = 0.0
  for piece in other.pieces {
    for point in @points { most = max(most, depth_in(piece, point + shift)) }
  }

  for piece in @pieces {
    for point in other.points { most = max(most, depth_in(piece, point - shift)) }
  }

  most
}
