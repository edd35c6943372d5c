// Lays a scene's numbers out on the screen. Each is a disc on a string, which is pinned to its
// thing.
import math { tau }
import vectors { vec2 }
import ./camera { Camera, Pixel }
import ./scene { Piece, Scene, Tag }
import ./silhouette

// In the stage's units.
const disc_radius = 0.31
const string_length = 0.65
const pin_margin = 0.12

// Only this many of the lowest numbers are kept apart. There's no room for hundreds.
const numbers_kept_apart = 8

// A disc tries these turns of its string, in twelfths of a circle, and then a longer string.
const swings = [0, 1, -1, 2, -2, 3, -3, 4, -4, 5, -5, 6]
const stretches = [1.0, 1.6, 2.2, 2.8, 3.4, 4.0, 4.6, 5.2]

pub data Callout { number: Int, pin: Pixel, center: Pixel, radius: F64, opacity: F64 }

// Callouts are painted in order. `hidden` has the pieces of each thing that's wholly behind others
// with numbers, and so needs a second exposure if its number isn't to be taken for theirs.
pub data Layout { callouts: List<Callout>, hidden: List<Piece> }

// `size` is that of the picture.
pub fn lay_out(scene: Scene, camera: Camera, size: Pixel) -> Layout {
  lowest = scene.tags.map(tag => tag.number).min() else 0
  is_kept_apart = scene.tags.map(tag => tag.number < lowest + numbers_kept_apart)
  var tags = List<Tag>(), others = List<Callout>()
  for i, tag in scene.tags {
    if is_kept_apart[i] {
      tags.push(tag)
    } else {
      others.push(callout_at(tag, camera, pins_of(tag, camera)[1]))
    }
  }

  // What's on the move gives way to what isn't.
  tags.sort_by(tag => not tag.is_at_rest)
  var wanted = List<Callout>(), hidden = List<Piece>(), busy = List<Pixel>()
  for tag in tags {
    var pins = pins_of(tag, camera)
    if pins.any(pin => is_inside(pin, 0, size)) { pins.retain(pin => is_inside(pin, 0, size)) }

    rivals = rivals_of(tag, tags, scene, camera)
    clear = pins.first_where(
      pin => rivals.all(
        rival => silhouette.distance_to(rival, camera, pin) > pin_margin * camera.scale(tag.middle)
      )
    )

    if clear is none { hidden.extend(scene.pieces[tag.from..tag.to]) }
    wanted.push(callout_at(tag, camera, clear else pins[0]))
    if tag.is_at_rest { busy.extend(pins + [camera.project(tag.middle)]) }
  }

  Layout { callouts: others + spread_out(wanted, busy, size), hidden }
}

// Where a pin could go, best first: at the top, and then round the waist from the left.
fn pins_of(tag: Tag, camera: Camera) -> List<Pixel> {
  waist = tag.waist.map(point => camera.project(point))
  [camera.project(tag.top)] + waist.sorted_by(pixel => (pixel.x * 100).to_int_clamped())
}

// The pieces of other numbered things that a pin on this one could seem to be stuck in.
fn rivals_of(tag: Tag, tags: [Tag], scene: Scene, camera: Camera) -> List<Piece> {
  back = scene.pieces[tag.from..tag.to].map(piece => camera.nearness(piece.center)).min() else 0
  var rivals = List<Piece>()
  for other in tags {
    gap = (camera.project(other.middle) - camera.project(tag.middle)).length()
    if other.from == tag.from or other.opacity < 1 or gap > 3.5 * camera.scale(tag.middle) {
      continue
    }

    for piece in scene.pieces[other.from..other.to] {
      if camera.nearness(piece.center) >= back or (tag.is_hollow and other.is_hollow) {
        rivals.push(piece)
      }
    }
  }

  rivals
}

// The string leads straight out from the thing.
fn callout_at(tag: Tag, camera: Camera, pin: Pixel) -> Callout {
  scale = camera.scale(tag.middle)
  outward = (pin - camera.project(tag.middle)).normalize() else vec2(0.0, -1.0)
  Callout {
    number: tag.number,
    pin,
    center: pin + outward * (string_length * scale),
    radius: disc_radius * scale,
    opacity: tag.opacity,
  }
}

fn Callout.touches(self, other: Callout) -> Bool {
  (@center - other.center).length() < 1.1 * (@radius + other.radius)
}

// Moves each disc as little as it takes to be clear of those before it. `busy` has points that it
// should keep off, if it can.
fn spread_out(wanted: [Callout], busy: [Pixel], size: Pixel) -> List<Callout> {
  claim result.size == wanted.size
  claim every i, callout in result {
    identical(callout, Callout { ..wanted[i], center: callout.center })
  }

  claim every later in 0..result.size {
    every earlier in 0..later { not result[later].touches(result[earlier]) }
  }

  pins = wanted.map(callout => callout.pin)
  var placed = List<Callout>()
  for callout in wanted {
    var moved = Callout { ..callout, center: room_for(callout, placed, pins, busy, size) }

    // A picture can be too small to have any room.
    while placed.any(other => moved.touches(other)) { moved.center.y -= moved.radius }
    placed.push(moved)
  }

  placed
}

// A place that covers no disc or pin, and is in the picture unless the thing isn't. At best it's
// also on nothing busy, and tangles with no string.
fn room_for(
  wanted: Callout,
  placed: [Callout],
  pins: [Pixel],
  busy: [Pixel],
  size: Pixel,
) -> Pixel {
  var second_best: Pixel? = none
  for stretch in stretches {
    for swing in swings {
      angle = tau * F64(swing) / 12
      string = (wanted.center - wanted.pin).rotate(vec2(angle.cos(), angle.sin())) * stretch
      callout = Callout { ..wanted, center: wanted.pin + string }
      if placed.any(other => callout.touches(other)) or callout.covers_any(pins) { continue }
      if is_inside(callout.pin, 0, size) and not is_inside(callout.center, callout.radius, size) {
        continue
      }

      is_tangled = placed.any(other => callout.covers_string(other) or other.covers_string(callout))
      if not is_tangled and not callout.covers_any(busy) { return callout.center }
      if second_best is none { second_best = callout.center }
    }
  }

  second_best else wanted.center
}

fn Callout.covers_any(self, pixels: [Pixel]) -> Bool {
  pixels.any(pixel => (pixel - @center).length() < 1.3 * @radius)
}

fn is_inside(pixel: Pixel, margin: F64, size: Pixel) -> Bool {
  margin <= pixel.x <= size.x - margin and margin <= pixel.y <= size.y - margin
}

fn Callout.covers_string(self, other: Callout) -> Bool {
  silhouette.nearest_on([other.pin - @center, other.center - @center]) < 1.15 * @radius
}
