// The pie, the fish and the piano, whole and wrecked.
import math { pi, tau }
import ../solid/geometry { Place, Point, at, point }
import ../solid/scene { Scene, Tag, black, panel, ring, white }
import ../story/cast { Prop }
import ../story/gag { Gag }
import ./motion { hop, lob, mix, ramp, scatter, wobble }

pub table height_of(prop: Prop) -> F64 {
  :pie   => 0.7
  :fish  => 0.9
  :piano => 1.5
}

// Draws a gag's prop with its number on it, so that anyone can see that it's the same one.
// On Monday's lawn it has a `load`, and one of 1 presses its cherry or its fin flat.
pub fn add_prop(edit scene: Scene, gag: Gag, place: Place, opacity: F64 = 1.0, load: F64? = none) {
  var model = Scene {}
  match gag.prop {
    :pie => add_pie(edit model, place, load else 0.0)
    :fish => add_fish(edit model, place, load else 0.0)
    :piano => add_piano(edit model, place)
  }

  for edit piece in model.pieces { piece.opacity = opacity }
  waist = waist_of(gag.prop, place)
  model.tags.push(Tag {
    number: gag.number,
    from: 0,
    to: model.pieces.size,
    middle: waist.origin,
    top: waist.point(0, 1, 0),
    waist: ring(waist, 1, 10),
    opacity,
    is_at_rest: load is not none,
  })

  scene.join(model)
}

// The middle of a prop, with axes that reach nearly to its outside.
fn waist_of(prop: Prop, place: Place) -> Place {
  match prop {
    :pie => place.moved(0, 0.24, 0).stretched(0.76, 0.3, 0.76)
    :fish => place.moved(0, 0.45, 0).stretched(0.85, 0.42, 0.12)
    :piano => place.moved(0, 0.75, -0.2).stretched(0.8, 0.7, 0.28)
  }
}

fn add_pie(edit scene: Scene, place: Place, load: F64) {
  scene.lathe(place, [(0.0, 0.62), (0.26, 0.88)], 0.65, sides: 10)
  scene.lathe(place, [(0.26, 0.78), (0.48, 0.6), (0.6, 0.2)], 1.15, sides: 10)
  scene.dot(place.point(0, mix(0.7, 0.6, load), 0), 0.14 * (1 - load), black)
}

fn add_fish(edit scene: Scene, place: Place, load: F64) {
  spine = place.moved(0, 0.45, 0)
  profile = [(-0.85, 0.12), (-0.1, 0.5), (0.55, 0.46), (1.1, 0.12)]
  scene.lathe(spine.rolled(pi / 2).stretched(1, 1, 0.6), profile, 0.95)
  for side in [-1.0, 1.0] {
    cheek = spine.moved(-0.62, 0.02, 0.24 * side).turned(if side > 0 { 0.0 } else { pi })
    scene.decorate(:face(panel(cheek, 0.16, 0.16), black))
    scene.decorate(:face(panel(cheek.moved(0.3 * side, -0.28, 0), 0.04, 0.52), 0.3))
  }

  scene.sheet([spine.point(0.75, 0, 0), spine.point(1.4, -0.5, 0), spine.point(1.4, 0.5, 0)], 0.25)
  scene.sheet(
    [
      spine.point(-0.4, 0.45, 0),
      spine.point(0.45, 0.3, 0),
      spine.point(0.2, mix(0.8, 0.5, load), 0),
    ],
    0.25,
  )
}

fn add_piano(edit scene: Scene, place: Place) {
  scene.block(place.moved(0, 0, -0.2), 1.8, 1.5, 0.6, 0.17)
  scene.decorate(:face(panel(place.moved(0, 0.95, 0.1), 0.6, 0.4), white))

  // Pale ribs tell its back from a shadow.
  back = place.turned(pi).moved(0, 0.15, 0.5)
  for x in [-0.6, 0.0, 0.6] {
    scene.decorate(:face(panel(back.moved(x, 0, 0), 0.14, 1.2), white))
  }

  scene.block(place.moved(0, 0.62, 0.35), 1.8, 0.16, 0.5, 0.17)
  keys = place.moved(0, 0.78, 0.58).tipped(-pi / 2)
  scene.decorate(:face(panel(keys, 1.64, 0.46), white))
  for x in [-0.66, -0.48, -0.14, 0.04, 0.22, 0.52, 0.7] {
    scene.decorate(:face(panel(keys.moved(x, 0.2, 0), 0.07, 0.26), black))
  }

  for x in [-0.8, 0.8] {
    scene.cord([place.point(x, 0, 0.5), place.point(x, 0.6, 0.5)], 0.12, black)
  }
}

// How a prop lies once it has landed. Only a heap moves it from its spot.
pub data Wreck {
  foot: Gag,  // The lowest in its heap.
  position: Point,

  // How far it has swerved from there, to let a newcomer in underneath.
  dodge: F64 = 0.0,
  leap: F64 = 0.0,

  squeeze: F64 = 1.0,    // Its height is multiplied by this.
  load: F64 = 0.0,       // Goes to 1 while another prop is on it.
  stillness: F64 = 0.0,  // Goes to 1 in a heap, where a fish doesn't flop or a piano lean.
}

// Draws a prop that landed at `landing`, `age` seconds ago.
pub fn add_wreck(
  edit scene: Scene,
  gag: Gag,
  wreck: Wreck,
  landing: Place,
  age: F64,
  opacity: F64,
) {
  squash = 0.55 * wobble(age, 0, 0.6, 3)
  bounced = Place {
    ..landing,
    origin: wreck.position + point(-wreck.dodge, wreck.leap, 0),
  }.stretched(1 + squash, (1 - squash) * wreck.squeeze, 1 + squash)

  flop = hop(age.floor_mod(1.7), 1.3, 1.7) * (1 - wreck.stillness)
  place = match gag.prop {
    :pie => bounced
    :fish => bounced.moved(0, 0.5 * flop, 0).rolled(0.4 * flop)
    :piano => bounced.rolled(0.2 * ramp(age, 0.5, 0.6) * (1 - wreck.stillness))
  }

  add_prop(edit scene, gag, place, opacity: opacity, load: wreck.load)
}

// The mess that a prop made stays where it landed.
pub fn add_mess(edit scene: Scene, prop: Prop, landing: Place, age: F64, opacity: F64) {
  match prop {
    :pie => add_splash(edit scene, landing, age, white, opacity)
    :fish => add_splash(edit scene, landing, age, 0.5, opacity)
    :piano => add_loose_keys(edit scene, landing, age, opacity)
  }
}

fn add_splash(edit scene: Scene, place: Place, age: F64, tone: F64, opacity: F64) {
  outline = List.filled_by(22, i => {
    reach = if i % 2 == 0 { 0.85 } else { 1.05 + 0.55 * scatter(i) }
    place.turned(tau * F64(i) / 22).point(0, 0, reach * ramp(age, 0, 0.15))
  })

  scene.lay(:patch(outline, tone), opacity: opacity)

  if age > 0.7 { return }
  for i, tip in outline {
    scene.dot(
      lob(place.origin, place.origin.mix(tip, 1.8), 1 + 2 * scatter(i), age / 0.7),
      0.1,
      tone,
    )
  }
}

fn add_loose_keys(edit scene: Scene, place: Place, age: F64, opacity: F64) {
  flown = ramp(age, 0, 0.8)
  for i in 0..10 {
    rest = place.turned(F64(i) * 2.4).point(0, 0, 1 + 0.6 * scatter(i))
    key = at(lob(place.origin, rest, 1.5 + 2 * scatter(i + 20), flown)).turned(F64(i) + 9 * flown)
    ends = [key.point(-0.18, 0, 0), key.point(0.18, 0, 0)]
    scene.add(
      key.origin,
      [:cord(ends, 0.11, if i % 3 == 0 { black } else { white })],
      opacity: opacity,
    )
  }
}
