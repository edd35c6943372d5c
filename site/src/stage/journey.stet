// A prop's journey, from Tuesday's trapdoor to the spot on Monday. There's one arc, and the date
// line cuts it in two. The film shows the Monday part first, since that happened a day earlier.
import math { tau }
import ../solid/geometry { Place, Point, at, point, up }
import ../solid/scene { Scene, Tag, black, ring, white }
import ../story/gag { Gag }
import ./effects
import ./keeper
import ./monday
import ./motion { lob, mix, progress, scatter }
import ./props { Wreck }
import ./rigs/act { act_of }
import ./rigs/rigs
import ./scenery { sea_level }

const arc_height = 6.0
const fade_time = 900

// The path of a prop's middle. A part of it goes from 0 at the rig to 1 at the spot.
pub data Arc { from: Point, to: Point }

pub fn arc_of(gag: Gag) -> Arc {
  middle = up(props.height_of(gag.prop) / 2)
  cradle = rigs.cradle_of(gag.rig, act_of(gag, gag.thrown()))
  Arc { from: cradle + middle, to: monday.spot_of(gag) + middle }
}

pub fn Arc.at(self, part: F64) -> Point { lob(@from, @to, arc_height, part) }

// The part at which the arc crosses the date line.
pub fn Arc.midnight(self) -> F64 { @from.x / (@from.x - @to.x) }

// A prop lands a little askew.
pub fn skew_of(gag: Gag) -> F64 { (scatter(gag.number) - 0.5) * 1.2 }

// It turns two somersaults on the way.
fn in_flight(gag: Gag, part: F64) -> Place {
  at(arc_of(gag).at(part))
    .turned(skew_of(gag) * part)
    .rolled(2 * tau * part)
    .moved(0, -props.height_of(gag.prop) / 2, 0)
}

fn middle_of(gag: Gag, place: Place) -> Point { place.point(0, props.height_of(gag.prop) / 2, 0) }

// The prop as Monday sees it, from the click on.
pub fn arriving(gag: Gag, time: Int) -> Place {
  in_flight(gag, mix(arc_of(gag).midnight(), 1, progress(time, gag.ordered, gag.landed())))
}

// The prop as Tuesday sees it, from when it's found.
pub fn departing(gag: Gag, time: Int) -> Place {
  if time < gag.thrown() { return keeper.prop_place(gag.rig, act_of(gag, time)) }
  in_flight(gag, progress(time, gag.thrown(), gag.settled()))
}

// Whether anything of a gag is left on the stage.
pub fn is_on_stage(gag: Gag, time: Int) -> Bool { time < gag.settled() + fade_time }

// Goes from 1 to 0 as a wreck that has been paid for fades away.
pub fn presence(gag: Gag, time: Int) -> F64 {
  1 - progress(time, gag.settled() + fade_time / 2, gag.settled() + fade_time)
}

pub fn add_journey(edit scene: Scene, gag: Gag, time: Int, wreck: Wreck) {
  // Both islands draw their prop from the one booking.
  claim before props.add_prop(_, drawn) { drawn == gag }
  claim props.add_prop.calls.size == if gag.found <= time < gag.settled() { 2 } else { 1 }

  add_arrival(edit scene, gag, time, wreck)
  if gag.found <= time < gag.settled() { add_departure(edit scene, gag, time) }
}

fn add_arrival(edit scene: Scene, gag: Gag, time: Int, wreck: Wreck) {
  place = arriving(gag, time)
  age = F64(time - gag.landed()) / 1000
  opacity = presence(gag, time)
  if age < 0 {
    props.add_prop(edit scene, gag, place)
  } else {
    props.add_mess(edit scene, gag.prop, place, age, opacity)
    props.add_wreck(edit scene, gag, wreck, place, age, opacity)
  }

  effects.add_dust(edit scene, place.origin, age, 2)

  // As the throw comes down, a second puff picks out its wreck in a heap.
  paid_for = F64(time - gag.settled()) / 1000
  effects.add_dust(edit scene, place.origin, paid_for, 1.5)
  if wreck.position != monday.spot_of(gag) {
    effects.add_dust(edit scene, wreck.position, paid_for, 1.5)
  }

  // A long queue's trails would fill the sky, so each waits for Tuesday to find its prop.
  if age < 3 or gag.found <= time { add_trail(edit scene, gag, time, opacity) }
}

// Once over the line it's in yesterday, so a double exposure shows the rest of the way.
fn add_departure(edit scene: Scene, gag: Gag, time: Int) {
  place = departing(gag, time)
  var prop = Scene {}
  props.add_prop(
    edit prop,
    gag,
    place,
    opacity: if middle_of(gag, place).x > 0 { 1.0 } else { 0.55 },
  )
  scene.cast(prop, is_featured: false, is_starring: act_of(gag, time).is_going_off())
  scene.shadow(place.origin, 0.7)
}

// A striped pole from a float on the date line, which shows where a hoop stands from any side.
fn add_pole(edit scene: Scene, top: Point, opacity: F64) {
  foot = point(0, sea_level, top.z)
  var pole = Scene {}
  pole.lathe(at(foot), [(0.0, 0.32), (0.14, 0.32), (0.5, 0.08)], 1.05, sides: 7)
  pole.cord([foot + up(0.5), top], 0.15, black)
  for stripe in 1..12 by 2 {
    pole.decorate(:cord([stripe, stripe + 1].map(end => foot.mix(top, F64(end) / 12)), 0.08, white))
  }

  for edit piece in pole.pieces { piece.opacity = opacity }
  scene.join(pole)
}

// Dots along as much of the arc as has been flown, and a hoop where it crosses the date line.
fn add_trail(edit scene: Scene, gag: Gag, time: Int, opacity: F64) {
  arc = arc_of(gag)
  arrived = mix(arc.midnight(), 1, progress(time, gag.ordered, gag.landed()))
  departed = progress(time, gag.thrown(), gag.settled())
  for step in 1..48 {
    part = F64(step) / 48
    if part <= departed or arc.midnight() <= part <= arrived {
      scene.dot(arc.at(part), 0.065, white, opacity: opacity)
    }
  }

  hoop = at(arc.at(arc.midnight()))
  rim = ring(hoop.turned(0.5).rolled(tau / 4), 0.85, 16)
  add_pole(edit scene, hoop.point(0, -0.83, 0), opacity)
  scene.add(hoop.origin, [:cord(rim + [rim[0]], 0.08, white)], opacity: opacity)
  scene.tags.push(Tag {
    number: gag.number,
    from: scene.pieces.size - 1,
    to: scene.pieces.size,
    middle: hoop.origin,
    top: hoop.point(0, 0.83, 0),
    waist: rim,
    opacity,
    is_at_rest: true,
    is_hollow: true,
  })
}
