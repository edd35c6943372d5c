// What starts an accident: a feather and a sneeze, a bee, or the Mayor of Tuesday's temper.
import math { pi, tau }
import ../solid/geometry { Place, Point, at, heading, point, up }
import ../solid/scene { Scene, black, white }
import ../story/cast { Cause, Spark }
import ../story/frame { Frame, not_yet }
import ../story/gag { Gag }
import ../story/reel { Reel }
import ./effects
import ./figure { Pose, add_figure }
import ./motion { during, ease, hop, lob, mix, ramp, scatter }
import ./runners
import ./scenery { on_tuesday }

const sneezer = on_tuesday(-2.9, 0, -0.1)
const mayor = on_tuesday(-6.7, 0, -1.6)
const hive = on_tuesday(-5.3, 0, -5.4)
const rump = on_tuesday(-1.5, 1.0, -1.5)

// Where to look for a spark. Debris keeps moving.
pub fn center_of(spark: Spark) -> Point? {
  match spark {
    :sneeze => sneezer + up(1.8)
    :bee => hive.mix(rump, 0.6) + up(1)
    :temper => mayor + up(1.2)
    :debris => none
  }
}

// The gag that a spark is busy with, if any.
fn business(frame: Frame, spark: Spark) -> Gag? {
  frame.gags.last_where(
    gag => gag.cause.spark == spark and gag.sparked <= frame.time < gag.thrown()
  )
}

// No other accident can call a spark away from the one that it has begun.
pub proof fn attends_to_its_accident(reel: Reel, gag: Gag, time: Size) {
  require reel.gags.has(gag) and gag.sparked <= time < gag.thrown()
  claim business(reel.frame(time), gag.cause.spark) == gag
}

// A spark's clock reads 0 as its runner bolts, and `not_yet` while it has no business.
fn clock(frame: Frame, spark: Spark) -> F64 {
  if business(frame, spark) is some(gag) { frame.since(gag.bolted()) } else { not_yet }
}

fn start_of(cause: Cause) -> F64 { -F64(cause.lead) / 1000 }

pub fn add_sparks(edit scene: Scene, frame: Frame) {
  for spark in Spark.all {
    var actor = Scene {}
    match spark {
      :sneeze => add_sneezer(edit actor, frame)
      :bee => add_bee(edit actor, clock(frame, spark), frame.since(0))
      :temper => add_mayor(edit actor, clock(frame, spark), frame.since(0))
      :debris => continue
    }

    // Once it has done its part, it mustn't hide the runner.
    is_featured =
      business(frame, spark) is some(gag) and gag.sparked < frame.time < gag.bolted() + 700
    scene.cast(actor, is_featured: is_featured)
  }
}

fn add_sneezer(edit scene: Scene, frame: Frame) {
  time = clock(frame, :sneeze)
  target = runners.home_of(business(frame, :sneeze)?.cause.runner else :goat)
  place = at(sneezer).turned(mix(0.5, heading(sneezer, target), during(time, -2.7, 1.6)))

  // He rears back in three gasps, and is then bent double.
  gasps = ease(time, -1.4, -1.2) + ease(time, -0.9, -0.7) + ease(time, -0.45, -0.25)
  blast = ramp(time, -0.15, -0.05)
  lean = mix(-0.2 * gasps, 0.75, blast) * (1 - ease(time, 0.6, 1.2))
  pose = Pose {
    lean,
    spread: lean.abs() * 1.5,
    hat_lift: 1.8 * hop(time, -0.1, 0.9),
    is_shouting: lean != 0,
  }

  add_figure(edit scene, place, :alderman, pose)

  if time > start_of(:sneeze_at_goat) and time < 1 { add_feather(edit scene, place, time) }
  if -0.15 < time < 0.7 { add_gust(edit scene, place, ramp(time, -0.15, 0.7)) }
}

fn add_feather(edit scene: Scene, sneezer_place: Place, time: F64) {
  aloft = 1 - ramp(time, start_of(:sneeze_at_goat), -1.4)
  blown = ramp(time, -0.1, 1)
  sway = (aloft * 3 * pi).sin()
  perch = sneezer_place.point(
    0,
    2.05 + 4 * aloft + 3 * blown,
    0.5 - 0.6 * ramp(time, -1.4, -0.2) + 0.7 * sway + 4 * blown,
  )
  quill = at(perch).rolled(0.3 + 0.6 * sway)
  vane = [
    quill.point(-0.35, 0, 0), quill.point(0.2, 0.2, -0.1), quill.point(0.65, 0.08, 0),
    quill.point(0.2, -0.14, 0.1),
  ]
  shaft = [quill.point(-0.55, 0, 0), quill.point(0.45, 0.05, 0)]
  scene.add(
    perch + up(1),
    [:patch(vane, white), :cord(shaft, 0.035, black)],
    opacity: min(5 - 5 * aloft, 2 - 2 * blown),
  )
}

fn add_gust(edit scene: Scene, sneezer_place: Place, part: F64) {
  for puff in 0..14 {
    ray = sneezer_place.moved(0, 1.3, 1)
      .turned(scatter(puff) - 0.5)
      .tipped(0.8 * scatter(puff + 14) - 0.1)
    scene.dot(
      ray.point(0, 0, part.sqrt() * (0.6 + 0.16 * F64(puff))),
      0.12 + 0.25 * part,
      white,
      opacity: 1 - part,
    )
  }
}

fn bee_position(time: F64, seconds: F64) -> Point {
  circling = at(hive + up(1.2)).turned(seconds * 3).point(0, 0.15 * (seconds * 7).sin(), 0.6)
  out = ramp(time, start_of(:sting), 0) - ease(time, 0, 2)
  loops = point((out * 3 * tau).sin(), (out * 3 * tau).cos(), 0) * hop(out, 0, 1) * 0.7
  lob(circling, rump, 2.2, out) + loops
}

fn add_bee(edit scene: Scene, time: F64, seconds: F64) {
  scene.lathe(
    at(hive),
    [(0.0, 0.55), (0.3, 0.58), (0.6, 0.5), (0.85, 0.34), (1.0, 0.1)],
    0.9,
    sides: 8,
  )
  bee = bee_position(time, seconds)
  scene.dot(bee, 0.17, black)
  for x in [-0.11, 0.11] {
    scene.decorate(:dot(bee + point(x, 0.2 + 0.04 * (seconds * 40).sin(), 0), 0.11, white))
  }

  if start_of(:sting) < time < 0.3 {
    for step in 1..24 {
      ago = F64(step) * 0.04
      scene.dot(bee_position(time - ago, seconds - ago), 0.045, black, opacity: 1 - ago)
    }
  }

  effects.add_knock(edit scene, rump, time)
}

// He hops with rage, turns his back on Monday, and takes it out on the bucket.
fn add_mayor(edit scene: Scene, time: F64, seconds: F64) {
  is_hopping = start_of(:tantrum) < time < -0.8
  height = if is_hopping { 0.8 * hop(time.floor_mod(0.4), 0, 0.4) } else { 0.0 }
  place = at(mayor + up(height)).turned(mix(-1.1, pi / 2, during(time, -0.8, 1.6)))
  kick = 2.8 * ramp(time, -0.1, 0.02) - 1.2 * ease(time, -0.6, -0.2) - 1.6 * ease(time, 0.4, 0.8)
  pose = if is_hopping {
    figure.flailing(seconds)
  } else if -0.8 <= time < 1.6 {
    Pose { kick, lean: -0.25 * kick, spread: 0.5 * kick.abs() }
  } else {
    figure.fuming(seconds + 0.3)
  }

  add_figure(edit scene, place, :tuesday_mayor, pose)
  figure.add_steam(edit scene, place, seconds)
  effects.add_knock(edit scene, place.point(0, 0.4, 0.8), time)
}
