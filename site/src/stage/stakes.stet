// A runner that's tied strains at its rope, and yanks out the stake, which flies on in its place.
import math { pi, tau }
import ../solid/geometry { Place, Point, at, heading, point, up }
import ../solid/scene { Scene, black, ring }
import ../story/cast { Runner }
import ../story/frame { Frame, leaving_time }
import ../story/gag { Gag, delay_time }
import ./debris { Toss, bounce_seconds }
import ./effects
import ./motion { during, ease, fall, hop, lob, ramp, wobble }
import ./rigs/rigs
import ./runners { Outing, home_of, homecoming, strike, wake_parts }
import ./scenery { on_tuesday }
import ./sentries

// The seconds after a runner bolts at which its rope first goes taut, the stake gives, and the
// runner comes down in a heap.
const taut = 0.2
const yank = F64(delay_time) / 1000
const splat = yank + 0.45

// The seconds that it takes to drive a stake in, and to pull it up if it's called off.
const driving_seconds = 0.15
const pulling_seconds = F64(leaving_time) / 1000

// Half the length of a stake.
const half = 0.6

// `dash` is how far the rope lets the runner go, and `middle` is the height that it tumbles round.
data Tether { stake: Point, dash: Point, middle: F64 }

table tether_of(runner: Runner) -> Tether {
  :goat   => Tether { stake: on_tuesday(-2.0, 0, -1.85), dash: point(0.8, 0, 0.5), middle: 0.8 }
  :barrel => Tether { stake: on_tuesday(-1.4, 0, 1.9), dash: point(1.1, 0, 0), middle: 0.58 }
  :bucket => Tether { stake: on_tuesday(-5.3, 0, 0.0), dash: point(0.9, 1.3, -0.2), middle: 0.28 }
}

// `away` is the seconds since it bolted. It kicks up all its dust on the spot.
pub fn outing_of(runner: Runner, away: F64) -> Outing {
  wake = wake_parts.map(part => pratfall(runner, strike * part).origin * point(1, 0, 1))
  Outing { place: pratfall(runner, away), strained: away, wake }
}

// The charge stays with the runner until the stake gives.
pub fn charge_at(runner: Runner, gag: Gag, time: Int) -> Point {
  if time < gag.loosed() { home_of(runner) + up(0.7) } else { toss_of(runner, gag).at(time) }
}

// A flying stake shows through its runner, which mustn't hide what the stake hits either.
pub fn cast(edit scene: Scene, take body: Scene, take tether: Scene, gag: Gag, time: Int) {
  scene.cast(body, is_featured: time < gag.loosed() + 900)
  scene.cast(tether, is_starring: gag.loosed() <= time)
}

// Where a tied runner is, `away` seconds after it bolts. The rope jerks it over backward, it lunges
// again, and when the stake gives it goes head over heels and is squashed flat.
fn pratfall(runner: Runner, away: F64) -> Place {
  Tether { dash, middle, .. } = tether_of(runner)
  jerk = hop(away, taut, 0.6)
  outward = ramp(away, 0, taut) - 0.5 * jerk + 0.4 * ramp(away, yank, splat)
  reach = outward * (1 - ease(away, 2.6, homecoming))
  height = dash.y * reach * (1 - fall(away, yank, splat)) + 0.4 * jerk + hop(away, yank, splat)
  squash = 0.55 * (ramp(away, splat, splat + 0.08) - ease(away, 2.2, 2.4))
    + 0.3 * wobble(away, 2.4, 3.0, 3)

  // A barrel has no feet to dig in, so it spins on the spot.
  wheelspin = if runner == :barrel { 2 * tau * ramp(away, 0, yank) } else { 0.0 }
  tremble = 0.12 * (away * 45).sin() * during(away, 0.55, yank + 0.1)
  at(home_of(runner) + point(dash.x * reach, height, dash.z * reach))
    .turned(pi / 2 + (heading(up(0), dash) - pi / 2) * during(away, 0, homecoming))
    .stretched(1 + squash / 2, 1 - squash, 1)
    .moved(0, middle, 0)
    .tipped(wheelspin + tremble - 1.1 * jerk + tau * ramp(away, yank, splat))
    .moved(0, -middle, 0)
}

// A runner sees stars while it's flat.
pub fn add_daze(edit scene: Scene, outing: Outing) {
  if splat < outing.strained < splat + 0.9 {
    effects.add_daze(edit scene, outing.place.origin + up(1.2), outing.strained)
  }
}

fn toss_of(runner: Runner, gag: Gag) -> Toss {
  from = tether_of(runner).stake + up(half)
  trigger = rigs.site_of(gag.rig).trigger + up(half)
  to = if gag.help.has_sentry {
    sentries.barrier(gag.rig, from, 0.95) + up(1.3)
  } else {
    trigger + (from - trigger).normalize_or_zero() * 0.3
  }

  debris.repelled(from, to, gag.loosed(), gag.arrived())
}

// Draws whatever stake and rope a runner has. `body` is where the runner stands.
pub fn add_tether(edit scene: Scene, frame: Frame, runner: Runner, body: Place) {
  gag = runners.errand(frame, runner)
  if gag is some(errand) and errand.help.has_stake {
    if frame.time < errand.loosed() {
      add_tied(edit scene, frame, runner, body, frame.since(errand.bolted()))
    } else {
      add_loosed(edit scene, frame, runner, body, errand)
    }
  } else if frame.has(:stake(runner)) {
    add_tied(edit scene, frame, runner, body, 0)
  }
}

fn add_tied(edit scene: Scene, frame: Frame, runner: Runner, body: Place, away: F64) {
  stake = tether_of(runner).stake
  age = frame.since_taken(:stake(runner))
  called_off = frame.since_called_off(:stake(runner))
  pulled = ramp(called_off, 0, pulling_seconds)

  // Each tug bends it further over, and draws it further out of the ground.
  tugs = 0.3 * hop(away, taut, 0.6) + 0.5 * ramp(away, 0.6, yank)
  height = 3 * (1 - fall(age, 0, driving_seconds) + ease(pulled, 0, 1))
  place = at(stake + up(height + half - 0.2 * (1 - ramp(away, 0.6, yank))))
    .turned(heading(stake, body.origin))
    .tipped(tugs + 0.15 * wobble(age, driving_seconds, 0.8, 5))
  add_stake(edit scene, place.scaled(1 - pulled.powi(4)))
  scene.shadow(stake, 0.35 * (1 - pulled))
  effects.add_dust(edit scene, stake, age - driving_seconds, 0.7)

  // A stake that's pulled up whisks its rope off the runner.
  (knot, whisked) = (place.point(0, 0.3, 0), ramp(pulled, 0, 0.6))
  if whisked == 1 { return }

  loop_points = ring(girdle_of(runner, body), 1, 8).map(corner => corner.mix(knot, whisked))
  for i, corner in loop_points { add_rope(edit scene, [corner, loop_points[(i + 1) % 8]]) }

  end = girdle_of(runner, body).origin.mix(knot, whisked)
  sag = 0.4 * (1 - ramp(away, 0, taut) + hop(away, taut, 0.6)) + 0.1 * (away * 60).sin()
  for link in 0..6 {
    add_rope(edit scene, [link, link + 1].map(step => lob(knot, end, -sag, F64(step) / 7)))
  }
}

// The loop of rope goes round this place's y, one unit from it.
fn girdle_of(runner: Runner, body: Place) -> Place {
  match runner {
    :goat => body.moved(0, 0.8, 0).tipped(pi / 2).scaled(0.42)
    :barrel => body.moved(0, 0.58, 0).rolled(pi / 2).scaled(0.66)
    :bucket => body.moved(0, 0.35, 0).scaled(0.42)
  }
}

fn add_loosed(edit scene: Scene, frame: Frame, runner: Runner, body: Place, gag: Gag) {
  toss = toss_of(runner, gag)
  (flown, age) = (frame.since(toss.leaves), frame.since(toss.arrives))
  course = heading(toss.from, toss.to)
  effects.add_dust(edit scene, tether_of(runner).stake, flown, 1.1)
  debris.add_tail(edit scene, frame, toss)
  if age < 0 {
    add_stake(edit scene, at(toss.at(frame.time)).turned(course).tipped(0.5 + 9 * flown))
    scene.shadow(toss.at(frame.time), 0.35)

    // The rope slips off the runner, and streams out behind.
    slipped = ease(flown, 0, 0.3)
    add_rope(edit scene, List.filled_by(7, i => {
      wake = toss.at(max(toss.leaves, frame.time - 35 * i))
      ripple = up(0.03 * F64(i) * (flown * 25 - F64(i)).sin())
      (wake + ripple).mix(girdle_of(runner, body).origin, F64(i) / 6 * (1 - slipped))
    }))
  } else if age < bounce_seconds {
    part = age / bounce_seconds
    spun = at(toss.bouncing(part)).turned(course).tipped(0.5 + 9 * (flown - 2 * age))
    add_stake(edit scene, spun.scaled(1 - part.powi(4)))
  }
}

// It's half black and half white, so that it shows against anything.
fn add_stake(edit scene: Scene, middle: Place) {
  scene.lathe(middle, [(-half, 0.03), (-0.15, 0.17), (half, 0.2)], 1.2, sides: 5)
  scene.lathe(middle, [(0.15, 0.21), (half + 0.04, 0.28)], black, sides: 5)
}

fn add_rope(edit scene: Scene, points: [Point]) { scene.cord(points, 0.09, 0.1) }
