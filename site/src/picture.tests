// What the page really paints, in Chromium, against a model that's given the same clicks.
import test_tabs { BrowserTab, wait }
import vectors { vec2 }
import ./solid/camera { Camera, Pixel }
import ./solid/slow_painter { blots_of_callout, exposures_of, tone_at }
import ./story/reel { Reel }
import ./story/cast { Citizen }
import ./theater { canvas, film_time, open_theater, stop_at }

with test_tabs

// A gray goes from 0 to 255.
data Sample { pixel: Pixel, gray: F64 }

// A tone under the limelight. It's none at the light's soft edge.
fn lit(tone: F64, frame: Frame, camera: Camera, pixel: Pixel) -> F64? {
  light = limelight.limelight_in(frame) else return tone
  if light.second is some(pool) {
    past_edge =
      (pixel - camera.project(pool.center)).length() - pool.radius * camera.scale(pool.center)
    if past_edge < -1.5 { return tone }
    if past_edge < 1.5 { return none }
  }

  distance = (pixel - camera.project(light.center)).length() / camera.scale(light.center)
  if distance < 3 { return tone + (1 - tone) * 0.06 * light.strength }
  if distance < 3.7 { return none }
  tone * (1 - 0.25 * light.strength)
}

// What the canvas should show at the center of each piece, wherever the model can tell.
fn samples_of(frame: Frame, camera: Camera, size: Pixel) -> List<Sample> {
  var scene = stage.scene_of(frame)
  layout = callouts.lay_out(scene, camera, size)
  scene.featured.extend(layout.hidden)
  exposures = exposures_of(scene, camera)
  writing = layout.callouts.flat_map(blots_of_callout)
  layers = exposures.map(((blots, weight)) => (blots + writing, weight))
  discs = layout.callouts.filter(callout => callout.opacity == 1).filter_map(callout => {
    // This is beside the digit.
    beside = callout.center + vec2(0.6 * callout.radius, 0.0)
    pixel = vec2(beside.x.floor(), beside.y.floor())
    some(Sample { pixel, gray: 255 * (try lit(1, frame, camera, pixel)) })
  })

  discs + scene.pieces.filter_map(piece => {
    center = camera.project(piece.center)
    pixel = vec2(center.x.floor(), center.y.floor())
    middle = pixel + vec2(0.5, 0.5)
    var exposed = 0.0
    for (blots, weight) in layers { exposed += weight * (try tone_at(blots, middle)) }
    tone = try lit(exposed, frame, camera, middle)
    some(Sample { pixel, gray: 255 * tone })
  })
}

fn error_of(tab: BrowserTab, sample: Sample) -> F64 {
  (F64(tab.color_at(canvas, sample.pixel.x, sample.pixel.y).r) - sample.gray).abs()
}

test "the canvas shows the model's landing, accident and flight, going forward and going back" {
  set_time_limit(300s)
  tab = open_theater()
  var reel = Reel()
  for i, citizen in Citizen.all[..4] {
    reel.extend_to(film_time(tab))
    reel.flatten(citizen)
    tab.press("{i + 1}")
    wait(100ms)
  }

  box = tab.bounding_box(canvas)
  size = vec2(box.width.round(), box.height.round())
  camera = Viewpoint {}.camera(size.x, size.y)
  [pie, piano, fish, _] = reel.gags else panic("there are four gags")
  for moment in [
    pie.bolted() + 100,
    piano.thrown() + 300,
    fish.settled() - 500,
    pie.bolted() + 1100,  // The goat is behind the aldermen.
    pie.thrown() + 600,
    piano.landed(),
  ] {
    stop_at(tab, moment)
    samples = samples_of(reel.frame(film_time(tab)), camera, size)
    expect samples.size > 100
    expect samples.filter(sample => error_of(tab, sample) > 4) == []
  }

  // Old film flickers by 6%, and has a few specks, but it hides nothing.
  tab.set_reduced_motion(false)
  wait(200ms)
  errors = samples_of(reel.frame(film_time(tab)), camera, size).map(sample => error_of(tab, sample))
  expect errors.count(error => error > 20) <= 2
}
