import ../story/cast { Runner }
import ../story/takes { shoot_evenly }

// How near to a runner's middle the sparks come in this frame.
fn nearest_to(runner: Runner, frame: Frame) -> F64 {
  var scene = Scene {}
  add_sparks(edit scene, frame)
  home = runners.home_of(runner)
  middle = home + up(if runner == :bucket { 0.3 } else { 0.8 })

  var nearest = F64.infinity()
  for piece in scene.pieces { nearest = min(nearest, (piece.center - middle).length()) }
  nearest
}

test "every spark is clear of a runner as its accident begins, and one is at its middle as it bolts" {
  reel = shoot_evenly(4, 15_000)
  expect reel.gags.map(gag => gag.cause) == [:sneeze_at_goat, :sting, :tantrum, :sneeze_at_barrel]
  for gag in reel.gags {
    runner = gag.cause.runner else panic("it has no runner")
    expect nearest_to(runner, reel.frame(gag.sparked)) > 0.7
    expect nearest_to(runner, reel.frame(gag.bolted() - 1)) < 0.7
  }
}
