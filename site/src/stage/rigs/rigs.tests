import ../../story/takes { shoot_evenly }
import ./act { ready }

fn centers(rig: Rig, act: Act) -> List<Point> {
  var scene = Scene {}
  add_rig(edit scene, rig, act)
  scene.pieces.map(piece => piece.center)
}

fn looks_same(rig: Rig, one: Act, other: Act) -> Bool {
  (these, those) = (centers(rig, one), centers(rig, other))
  these.size == those.size
    and List.filled_by(these.size, i => (these[i] - those[i]).length()).all(gap => gap < 0.3)
}

fn loaded(struck: F64) -> Act { Act { found: 20, struck } }

test "a rig keeps still until it's struck, moves before it throws, and is put back as it was" {
  rig = Rig.all[each(0..Rig.all.size)]
  expect looks_same(rig, loaded(-5), loaded(-0.01))
  expect not looks_same(rig, loaded(-5), loaded(release - 0.1))
  expect looks_same(rig, idle, loaded(ready))
}

test "the rig that holds a prop is the one that goes off when it's thrown" {
  reel = shoot_evenly(5, 15_000)
  for gag in reel.gags {
    frame = reel.frame(gag.thrown())
    expect Rig.all.filter(rig => current_act(frame, rig) != idle) == [gag.rig]
    expect current_act(frame, gag.rig).struck == release
  }
}
