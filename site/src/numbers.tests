// The numbers on the props and the hoops, as they fall on the screen.
import ./seats { Device, Seat }
import ./solid/callouts { Callout, Layout }
import ./solid/scene { Scene }
import ./solid/slow_painter { blots_of, owner_at }
import ./stage/audience { stage_at }
import ./story/takes { Click, shoot_evenly, shoot_hastily, shoot_presses }
import ./viewpoint { Viewpoint }

fn layout_of(scene: Scene, standpoint: Viewpoint, device: Device) -> Layout {
  callouts.lay_out(scene, device.camera(from: standpoint), device.size())
}

fn overlaps(discs: [Callout]) -> List<(Int, Int)> {
  var found = List<(Int, Int)>()
  for i, disc in discs {
    for other in discs[..i] {
      if (disc.center - other.center).length() < disc.radius + other.radius {
        found.push((other.number, disc.number))
      }
    }
  }

  found
}

test "the numbers on a heap of four, on its hoops and on Tuesday can all be read" {
  discs = layout_of(stage_at(shoot_presses("3333"), 7000), Viewpoint {}, :laptop).callouts
  expect discs.size == 12 and overlaps(discs) == []
}

test "with eight props or fewer, no number covers another or leaves the picture, from any side" (
  clicks: [Click; 8],
  victims: u8,
  delay: u16,
  seat: Seat,
) {
  set_time_limit(120s)
  reel = shoot_hastily(clicks, Int(victims) % 6 + 1)
  scene = stage_at(reel, reel.length + 250 + Int(delay) % 12_000)
  standpoint = seat.viewpoint()
  for device in Device.all {
    discs = layout_of(scene, standpoint, device).callouts
    expect discs.size == scene.tags.size and overlaps(discs) == []
    for disc in discs {
      // The top of a tall heap can leave the picture as it dodges, and takes its number with it.
      is_outside = disc.pin.y < 0 or not (0 <= disc.pin.x <= device.width)
      if is_outside and Int(delay) % 12_000 < 500 { continue }

      expect disc.radius <= disc.center.x <= device.width - disc.radius
      expect disc.radius <= disc.center.y <= device.height - disc.radius
    }
  }
}

test "a number is pinned where its own prop or hoop shows, and no other number covers the pin" (
  clicks: [Click; 8],
  victims: u8,
  delay: u16,
  seat: Seat,
) {
  set_time_limit(120s)
  reel = shoot_hastily(clicks, Int(victims) % 6 + 1)
  scene = stage_at(reel, reel.length + 900 + Int(delay) % 12_000)
  standpoint = seat.viewpoint()
  camera = Device.laptop.camera(from: standpoint)
  layout = layout_of(scene, standpoint, :laptop)
  solid = scene.tags.filter(tag => tag.opacity == 1)
  numbered =
    blots_of(Scene { pieces: solid.flat_map(tag => scene.pieces[tag.from..tag.to]) }, camera)
  for callout in layout.callouts.filter(callout => callout.opacity == 1) {
    own = solid
      .filter(tag => tag.number == callout.number)
      .flat_map(tag => scene.pieces[tag.from..tag.to])
    exposed = blots_of(Scene { pieces: own.filter(piece => layout.hidden.has(piece)) }, camera)
    expect own.any(piece => owner_at(numbered + exposed, callout.pin) == piece.center)
    expect layout.callouts.all(other => (other.center - callout.pin).length() > other.radius)
  }
}

test "with forty props, every one has its number, and the oldest eight are kept apart" {
  scene = stage_at(shoot_evenly(40, 50), 3400)
  discs = layout_of(scene, Viewpoint {}, :laptop).callouts
  expect Set.of(discs.map(disc => disc.number)).size == 40
  expect overlaps(discs.filter(disc => disc.number <= 8)) == []
}
