import vectors { vec2 }
import ./seats { Device, Seat }
import ./solid/geometry { point, up }
import ./solid/scene { Scene }
import ./solid/slow_painter { blots_of, owner_at }
import ./stage/audience { arm_of, nearest, sighting_of, spot, thing_called }
import ./stage/scenery
import ./stage/stage
import ./story/reel { Reel }
import ./story/takes { Click, Move, shoot, shoot_evenly, shoot_moves, shoot_presses }
import ./viewpoint { Viewpoint }

fn citizen_at(frame: Frame, camera: Camera, pixel: Pixel) -> Citizen? {
  if target_at(frame, camera, pixel) is some(:victim(citizen)) { citizen } else { none }
}

test "pointing at a citizen finds them from any side, and pointing at Tuesday finds nobody" {
  frame = Frame { time: each(0, 7000), gags: [] }
  device = each(Device.laptop, Device.phone)
  turn = each(0.0, 1.5, 3.0, 4.5)
  camera = device.camera(from: Viewpoint { turn })
  for citizen in Citizen.all {
    chest = camera.project(monday.position_of(frame, citizen) + up(1.2))
    expect 0 < chest.x < device.width and 0 < chest.y < device.height

    // In this one view, two chests are behind someone else's hat.
    foremost: Citizen = match (device == :phone and turn == 3, frame.time, citizen) {
      (true, 0, :duchess) => :mayor
      (true, 7000, :sailor) => :duchess
      else => citizen
    }

    expect citizen_at(frame, camera, chest) == foremost
  }

  expect citizen_at(frame, camera, camera.project(scenery.tuesday)) is none
}

test "someone who's lying flat can be clicked again" {
  reel = shoot_evenly(6, 0)
  turn = each(0.0, 1.5, 3.0, 4.5)
  camera = Device.laptop.camera(from: Viewpoint { turn })
  for gag in reel.gags {
    pixel = camera.project(monday.spot_of(gag))

    // From the back, the Baker is behind the piano that's on the Constable.
    foremost = if turn == 3 and gag.victim == :baker { Citizen.constable } else { gag.victim }
    expect citizen_at(reel.frame(gag.landed() + 1000), camera, pixel) == foremost
  }
}

test "a click on the Duchess's bonnet finds her, and not the Vicar who's behind it" {
  frame = Frame { time: 2500, gags: [] }
  camera = Device.laptop.camera()
  brim = monday.position_of(frame, :duchess) + point(0, 2.15, -0.5)
  expect citizen_at(frame, camera, camera.project(brim)) == :duchess
}

test "a click on the Mayor's hand finds him when it sticks out from under a pie" {
  reel = shoot_evenly(1, 0)
  camera = Device.laptop.camera()
  hand = monday.spot_of(reel.gags[0]) + point(1.7, 0, -0.6)
  expect citizen_at(reel.frame(2000), camera, camera.project(hand)) == :mayor
}

test "a click on the piano that's on the Mayor finds him, and not the Vicar's hand behind it" {
  var reel = Reel()
  reel.flatten(:vicar)
  reel.flatten(:mayor)
  camera = Device.laptop.camera()
  corner = monday.spot_of(reel.gags[1]) + point(-0.8, 1.3, -0.3)
  expect citizen_at(reel.frame(1500), camera, camera.project(corner)) == :mayor
}

test "a click on the top of the heap that's on the Duchess finds her" {
  reel = shoot_presses("3333")
  camera = Device.laptop.camera()
  top = monday.spot_of(reel.gags[0]) + up(3.4)
  expect citizen_at(reel.frame(3500), camera, camera.project(top)) == :duchess
}

test "a finger may miss someone by a little, but not by a lot" {
  frame = Frame { time: 0, gags: [] }
  camera = Device.phone.camera()
  feet = camera.project(monday.position_of(frame, :sailor))
  expect citizen_at(frame, camera, feet + vec2(0.0, 15.0)) == :sailor
  expect target_at(frame, camera, feet + vec2(0.0, 30.0)) is none
}

// `shown` is in fiftieths of a second after the last click.
test "a click finds someone wherever they're the foremost thing painted, in any pose or view" (
  clicks: [Click; 3],
  shown: u8,
  seat: Seat,
  device: Device,
) {
  set_time_limit(120s)
  reel = shoot(clicks.map(click => Click { ..click, pause: click.pause / 4 }))
  frame = reel.frame(reel.length + Int(shown) * 20)
  camera = device.camera(from: seat.viewpoint())
  blots = blots_of(stage.scene_of(frame), camera)
  for citizen in Citizen.all {
    var figure = Scene {}
    monday.add_citizen(edit figure, frame, heaps.wrecks_in(frame), citizen)
    for piece in (figure.ground + figure.pieces).filter(piece => piece.opacity == 1) {
      seen = sighting_of(piece)
      pixel = camera.project(seen.corners[Int(shown) % seen.corners.size].mix(seen.middle, 0.1))
      if owner_at(blots, pixel) == piece.center {
        expect citizen_at(frame, camera, pixel) == citizen
      }
    }
  }
}

test "in the opening view, a tap finds each runner, each catapult and the prop that's in it" {
  camera = Device.all[each(0..Device.all.size)].camera()
  reel = shoot_evenly(4, 0)
  frame = reel.frame(each(0, 6000))
  scene = stage.scene_of(frame)
  for precaution in all_precautions {
    middles = match precaution {
      :stake(runner) => spot(scene, thing_called(runner.name)).map(seen => seen.middle)
      :sentry(rig) => [nearest(scene, arm_of(rig), rigs.site_of(rig).trigger).middle]
        + frame.gags
          .filter(gag => gag.rig == rig)
          .map(gag => journey.departing(gag, 6000).point(0, 0.5, 0))
    }

    for middle in middles {
      expect target_at(frame, camera, camera.project(middle)) == :precaution(precaution)
    }
  }
}

test "a finger may miss the bucket by a little, and the open sea is nothing" {
  frame = Frame { time: 0, gags: [] }
  camera = Device.phone.camera()
  bucket = camera.project(runners.position_of(frame, :bucket))
  expect target_at(frame, camera, bucket + vec2(0.0, 15.0)) == :precaution(:stake(:bucket))
  expect target_at(frame, camera, camera.project(point(2, 0, 10))) is none
}

test "a click finds a runner or a catapult wherever it's the foremost thing painted, from any side" (
  moves: [Move; 20],
  shown: u8,
  seat: Seat,
) {
  set_time_limit(120s)
  reel = shoot_moves(moves)
  frame = reel.frame(reel.length + Int(shown) * 40)
  camera = Device.phone.camera(from: seat.viewpoint())

  blots = blots_of(stage.scene_of(frame), camera)
  for precaution in all_precautions {
    pieces = shape_for(frame, precaution).pieces.filter(piece => piece.opacity == 1)
    piece = pieces[Int(shown) % pieces.size]
    seen = sighting_of(piece)
    pixel = camera.project(seen.corners[Int(seat.turn) % seen.corners.size].mix(seen.middle, 0.1))
    if owner_at(blots, pixel) == piece.center {
      expect target_at(frame, camera, pixel) == :precaution(precaution)
    }
  }
}

test "a second click is the first over again only on the same precaution, and for half a second" {
  reel = shoot_presses("1")
  camera = Device.phone.camera()
  (running, home) = (reel.frame(8800), reel.frame(14_200))
  goat = camera.project(runners.position_of(running, :goat) + up(0.8))
  barrel = camera.project(runners.position_of(home, :barrel) + up(0.6))
  (pixel, time, hit) = each(
    (goat, 1699, Precaution.stake(:goat)),
    (goat, 1700, Precaution.sentry(:bench)),
    (barrel, 1300, Precaution.stake(:barrel)),
  )

  var clicks = Clicks()
  expect clicks.aim(running, camera, goat, 1200) == :precaution(:stake(:goat))
  expect clicks.aim(home, camera, pixel, time) == :precaution(hit)
}

// A moment of the film, a view of it, and a point on someone or on a runner.
data Glance { moment: u16, turn: u8, whom: u8, height: u8 }

fn Glance.taken_of(self, reel: Reel) -> (Frame, Camera, Pixel) {
  frame = reel.frame(Int(@moment) % 20_000)
  camera = Device.laptop.camera(from: Viewpoint { turn: F64(@turn % 4) * 0.1 })
  feet = Citizen.all.map(citizen => monday.position_of(frame, citizen))
    + [runners.position_of(frame, :goat), runners.position_of(frame, :barrel)]
  (frame, camera, camera.project(feet[Int(@whom) % 8] + up(F64(@height % 8) * 0.25)))
}

test "whatever the picture does meanwhile, a double click hits one thing, and any other what's shown" (
  first: Glance,
  second: Glance,
  pause: u8,
) {
  set_time_limit(120s)
  reel = shoot_presses("127")
  (frame, camera, pixel) = first.taken_of(reel)
  (later_frame, later_camera, elsewhere) = second.taken_of(reel)
  var clicks = Clicks()
  hit = clicks.aim(frame, camera, pixel, 1000)
  expect hit == target_at(frame, camera, pixel)

  for spot in [pixel, pixel + vec2(3.0, -3.0), elsewhere] {
    shown = target_at(later_frame, later_camera, spot)
    is_double = hit is not none and target_at(frame, camera, spot) == hit
    var soon = copy clicks, late = copy clicks
    expect soon.aim(later_frame, later_camera, spot, 1499 - Int(pause))
      == if is_double { hit } else { shown }
    expect late.aim(later_frame, later_camera, spot, 1500 + Int(pause)) == shown
  }
}

test "a click in between doesn't split a double click, and a third doesn't keep the old frame alive" {
  camera = Device.laptop.camera()
  (replayed, end) = (Frame { time: 400, gags: [] }, Frame { time: 12_000, gags: [] })
  baker = camera.project(monday.position_of(replayed, :baker) + up(0.3))
  mayor = camera.project(monday.position_of(end, :mayor) + up(1.2))
  var clicks = Clicks()
  expect clicks.aim(replayed, camera, baker, 0) == :victim(:baker)
  expect clicks.aim(end, camera, mayor, 100) == :victim(:mayor)
  expect [200, 400, 600].map(time => clicks.aim(end, camera, baker, time))
    == [some(:victim(:baker)), some(:victim(:baker)), some(:victim(:sailor))]
}
