import ./seats { Device, Seat }
import ./solid/geometry { up }
import ./solid/scene { Scene }
import ./solid/slow_painter { blots_of, exposures_of, owner_at, share_at }
import ./stage/audience { Thing, debris_for, runner_of, stage_at, thing_called }
import ./stage/journey
import ./stage/monday as lawn
import ./stage/rigs/rigs
import ./stage/runners
import ./story/gag { Gag, Help }
import ./story/reel { Reel }
import ./story/takes {
  Click, helped_accidents, lone_accidents, shoot, shoot_evenly, shoot_presses, tangle,
}

fn is_above_cards(device: Device, pixel: Pixel) -> Bool {
  0 < pixel.x < device.width and 0 < pixel.y < device.height - card_room(device.height)
}

test "every trigger and arc is in the picture and above the title cards, from any side" {
  device = Device.all[each(0..Device.all.size)]
  pitch = each(0.15, 0.52, 0.95)
  gags = shoot_evenly(24, 1700).gags
  for step in 0..12 {
    camera = device.camera(from: Viewpoint { turn: F64(step) * 0.52, pitch })
    for gag in gags {
      arc = List.filled_by(21, i => journey.arc_of(gag).at(F64(i) / 20))
      for spot in arc + [rigs.site_of(gag.rig).trigger] {
        pixel = camera.project(spot)
        expect is_above_cards(device, pixel)
      }
    }
  }
}

test "the top of the tallest heap is in the picture, wherever it is and from any side" {
  device = Device.all[each(0..Device.all.size)]
  tops = shoot_evenly(60, 1700).gags.map(gag => lawn.spot_of(gag) + up(6.2))
  for step in 0..72 {
    standpoint = Viewpoint { turn: F64(step / 3) * 0.26, pitch: [0.15, 0.52, 0.95][step % 3] }
    camera = device.camera(from: standpoint)
    expect tops
        .map(top => camera.project(top))
        .filter(pixel => pixel.x < 0 or pixel.x > device.width or pixel.y < 0)
      == []
  }
}

// Something that has to be seen just before `time`, and roughly where to look for it.
data Clue { time: Int, thing: Thing, near: Point, is_tied: Bool = false }

fn clues_to(reel: Reel, gag: Gag) -> List<Clue> {
  spark: Thing = match gag.cause.spark {
    :sneeze => :puff
    :bee => :bee
    :temper => :leg
    :debris => debris_for(reel, gag)
  }

  runner = if gag.cause.runner is none { spark } else { runner_of(gag) }
  trigger = rigs.site_of(gag.rig).trigger
  home = gag.cause.runner.map(runners.home_of) else trigger
  cradle = journey.arc_of(gag).from

  (sparking, source) = match gag.cause {
    // A gust is many puffs, which blow on over the runner after the lowest have gone into it.
    :sneeze_at_goat | :sneeze_at_barrel => (gag.bolted() + 200, home + up(2))
    :debris_on_trigger => (gag.struck() - 1, trigger)
    else => (gag.bolted() - 1, home)
  }

  [
    Clue { time: sparking, thing: spark, near: source },
    Clue { time: gag.struck() - 1, thing: runner, near: trigger },
    Clue { time: gag.bolted(), thing: audience.trigger_of(gag.rig), near: trigger },
    Clue { time: gag.thrown() + 300, thing: thing_called(gag.prop.name), near: cradle },
  ]
}

// Whether at least a quarter of a thing's corners have nothing in front of them.
fn shows(scene: Scene, camera: Camera, clue: Clue) -> Bool {
  seen = audience.nearest(scene, clue.thing, clue.near)
  blots = blots_of(scene, camera)
  bare = seen.corners.count(
    corner => owner_at(blots, camera.project(corner.mix(seen.middle, 0.02))) == seen.center
  )
  seen.distance_to(clue.near) < 6 and bare * 4 >= seen.corners.size
}

// A thing may pass behind someone for a moment, as the paint pot does behind Tuesday's baker.
test "from the opening view, each spark, runner, trigger and prop shows as it does its part" {
  set_time_limit(120s)
  reel = each(lone_accidents(), tangle())
  device = Device.all[each(0..Device.all.size)]
  camera = device.camera()
  hidden = reel.gags
    .flat_map(gag => clues_to(reel, gag))
    .filter(
      clue => [0, 100, 200, 300].count(ago => shows(stage_at(reel, clue.time - ago), camera, clue))
        < 2
    )
  expect hidden == []
}

test "whatever has a part in an accident stays in the picture and above the cards, from any side" {
  set_time_limit(120s)
  reel = each(lone_accidents(), tangle())
  var places = List<Point>()
  for gag in reel.gags {
    for time in gag.sparked..=gag.thrown() by 200 {
      scene = stage_at(reel, time)
      for thing in clues_to(reel, gag).map(clue => clue.thing) + [:feather, :lantern] {
        for seen in audience.spot(scene, thing) {
          if seen.middle.x > 0 { places.push(seen.middle) }
        }
      }
    }
  }

  for device in Device.all {
    for step in 0..36 {
      camera = device.camera(from: Viewpoint {
        turn: F64(step / 3) * 0.52,
        pitch: [0.15, 0.52, 0.95][step % 3],
      })

      for place in places {
        pixel = camera.project(place)
        expect is_above_cards(device, pixel)
      }
    }
  }
}

// How much of the paint at a thing's middle is its own, after every exposure.
fn share_of(scene: Scene, camera: Camera, clue: Clue) -> F64 {
  seen = audience.nearest(scene, clue.thing, clue.near)

  // The rest of the thing counts too, as does what it hits. A boot or a gust goes with a whole man,
  // and a runner that's tied with its stake.
  reach = if clue.is_tied or clue.thing is :leg | :puff { 2.7 } else { 1.5 }
  exposures_of(scene, camera).sum(
    ((blots, weight)) => weight
      * share_at(blots, camera.project(seen.middle), owner => seen.distance_to(owner) < reach)
  )
}

test "on an upright phone, the bee shows as it stings" {
  reel = shoot_evenly(2, 15_000)
  sting = clues_to(reel, reel.gags[1])[0]
  expect sting.thing == :bee
  expect shows(stage_at(reel, sting.time), Device.phone.camera(), sting)
}

test "on a laptop, the paint pot shows as it strikes the peg, while a pie is carried to the bench" {
  reel = shoot_evenly(40, 1700)
  strike = clues_to(reel, reel.gags[34])[1]
  expect strike.thing == :paint_pot
  expect share_of(stage_at(reel, strike.time), Device.laptop.camera(), strike) > 0.4
}

// The pairings of causes and rigs repeat after 20 gags.
test "whatever makes contact shows as it does, from any side and in any tangle" (
  clicks: [Click; 24],
  watched: u8,
  seat: Seat,
) {
  set_time_limit(120s)
  reel = shoot(clicks)
  camera = Device.laptop.camera(from: seat.steep_viewpoint())

  for clue in clues_to(reel, reel.gags[Int(watched) % 21])[..2] {
    // A gust's clue is for when it has blown on.
    scene = stage_at(reel, if clue.thing == :puff { clue.time - 200 } else { clue.time })
    expect share_of(scene, camera, clue) > 0.4
  }
}

// The links that precautions add: the strain, the yank, the blow, the triumph and the fall.
fn new_links(reel: Reel, gag: Gag) -> List<Clue> {
  site = rigs.site_of(gag.rig)
  target = if gag.help.has_sentry { site.sentry } else { site.trigger }
  var blow = Clue { ..clues_to(reel, gag)[1], time: gag.arrived() - 1, near: target }
  var links = List<Clue>()
  if gag.help.has_stake {
    home = runners.home_of(gag.cause.runner else panic("only a runner can be tied"))
    links.push(Clue { time: gag.bolted() + 700, thing: blow.thing, near: home, is_tied: true })
    links.push(Clue { time: gag.loosed(), thing: :stake, near: home })
    blow.thing = :stake
    links.push(blow)
  }

  if gag.help.has_sentry {
    links.push(blow)
    for time in [gag.arrived() - 1, gag.arrived() + 400, gag.struck() - 1] {
      links.push(Clue { time, thing: :sentry, near: site.sentry })
    }
  }

  links
}

// A thin rope can cross a sentry's middle, so he's judged by all his parts.
fn share_of_sentry(scene: Scene, camera: Camera) -> F64 {
  [sentry] =
    audience.sentries_in(scene).filter(one => scene.featured.has(one.pieces[0])) else return 0
  shares = exposures_of(scene, camera).map(
    ((blots, weight)) => weight * sentry.pieces.sum(
      piece => share_at(
        blots,
        camera.project(piece.center),
        owner => (sentry.middle - owner).length() < 1.5,
      )
    )
  )

  shares.sum() / F64(sentry.pieces.size)
}

fn hidden_links(reel: Reel, gag: Gag, camera: Camera) -> List<Clue> {
  new_links(reel, gag).filter(clue => {
    scene = stage_at(reel, clue.time)
    share = if clue.thing == :sentry {
      share_of_sentry(scene, camera)
    } else {
      share_of(scene, camera, clue)
    }

    share <= 0.4
  })
}

test "a stake that hits a sentry, who falls on the bench's leg, can be followed from behind" {
  reel = shoot_presses("17b7b")
  expect hidden_links(reel, reel.gags[0], Device.laptop.camera(from: Viewpoint { turn: 3.1 })) == []
}

test "each link that a precaution adds shows, and is in the picture, from any side" (
  is_tangled: Bool,
  help: Help,
  watched: u8,
  seat: Seat,
) {
  set_time_limit(120s)
  reel = helped_accidents(is_tangled, help)
  gag = reel.gags[Int(watched) % 20]
  standpoint = seat.viewpoint()
  expect hidden_links(reel, gag, Device.laptop.camera(from: standpoint)) == []
  for time in gag.bolted()..gag.struck() by 200 {
    scene = stage_at(reel, time)
    for seen in audience.spot(scene, :stake) + audience.spot(scene, :sentry) {
      for device in Device.all {
        pixel = device.camera(from: standpoint).project(seen.middle)
        expect is_above_cards(device, pixel)
      }
    }
  }
}
