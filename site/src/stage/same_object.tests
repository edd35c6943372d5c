// Everything that lands is thrown, the same object along an arc that meets the spot. These tests
// look for that in what the whole stage draws.
import ../solid/geometry { Point, point, up }
import ../story/cast { Prop }
import ../story/frame { Frame }
import ../story/takes { Click, shoot, shoot_evenly }
import ./audience { looks_like, nearest, sighting_of, spot, stage_at, thing_called }
import ./heaps
import ./monday
import ./stage

test "the stage has a prop of the right kind for each landing and each throw, and no other" (
  clicks: [Click; 5],
) {
  set_time_limit(120s)
  reel = shoot(clicks)
  for time in 0..reel.gags[4].cleared() + 2000 by 970 {
    scene = stage_at(reel, time)
    for prop in Prop.all {
      gags = reel.gags.filter(gag => gag.prop == prop)
      on_monday = gags.count(gag => gag.ordered < time <= gag.settled())
      on_tuesday = gags.count(gag => gag.found <= time < gag.settled())
      fading = gags.count(gag => gag.settled() < time < gag.settled() + 1000)
      expect 0 <= spot(scene, thing_called(prop.name)).size - on_monday - on_tuesday <= fading
    }
  }
}

// In 36 gags, every prop has a turn in every rig.
test "what's thrown ends up just as what landed was drawn, corner for corner" {
  gap = each(300, 15_000)
  reel = shoot_evenly(36, gap)
  for gag in reel.gags {
    thing = thing_called(gag.prop.name)

    // Props are drawn oldest first, and Tuesday hasn't found this one yet.
    landed = spot(stage_at(reel, gag.landed()), thing).last() else panic("no {thing.name} landed")
    expect landed.distance_to(monday.spot_of(gag)) < 0.9

    thrown = spot(stage_at(reel, gag.settled() - 1), thing)
    wrecks = spot(stage_at(reel, gag.settled()), thing)
    expect thrown.count(seen => seen.shift_from(landed) < 0.03)
      == wrecks.count(seen => seen.shift_from(landed) < 0.03) + 1

    // Only a heap moves the wreck from there.
    expect wrecks.any(wreck => wreck.distance_to(landed.middle) < 0.6)
      or heaps.wrecks_in(reel.frame(gag.settled()))[gag.index()].foot != gag
  }
}

test "a prop is drawn along one parabola from its rig to the spot" {
  reel = shoot_evenly(36, 15_000)
  for gag in reel.gags {
    thing = thing_called(gag.prop.name)
    from = nearest(stage_at(reel, gag.thrown() - 1), thing, point(20, 0, 0)).middle
    to = nearest(stage_at(reel, gag.landed()), thing, monday.spot_of(gag)).middle
    expect to.x < 0 < from.x

    // It somersaults, and not about the middle of the piece that it's known by.
    for step in 0..22 {
      part = F64(step) / 22
      due = from.mix(to, part) + up(24 * part * (1 - part))
      expect nearest(stage_at(reel, gag.thrown() + step * 100), thing, due).distance_to(due) < 0.5
    }
  }
}

test "a prop comes into Monday through its numbered hoop, and is thrown through it just the same" {
  reel = shoot_evenly(12, 15_000)
  for gag in reel.gags {
    thing = thing_called(gag.prop.name)
    entering = nearest(stage_at(reel, gag.ordered + 1), thing, up(0))
    flight = List.filled_by(gag.settled() - gag.thrown(), i => gag.thrown() + i)
    crossing = flight.partition_point(
      time => spot(stage_at(reel, time), thing).any(seen => seen.middle.x > entering.middle.x)
    )

    scene = stage_at(reel, flight[crossing])
    expect nearest(scene, thing, entering.middle).shift_from(entering) < 0.03
    [hoop] = scene.pieces.filter(piece => looks_like(piece, :hoop)) else panic("not one hoop")
    expect entering.distance_to(sighting_of(hoop).middle) < 0.4
    expect scene.tags.filter(tag => scene.pieces[tag.from..tag.to] == [hoop]).map(tag => tag.number)
      == [gag.number]
  }
}

test "someone is drawn standing on the spot, and then pressed into the lawn under the prop" {
  reel = shoot_evenly(18, 15_000)
  for gag in reel.gags {
    (before, after) = (stage_at(reel, gag.landed() - 1), stage_at(reel, gag.landed()))
    [prop] = spot(after, thing_called(gag.prop.name)) else panic("not one prop")
    face = point(prop.middle.x, 1.8, prop.middle.z)
    expect nearest(before, :nose, face).distance_to(face) < 0.6
    expect spot(after, :nose).size == spot(before, :nose).size - 1

    [flat] = after.ground.filter(piece => looks_like(piece, :nose)) else panic("not one victim")
    expect sighting_of(flat).distance_to(face - up(1.8)) < 1.3
  }
}

// Where the labels with a number are pinned, apart from the one on its hoop.
fn labels(frame: Frame, number: Int) -> List<Point> {
  stage.scene_of(frame).tags
    .filter(tag => tag.number == number and not tag.is_hollow)
    .map(tag => tag.top)
}

test "a prop is drawn on Monday, then on Tuesday too, then twice on the spot, and then no more" {
  reel = shoot_evenly(6, each(300, 15_000))
  for gag in reel.gags {
    expect labels(reel.frame(gag.ordered), gag.number).is_empty()
    expect labels(reel.frame(gag.landed()), gag.number).map(label => label.x < 0) == [true]
    expect labels(reel.frame(gag.thrown()), gag.number).map(label => label.x < 0) == [true, false]

    meeting = labels(reel.frame(gag.settled() - 1), gag.number)
    landing = labels(reel.frame(gag.landed()), gag.number)[0]
    is_heaped = heaps.wrecks_in(reel.frame(gag.settled()))[gag.index()].foot != gag
    expect meeting.size == 2 and (landing - meeting[1]).length() < 0.1
    expect is_heaped or (meeting[0] - meeting[1]).length() < 1
    expect labels(reel.frame(gag.cleared()), gag.number).is_empty()
  }
}
