import ./solid/geometry { point }
import ./stage/scenery
import ./story/takes { shoot_evenly }
import ./viewpoint { Viewpoint }

test "pointing at a citizen finds them from any side, and pointing at Tuesday finds nobody" {
  frame = Frame { time: each(0, 7000), gags: [] }
  (width, height) = each((1280.0, 560.0), (390.0, 520.0))
  camera = Viewpoint { turn: each(0.0, 1.5, 3.0, 4.5) }.camera(width, height)
  for citizen in Citizen.all {
    chest = camera.project(monday.position_of(frame, citizen) + up(1.2))
    expect 0 < chest.x < width and 0 < chest.y < height
    expect citizen_at(frame, camera, chest) == citizen
  }

  expect citizen_at(frame, camera, camera.project(scenery.tuesday)) is none
}

test "someone who's lying flat can be clicked again" {
  reel = shoot_evenly(6, 0)
  camera = Viewpoint { turn: each(0.0, 1.5, 3.0, 4.5) }.camera(1280, 560)
  for gag in reel.gags {
    pixel = camera.project(monday.spot_of(gag))
    expect citizen_at(reel.frame(gag.landed() + 1000), camera, pixel) == gag.victim
  }
}

test "a click on the Duchess's bonnet finds her, and not the Vicar who's behind it" {
  frame = Frame { time: 2500, gags: [] }
  camera = Viewpoint {}.camera(1280, 684)
  brim = monday.position_of(frame, :duchess) + point(0, 2.15, -0.5)
  expect citizen_at(frame, camera, camera.project(brim)) == :duchess
}

test "a click on the Mayor's hand finds him when it sticks out from under a pie" {
  reel = shoot_evenly(1, 0)
  camera = Viewpoint {}.camera(1280, 684)
  hand = monday.spot_of(reel.gags[0]) + point(1.7, 0, -0.6)
  expect citizen_at(reel.frame(2000), camera, camera.project(hand)) == :mayor
}
