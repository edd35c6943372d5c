import ./stage/journey
import ./stage/rigs/rigs
import ./story/takes { shoot_evenly }

test "every trigger and arc is in the picture and above the title cards, from any side" {
  (width, height) = each((1280.0, 560.0), (390.0, 520.0))
  pitch = each(0.15, 0.52, 0.95)
  gags = shoot_evenly(24, 1700).gags
  for step in 0..12 {
    camera = Viewpoint { turn: F64(step) * 0.52, pitch }.camera(width, height)
    for gag in gags {
      arc = List.filled_by(21, i => journey.arc_of(gag).at(F64(i) / 20))
      for spot in arc + [rigs.site_of(gag.rig).trigger] {
        pixel = camera.project(spot)
        expect 0 < pixel.x < width and 0 < pixel.y < height - card_room(height)
      }
    }
  }
}
