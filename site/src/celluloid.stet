// The look of old film. Its flaws are worked out from the frame's time, so they rewind too.
import browser
import math { tau }
import ./solid/camera { Camera }
import ./solid/painter { gray }
import ./stage/limelight { Limelight }
import ./stage/motion { scatter }

const frames_a_second = 16

pub fn paint_backdrop(pen: CanvasRenderingContext2D, width: F64, height: F64) {
  sky = pen.create_linear_gradient(0, 0, 0, height)
  sky.add_color_stop(0, gray(0.5))
  sky.add_color_stop(0.35, gray(0.62))
  sky.add_color_stop(1, gray(0.1))
  pen.fill_style = sky
  pen.fill_rect(0, 0, width, height)
}

// Dims everything that the light isn't on.
pub fn paint_limelight(
  pen: CanvasRenderingContext2D,
  width: F64,
  height: F64,
  camera: Camera,
  light: Limelight,
) {
  center = camera.project(light.center)
  radius = 3.6 * camera.scale(light.center)
  shade = pen.create_radial_gradient(center.x, center.y, radius * 0.85, center.x, center.y, radius)
  shade.add_color_stop(0, "rgb(255 255 255 / {0.06 * light.strength})")
  shade.add_color_stop(1, "rgb(0 0 0 / {0.25 * light.strength})")

  pen.begin_path()
  pen.rect(0, 0, width, height)
  if light.second is some(pool) {
    hole = camera.project(pool.center)
    pen.move_to(hole.x, hole.y)
    pen.arc(hole.x, hole.y, pool.radius * camera.scale(pool.center), 0, tau)
  }

  pen.fill_style = shade
  pen.fill(:evenodd)
}

// Flicker, dust and scratches.
pub fn paint_wear(pen: CanvasRenderingContext2D, width: F64, height: F64, time: Int) {
  seed = time * frames_a_second / 1000 * 97
  pen.save()
  pen.fill_style = gray(0)
  pen.global_alpha = 0.06 * scatter(seed)
  pen.fill_rect(0, 0, width, height)

  pen.global_alpha = 0.35
  for speck in seed..seed + 90 by 3 {
    pen.fill_style = gray(F64(speck % 2))
    pen.begin_path()
    pen.arc(
      width * scatter(speck),
      height * scatter(speck + 1),
      0.5 + 2 * scatter(speck + 2).powi(6),
      0,
      tau,
    )
    pen.fill()
  }

  // A scratch stays for half a second, and shivers.
  pen.global_alpha = 0.13
  for scratch in 0..2 {
    pen.fill_style = gray(F64(scratch))
    x = 2 * width * scatter(time / 500 * 2 + scratch) + 5 * scatter(seed + scratch)
    pen.fill_rect(x, 0, 1.2, height)
  }

  pen.restore()
}
