import math { pi }
import ./geometry { point, up }

fn is_at(pixel: Pixel, x: F64, y: F64) -> Bool { (pixel - vectors.vec2(x, y)).length() < 0.001 }

test "Tuesday is on the right from the front, and on the left from behind" {
  middle = vectors.vec2(400.0, 300.0)
  expect is_at(Camera(up(0), 0, 0, middle, 10).project(point(5, 2, 0)), 450, 280)
  expect is_at(Camera(up(0), pi, 0, middle, 10).project(point(5, 2, 0)), 350, 280)
}

test "what's half as far away is twice as large" {
  expect Camera(up(0), 0, 0, vectors.vec2(0.0, 0.0), 10).scale(point(0, 0, distance / 2)) == 20.0
}
