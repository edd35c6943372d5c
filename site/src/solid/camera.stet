// The camera, which circles the stage and turns its points into pixels.
import vectors
import ./geometry { Point }

pub type Pixel = vectors.Vec2<F64>

const distance = 52.0

pub data Camera {
  eye: Point,
  right: Point,
  upward: Point,
  forward: Point,
  middle: Pixel,
  focal_length: F64,
}

// Looks at `focus`, which appears at `middle` with `scale` pixels to a unit.
pub fn Camera.new(focus: Point, yaw: F64, pitch: F64, middle: Pixel, scale: F64) -> Camera {
  mount = geometry.at(focus).turned(yaw).tipped(-pitch)
  Camera {
    eye: mount.point(0, 0, distance),
    right: mount.x,
    upward: mount.y,
    forward: -mount.z,
    middle,
    focal_length: scale * distance,
  }
}

pub fn Camera.depth(self, of: Point) -> F64 { (of - @eye).dot(@forward) }

// A key that sorts points from the back to the front.
pub fn Camera.nearness(self, of: Point) -> Int { (-1000 * @depth(of)).to_int_clamped() }

// How many pixels one unit covers at this point.
pub fn Camera.scale(self, at: Point) -> F64 { @focal_length / @depth(at) }

pub fn Camera.project(self, of: Point) -> Pixel {
  offset = of - @eye
  scale = @focal_length / offset.dot(@forward)
  vectors.vec2(@middle.x + offset.dot(@right) * scale, @middle.y - offset.dot(@upward) * scale)
}
