// Positions on the stage. x runs from Monday to Tuesday, y is up, and z is toward the audience.
import vectors

pub type Point = vectors.Vec3<F64>

pub fn point(x: F64, y: F64, z: F64) -> Point { vectors.vec3(x, y, z) }

pub fn up(height: F64) -> Point { point(0, height, 0) }

// Where a thing is, and where its own three axes point. Each method works along those axes, and
// every model faces along its own z.
pub data Place { origin: Point, x: Point, y: Point, z: Point }

pub fn at(origin: Point) -> Place {
  Place { origin, x: point(1, 0, 0), y: point(0, 1, 0), z: point(0, 0, 1) }
}

// The turn that makes something at `from` face `to`.
pub fn heading(from: Point, to: Point) -> F64 { (to.x - from.x).atan2(to.z - from.z) }

pub fn Place.point(self, x: F64, y: F64, z: F64) -> Point {
  point(
    @origin.x + @x.x * x + @y.x * y + @z.x * z,
    @origin.y + @x.y * x + @y.y * y + @z.y * z,
    @origin.z + @x.z * x + @y.z * y + @z.z * z,
  )
}

pub fn Place.moved(self, x: F64, y: F64, z: F64) -> Place {
  Place { ..self, origin: @point(x, y, z) }
}

// Swings its front toward its x.
pub fn Place.turned(self, angle: F64) -> Place {
  (sin, cos) = (angle.sin(), angle.cos())
  Place { ..self, x: @x * cos - @z * sin, z: @z * cos + @x * sin }
}

// Tips its top forward.
pub fn Place.tipped(self, angle: F64) -> Place {
  (sin, cos) = (angle.sin(), angle.cos())
  Place { ..self, y: @y * cos + @z * sin, z: @z * cos - @y * sin }
}

// Raises its x, which is counterclockwise from the front.
pub fn Place.rolled(self, angle: F64) -> Place {
  (sin, cos) = (angle.sin(), angle.cos())
  Place { ..self, x: @x * cos + @y * sin, y: @y * cos - @x * sin }
}

pub fn Place.stretched(self, x: F64, y: F64, z: F64) -> Place {
  Place { origin: @origin, x: @x * x, y: @y * y, z: @z * z }
}

pub fn Place.scaled(self, factor: F64) -> Place { @stretched(factor, factor, factor) }
