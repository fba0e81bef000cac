// Points in a plane, with componentwise arithmetic, and points in space.

pub data Point { x: F64, y: F64 }
pub Point is vector

pub fn Point.times(self, other: Point) -> Point { Point { x: @x * other.x, y: @y * other.y } }

pub fn Point.over(self, other: Point) -> Point { Point { x: @x / other.x, y: @y / other.y } }

pub fn Point.dot(self, other: Point) -> F64 { @x * other.x + @y * other.y }

// Returns the distance from the origin.
pub fn Point.length(self) -> F64 {
  claim identical(result, @x.hypot(@y))

  // Otherwise a point that's NaN or infinite could pass for one that's close.
  claim if result < F64.infinity() { @x.is_finite() and @y.is_finite() }

  @x.hypot(@y)
}

// A point in the camera's frame. x and y run as the image's do, and z runs ahead along the axis.
pub data Point3 { x: F64, y: F64, z: F64 }
