// Complex numbers. A vibration and a weight each have a size and an angle, and add as these do.
import ./profile { Degrees }

// Sines and cosines are rounded, which mustn't count against weights that are just enough. This is
// far below the smallest step of a weight or a reading.
pub const rounding = 0.000_001

pub data Vector { x: F64 = 0, y: F64 = 0 }

pub fn polar(size: F64, degrees: Degrees) -> Vector {
  radians = F64(degrees).to_radians()
  Vector { x: size * radians.cos(), y: size * radians.sin() }
}

pub fn Vector.plus(self, other: Vector) -> Vector { Vector { x: @x + other.x, y: @y + other.y } }

pub fn Vector.minus(self, other: Vector) -> Vector { Vector { x: @x - other.x, y: @y - other.y } }

pub fn Vector.scaled(self, factor: F64) -> Vector { Vector { x: @x * factor, y: @y * factor } }

// Multiplies the sizes, and adds the angles.
pub fn Vector.times(self, other: Vector) -> Vector {
  Vector { x: @x * other.x - @y * other.y, y: @x * other.y + @y * other.x }
}

pub fn Vector.over(self, other: Vector) -> Vector {
  @times(other.conjugate()).scaled(1 / other.squared_size())
}

pub fn Vector.conjugate(self) -> Vector { Vector { x: @x, y: -@y } }

pub fn Vector.squared_size(self) -> F64 { @x * @x + @y * @y }

pub fn Vector.size(self) -> F64 { @squared_size().sqrt() }
