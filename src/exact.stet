// Sums and products of floats with no rounding, for the close calls that floats can't settle.

import big { Integer }
import vectors { Vec3 }

// The number mantissa * 2^exponent.
internal type Exact { mantissa: Integer, exponent: Int }

internal fn Exact.new(number: F64) -> Exact {
  (fraction, exponent) = number.frexp()
  mantissa =
    fraction.ldexp(53).to_int() else panic("coordinates and levels are checked to be finite")
  Exact { mantissa: Integer.from_int(mantissa), exponent: exponent - 53 }
}

internal fn difference(a: F64, b: F64) -> Exact { Exact(a).minus(Exact(b)) }

internal fn Exact.sign(self) -> Int { @mantissa.sign() }

internal fn Exact.abs(self) -> Exact { Exact { mantissa: @mantissa.abs(), exponent: @exponent } }

internal fn Exact.times(self, other: Exact) -> Exact {
  Exact { mantissa: @mantissa.mul(other.mantissa), exponent: @exponent + other.exponent }
}

internal fn Exact.plus(self, other: Exact) -> Exact {
  exponent = min(@exponent, other.exponent)
  Exact { mantissa: @in_units_of(exponent).add(other.in_units_of(exponent)), exponent }
}

internal fn Exact.minus(self, other: Exact) -> Exact {
  exponent = min(@exponent, other.exponent)
  Exact { mantissa: @in_units_of(exponent).sub(other.in_units_of(exponent)), exponent }
}

fn Exact.in_units_of(self, exponent: Int) -> Integer { @mantissa.shl(@exponent - exponent) }

internal type Coordinate = x | y
internal data Vector { x: Exact, y: Exact }

// Returns the way from `start` to `end`, as seen from above.
internal fn offset(start: Vec3<F64>, end: Vec3<F64>) -> Vector {
  Vector { x: difference(end.x, start.x), y: difference(end.y, start.y) }
}

internal fn Vector.along(self, coordinate: Coordinate) -> read Exact {
  if coordinate is :x { @x } else { @y }
}

internal fn Vector.times(self, factor: Exact) -> Vector {
  Vector { x: @x.times(factor), y: @y.times(factor) }
}

internal fn Vector.plus(self, other: Vector) -> Vector {
  Vector { x: @x.plus(other.x), y: @y.plus(other.y) }
}

internal fn Vector.minus(self, other: Vector) -> Vector {
  Vector { x: @x.minus(other.x), y: @y.minus(other.y) }
}

// This is positive if b is counterclockwise from a.
internal fn cross(a: Vector, b: Vector) -> Exact { a.x.times(b.y).minus(a.y.times(b.x)) }

internal fn dot(a: Vector, b: Vector) -> Exact { a.x.times(b.x).plus(a.y.times(b.y)) }
