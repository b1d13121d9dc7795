// Positions and velocities on the map. x is east and y is north.
import math { tau }
import vectors

pub type Vector = vectors.Vec2<F64>

pub fn vector(east: F64, north: F64) -> Vector { vectors.vec2(east, north) }

// A bearing is in radians, clockwise from north. This returns a vector of length 1.
pub fn heading(bearing: F64) -> Vector { vector(bearing.sin(), bearing.cos()) }

pub fn bearing_of(direction: Vector) -> F64 { direction.x.atan2(direction.y).floor_mod(tau) }

// To the nearest part of the straight line between two points.
pub fn distance_to_leg(at: Vector, from: Vector, to: Vector) -> F64 {
  direction = (to - from).normalize_or_zero()
  along = (at - from).dot(direction).clamp(0.0, (to - from).length())
  (at - from - direction * along).length()
}

test "bearings run clockwise from north" {
  expect bearing_of(vector(0.0, 2.0)) == 0.0
  expect bearing_of(vector(-2.0, 0.0)).to_degrees().is_near(270.0, 1e-9)
  expect (heading(F64.to_radians(90.0)) - vector(1.0, 0.0)).length() < 1e-9
}

test "a storm that pauses has a leg with no length" {
  expect distance_to_leg(vector(3.0, 4.0), vector(0.0, 0.0), vector(0.0, 0.0)) == 5.0
}
