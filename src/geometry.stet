// Where the beds lie on a standard board. Lengths are in millimeters.
import math { tau }
import ./board { Bed, Number }

// Measured from the center of the bull, with y pointing up.
pub data Point { x: F64, y: F64 }

// Clockwise from the top.
pub const numbers: [Number; 20] = [
  20, 1, 18, 4, 13, 6, 10, 15, 2, 17, 3, 19, 7, 16, 8, 11, 14, 9, 12, 5,
]

// The radius of each circular wire.
pub const bull_edge = 6.35
pub const outer_bull_edge = 15.9
pub const treble_inside = 99.0
pub const treble_outside = 107.0
pub const double_inside = 162.0
pub const double_outside = 170.0

const sector_angle = tau / 20.0

pub fn Point.radius(self) -> F64 { (@x * @x + @y * @y).sqrt() }

// Turns the point clockwise around the bull.
pub fn Point.rotated(self, angle: F64) -> Point {
  (sin, cos) = (angle.sin(), angle.cos())
  Point { x: @x * cos + @y * sin, y: @y * cos - @x * sin }
}

// Returns a position in `numbers`.
pub fn Point.sector(self) -> Size {
  steps = (@x.atan2(@y) / sector_angle).round().to_int() else panic("a point is finite")
  steps.floor_mod(20)
}

pub fn bed_at(point: Point) -> Bed {
  radius = point.radius()
  if radius < bull_edge { return :bull }
  if radius < outer_bull_edge { return :outer_bull }
  if radius >= double_outside { return :miss }

  number = numbers[point.sector()]
  if radius >= double_inside { return :double(number) }
  if treble_inside <= radius < treble_outside { :treble(number) } else { :single(number) }
}

// Measured clockwise from the top.
pub fn angle_of(number: Number) -> F64 {
  F64(numbers.find(number) else panic("every number is on the board")) * sector_angle
}

// The middle of a bed, as a distance from the bull and an angle. A single is aimed at in its larger
// part, between the treble and the double.
pub fn aim_at(target: Bed) -> (F64, F64) {
  match target {
    :single(number) => ((treble_outside + double_inside) / 2.0, angle_of(number))
    :double(number) => ((double_inside + double_outside) / 2.0, angle_of(number))
    :treble(number) => ((treble_inside + treble_outside) / 2.0, angle_of(number))
    :outer_bull => ((bull_edge + outer_bull_edge) / 2.0, 0.0)
    :bull => (0.0, 0.0)
    :miss => (3.0 * double_outside, 0.0)
  }
}

test "the middle of each bed is in that bed" {
  for target in board.all_beds {
    (radius, angle) = aim_at(target)
    expect bed_at(Point { x: 0.0, y: radius }.rotated(angle)) == target
  }
}

test "the board hangs with 20 at the top and 6 on the right" {
  expect bed_at(Point { x: 0.0, y: 103.0 }) == :treble(20)
  expect bed_at(Point { x: 166.0, y: 0.0 }) == :double(6)
  expect bed_at(Point { x: 0.0, y: -50.0 }) == :single(3)
  expect bed_at(Point { x: -130.0, y: 0.0 }) == :single(11)
  expect bed_at(Point { x: -171.0, y: 0.0 }) == :miss
}
