// The measurements here are a standard board's, and are written out so that they check the code's.

fn point_at(radius: F64, degrees: F64) -> Point {
  Point { x: radius * degrees.to_radians().sin(), y: radius * degrees.to_radians().cos() }
}

test "every bed reaches to its wires, and is aimed at in the middle" {
  clockwise = [20, 1, 18, 4, 13, 6, 10, 15, 2, 17, 3, 19, 7, 16, 8, 11, 14, 9, 12, 5]
  for at, number in clockwise {
    middle = 18.0 * F64(at)
    rings = [
      (0.0, 6.35, Bed.bull),
      (6.35, 15.9, Bed.outer_bull),
      (15.9, 99.0, Bed.single(number)),
      (99.0, 107.0, Bed.treble(number)),
      (107.0, 162.0, Bed.single(number)),
      (162.0, 170.0, Bed.double(number)),
      (170.0, 900.0, Bed.miss),
    ]

    for (inside, outside, bed) in rings {
      for degrees in [middle - 8.99, middle + 8.99] {
        expect bed_at(point_at(inside + 0.01, degrees)) == bed
        expect bed_at(point_at(outside - 0.01, degrees)) == bed
      }
    }

    expect aim_at(:treble(number)).0 == 103.0
    expect aim_at(:single(number)).0 == 134.5
    expect aim_at(:double(number)).0 == 166.0
  }
}
