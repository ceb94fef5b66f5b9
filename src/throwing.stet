// Throws darts. A dart scatters around its aim in a bell curve, so most misses land next door.
import math { pi }
import random { Rng }
import ./board { Bed }
import ./geometry { Point }

pub type Accuracy = Int where 1 <= it <= 10

// The standard deviation of the scatter along each axis, in millimeters.
table spread(accuracy: Accuracy) -> F64 {
  1  => 28.0
  2  => 24.0
  3  => 21.0
  4  => 18.5
  5  => 16.0
  6  => 14.0
  7  => 12.0
  8  => 10.0
  9  => 8.0
  10 => 6.0
}

// `error` is in standard deviations. It turns with the target, so that the odds of every sector are
// worked out from the same pattern, and none is favored by rounding.
fn landing(target: Bed, accuracy: Accuracy, error: Point) -> Point {
  (radius, angle) = geometry.aim_at(target)
  Point { x: error.x * spread(accuracy), y: radius + error.y * spread(accuracy) }.rotated(angle)
}

pub fn throw(target: Bed, accuracy: Accuracy, edit rng: Rng) -> Point {
  landing(target, accuracy, Point { x: rng.normal(), y: rng.normal() })
}

// Equally likely errors that cover the bell curve evenly, laid out like a sunflower's seeds.
const typical_errors: List<Point> = sunflower(4000)

fn sunflower(count: Size) -> List<Point> {
  golden_angle = pi * (3.0 - F64(5).sqrt())
  List.filled_by(count, index => {
    share_inside = (F64(index) + 0.5) / F64(count)
    radius = (-2.0 * (1.0 - share_inside).ln()).sqrt()
    Point { x: 0.0, y: radius }.rotated(F64(index) * golden_angle)
  })
}

pub data Chance { hit: Bed, probability: F64 }

// Returns where a dart at this target may land, with the likeliest bed first.
pub fn odds(target: Bed, accuracy: Accuracy) -> List<Chance> {
  var counts = Map<Bed, Int>()
  for error in typical_errors {
    counts.increment(geometry.bed_at(landing(target, accuracy, error)))
  }

  counts
    .map((hit, count) => Chance { hit, probability: F64(count) / F64(typical_errors.size) })
    .sorted_by(chance => -chance.probability)
}

pub fn hit_rate(target: Bed, accuracy: Accuracy) -> F64 {
  odds(target, accuracy).filter(chance => chance.hit == target).sum(chance => chance.probability)
}
