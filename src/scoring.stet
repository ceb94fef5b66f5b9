// What a turn scores, and three-dart averages. Nothing here knows what she typed.
import ./board { Bed }
import ./rules { Score }

// A turn, or as much of it as has been thrown. `outcome` is that of the last dart.
pub data Turn { start: Score, hits: List<Bed>, outcome: rules.Outcome }

// This is none for a bust.
pub fn Turn.total(self) -> Int? {
  claim if result is some(total) { total == @hits.sum(hit => board.worth(hit)) }

  if @outcome is :bust(_) { none } else { @hits.sum(hit => Int(hit.points())) }
}

// The points that a player has taken off in a match, and the darts that they've thrown.
pub data Tally { points: Size = 0, darts: Size = 0 }

pub data Tallies { hers: Tally, opponents: Tally }

// The three-dart average in tenths of a point, with a half rounded up, or none before any dart.
pub fn Tally.average_tenths(self) -> Int? {
  claim (result is none) == (@darts == 0)

  // In twentieths, the exact average is from one below the result up to, but not at, one above it.
  claim if result is some(tenths) {
    (2 * tenths - 1) * @darts <= 20 * 3 * @points < (2 * tenths + 1) * @darts
  }

  if @darts == 0 { none } else { (60 * @points + @darts) / (2 * @darts) }
}
