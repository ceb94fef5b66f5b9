// What a turn scores, and three-dart averages. Nothing here knows what she typed.
import ./board { Bed }
import ./rules { Score }

// A turn, or as much of it as has been thrown. `outcome` is that of the last dart.
pub data Turn { start: Score, hits: List<Bed>, outcome: rules.Outcome }

// This is none for a bust.
pub fn Turn.total(self) -> Int? {
  if @outcome is :bust(_) { none } else { @hits.sum(hit => Int(hit.points())) }
}

// The points that a player has taken off in a match, and the darts that they've thrown.
pub data Tally { points: Size = 0, darts: Size = 0 }

pub data Tallies { hers: Tally, opponents: Tally }

// The three-dart average in tenths of a point, with a half rounded up, or none before any dart.
pub fn Tally.average_tenths(self) -> Int? {
  if @darts == 0 { none } else { (60 * @points + @darts) / (2 * @darts) }
}
