// What a turn scores. Nothing here knows what she typed.
import ./board { Bed }
import ./rules { Score }

// A turn, or as much of it as has been thrown. `outcome` is that of the last dart.
pub data Turn { start: Score, hits: List<Bed>, outcome: rules.Outcome }

// This is none for a bust.
pub fn Turn.total(self) -> Int? {
  if @outcome is :bust(_) { none } else { @hits.sum(hit => Int(hit.points())) }
}
