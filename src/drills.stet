// The scores that she has stumbled over, waiting to be played again.
import json { Json }
import ./review { Finding }
import ./rules { Position }

// Once could be luck, or a memory of the review.
pub const repeats_needed = 2
const scores_per_round = 10

pub type Repeats = Int where 1 <= it <= repeats_needed
pub data Drill { position: Position, repeats_left: Repeats }

// The one that has waited longest is first.
pub type Drills { pub readonly queue: List<Drill> = [] }
pub Drills is Json

pub fn Drills.new() -> Drills { Drills {} }

// A score is a different problem with each number of darts, but not with each start of the turn.
fn Drill.covers(self, position: Position) -> Bool {
  @position.score == position.score and @position.darts == position.darts
}

// A hesitation or a miscount starts a drill afresh, and a fluent dart counts toward ending it.
pub fn Drills.record(edit self, finding: Finding) {
  // A score that made her hesitate will be drilled.
  claim if finding.has_hesitated() or finding.dart.answer?.is_right == false {
    @queue.last() == some(Drill { position: finding.dart.position, repeats_left: 2 })
  }

  // No drill is lost, unless this dart played it fluently.
  claim every drill in old @queue {
    played = finding.dart.position
    if (drill.position.score, drill.position.darts) == (played.score, played.darts) {
      finding.is_fluent() or (@queue.last() is some(kept) and kept.position == played)
    } else {
      @queue.has(drill)
    }
  }

  position = finding.dart.position
  owed: Int = @queue.first_where(drill => drill.covers(position))?.repeats_left else 0
  @queue.retain(drill => not drill.covers(position))
  repeats_left = if finding.has_hesitated() or finding.is_miscounted() {
    repeats_needed
  } else if finding.is_fluent() {
    owed - 1
  } else {
    owed
  }

  if repeats_left > 0 { @queue.push(Drill { position, repeats_left }) }
}

pub fn Drills.next_round(self) -> List<Position> {
  @queue.first_items(scores_per_round).map(drill => drill.position)
}
