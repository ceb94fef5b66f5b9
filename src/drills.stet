// The scores that she has stumbled over, waiting to be played again.
part proofs/drills

import json { Json }
import ./advice { Coach }
import ./review { Finding }
import ./round { Dart }
import ./rules { Position }

// Once could be luck, or a memory of the review.
pub const repeats_needed = 2
const scores_per_round = 10

pub type Repeats = Int where 1 <= it <= repeats_needed
pub data Drill { position: Position, repeats_left: Repeats }

// The one that has waited longest is first.
pub type Drills { pub readonly queue: List<Drill> = [] }
pub Drills is Json

pub fn Drills.new() -> Drills { Drills {} }

// Only a pressure dart is drilled under pressure, and not the other darts of such a turn.
fn Drill.new(position: Position, repeats_left: Repeats) -> Drill {
  Drill {
    position: Position { ..position, is_under_pressure: position.is_pressure_dart() },
    repeats_left,
  }
}

// A score is a different problem with each number of darts, and as a pressure dart, but not with
// each start of the turn.
fn Drill.covers(self, position: Position) -> Bool {
  @position.score == position.score
    and @position.darts == position.darts
    and @position.is_pressure_dart() == position.is_pressure_dart()
}

// The claims use this in place of `covers`, so that they check it.
spec fn is_drill_for(drill: Drill, position: Position) -> Bool {
  (drill.position.score, drill.position.darts) == (position.score, position.darts)
    and as_drilled(drill.position).is_under_pressure == as_drilled(position).is_under_pressure
}

// Where the drill of this position begins.
spec fn as_drilled(position: Position) -> Position {
  if rules.can_finish(position.score, position.darts) {
    position
  } else {
    Position { ..position, is_under_pressure: false }
  }
}

// How many fluent darts the drill at this position still needs, which is 0 if there's no drill.
spec fn darts_owed(queue: [Drill], position: Position) -> Int {
  queue.first_where(drill => is_drill_for(drill, position))?.repeats_left else 0
}

// A stumble is a hesitation or a miscount. The claims use this in place of `has_stumbled`, so that
// they check it.
spec fn is_stumble(finding: Finding) -> Bool {
  finding.has_hesitated() or finding.dart.answer?.is_right == false
}

// A stumble starts a drill afresh, and a fluent dart counts toward ending it.
pub fn Drills.record(edit self, finding: Finding) {
  spec played = finding.dart.aim.position

  // A score that she stumbled over will be drilled.
  claim if is_stumble(finding) {
    @queue.last() == some(Drill { position: as_drilled(played), repeats_left: 2 })
  }

  // No drill is lost, unless this dart played it fluently.
  claim every drill in old @queue {
    if is_drill_for(drill, played) {
      finding.is_fluent() or (@queue.last() is some(kept) and kept.position == as_drilled(played))
    } else {
      @queue.has(drill)
    }
  }

  // A stumble needs two fluent darts, each of them counts once, and no other dart counts at all.
  spec owed_before = darts_owed(old @queue, played)
  claim darts_owed(@queue, played)
    == if is_stumble(finding) {
      2
    } else if finding.is_fluent() {
      max(owed_before - 1, 0)
    } else {
      owed_before
    }

  // The other drills stay as they were and in their order, and only this one may follow them.
  spec others = (old @queue).filter(drill => not is_drill_for(drill, played))
  claim @queue.first_items(others.size) == others and @queue.size <= others.size + 1
  claim if @queue.get(others.size) is some(added) { added.position == as_drilled(played) }

  position = finding.dart.aim.position
  owed: Int = @queue.first_where(drill => drill.covers(position))?.repeats_left else 0
  @queue.retain(drill => not drill.covers(position))
  repeats_left = if finding.has_stumbled() {
    repeats_needed
  } else if finding.is_fluent() {
    owed - 1
  } else {
    owed
  }

  if repeats_left > 0 { @queue.push(Drill.new(position, repeats_left)) }
}

// Starts a drill afresh, for a score that she hesitated over and left without throwing.
pub fn Drills.restart(edit self, position: Position) {
  claim @queue
    == (old @queue).filter(drill => not is_drill_for(drill, position))
      + [Drill { position: as_drilled(position), repeats_left: 2 }]

  @queue.retain(drill => not drill.covers(position))
  @queue.push(Drill.new(position, repeats_needed))
}

pub fn Drills.next_round(self) -> List<Position> {
  // A round has the ten drills at the front of the queue, or all that there are.
  claim result.size == min(@queue.size, 10)
  claim every at, position in result { position == @queue[at].position }

  @queue.first_items(scores_per_round).map(drill => drill.position)
}
