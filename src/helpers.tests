// What the tests of several modules share.
import tasks
import ./advice { Coach }
import ./board { Bed }
import ./drills { Drills }
import ./geometry { Point }
import ./review { Finding }
import ./round { Round }
import ./rules { Position }

// Lets simulated time pass, and returns the new time.
pub fn wait(time: Duration) -> MonotonicTime {
  _ = tasks.sleep(time)
  Clock.monotonic()
}

pub fn middle_of(bed: Bed) -> Point {
  (radius, angle) = geometry.aim_at(bed)
  Point { x: 0.0, y: radius }.rotated(angle)
}

// A position whose turn, if it's under way, began 20 higher, though not above 170.
pub fn on(score: rules.Score, darts: rules.Darts) -> Position {
  Position { turn_start: if darts == 3 { score } else { min(score + 20, 170) }, score, darts }
}

pub fn pressed(position: Position) -> Position { Position { ..position, is_under_pressure: true } }

// Plays one dart, and examines it against a limit of five seconds. By default it's quick, aimed as
// advised and rightly counted, and it misses the board.
pub fn examined_dart(
  coach: Coach,
  position: Position,
  target: Bed? = none,
  hit: Bed = :miss,
  aim_time: Duration = 1s,
  uses_hint: Bool = false,
  count_time: Duration = 1s,
  count_error: Int = 0,
) -> Finding {
  var played = Round.new(:drill, [position], Clock.monotonic())
  if uses_hint { played.ask_for_hint() }
  played.throw(target else coach.route(position)[0], middle_of(hit), wait(aim_time))
  played.answer(:remains(position.score - hit.points() + count_error), wait(count_time))
  review.examine(played.darts[0], coach, 5s)
}

// How many fluent darts each drill still needs, in the order of the queue.
pub fn owed(waiting: Drills) -> List<Int> { waiting.queue.map(drill => Int(drill.repeats_left)) }
