import tasks
import ./board { Bed }
import ./entry { Count }
import ./geometry { Point }
import ./round { Round }

// Lets simulated time pass, and returns the new time.
pub fn wait(time: Duration) -> MonotonicTime {
  _ = tasks.sleep(time)
  Clock.monotonic()
}

pub fn middle_of(bed: Bed) -> Point {
  (radius, angle) = geometry.aim_at(bed)
  Point { x: 0.0, y: radius }.rotated(angle)
}

// Takes two seconds to aim, and one to count.
pub fn play_dart(edit played: Round, target: Bed, hit: Bed, count: Count) {
  played.throw(target, middle_of(hit), wait(2s))
  played.answer(count, wait(1s))
}
