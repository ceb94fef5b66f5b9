import ./advice { Coach }
import ./board { Bed }
import ./helpers { middle_of, wait }
import ./round { Round }

// Plays one dart, which misses the board. By default it's quick, well chosen and well counted.
fn Drills.play(
  edit self,
  coach: Coach,
  position: Position,
  time: Duration = 1s,
  target: Bed? = none,
  count_error: Int = 0,
  uses_hint: Bool = false,
) {
  var played = Round.new(:drill, [position], Clock.monotonic())
  if uses_hint { played.ask_for_hint() }
  played.throw(target else coach.route(position)[0], middle_of(:miss), wait(time))
  played.answer(:remains(position.score + count_error), wait(1s))
  @record(review.examine(played.darts[0], coach, 5s))
}

fn Drills.owed(self) -> List<Int> { @queue.map(drill => Int(drill.repeats_left)) }

test "a drill ends after two fluent darts, and any stumble starts it again" {
  (coach, position) = (Coach.new(9, :double(16)), rules.new_turn(40))
  var drills = Drills.new()
  drills.play(coach, position)
  expect drills.owed() == []
  drills.play(coach, position, time: 6s)
  expect drills.owed() == [2]
  drills.play(coach, position)
  expect drills.owed() == [1]
  drills.play(coach, position, uses_hint: true)
  expect drills.owed() == [2]
  drills.play(coach, position)
  drills.play(coach, position, count_error: 1)
  expect drills.owed() == [2]

  // Typing just anything quickly earns nothing.
  drills.play(coach, position, target: Bed.treble(19))
  expect drills.owed() == [2]
  for _ in 0..2 { drills.play(coach, position) }
  expect drills.owed() == []
}

test "a score is drilled once for each number of darts in hand" {
  coach = Coach.new(9, :double(16))
  var drills = Drills.new()
  drills.play(coach, rules.new_turn(61), time: 9s)
  drills.play(coach, Position { turn_start: 81, score: 61, darts: 2 }, time: 9s)
  drills.play(coach, Position { turn_start: 62, score: 61, darts: 2 }, time: 9s)
  expect drills.next_round()
    == [rules.new_turn(61), Position { turn_start: 62, score: 61, darts: 2 }]
}

test "scores that stay hard don't keep the others from their turn" {
  coach = Coach.new(9, :double(16))
  var drills = Drills.new()
  for score in 61..=72 { drills.play(coach, rules.new_turn(score), time: 9s) }
  for position in drills.next_round() { drills.play(coach, position, time: 9s) }
  expect drills.next_round().map(position => Int(position.score))[..3] == [71, 72, 61]
}

test "a pressure drill and the ordinary drill of its score don't count toward each other" {
  coach = Coach.new(7, :double(16))
  ordinary = Position { turn_start: 90, score: 70, darts: 2 }
  pressed = Position { ..ordinary, is_under_pressure: true }
  (first, second) = each((ordinary, pressed), (pressed, ordinary))
  var drills = Drills.new()
  drills.play(coach, first, time: 9s)
  drills.play(coach, second, count_error: 1)
  expect drills.next_round() == [first, second]
  for _ in 0..3 { drills.play(coach, first) }
  expect drills.queue == [Drill { position: second, repeats_left: 2 }]
}

test "a score that can't be finished has just the ordinary drill, even in a turn under pressure" {
  coach = Coach.new(7, :double(16))
  ordinary = Position { turn_start: 119, score: 99, darts: 2 }
  pressed = Position { ..ordinary, is_under_pressure: true }
  var drills = Drills.new()
  drills.play(coach, pressed, uses_hint: true)
  expect drills.next_round() == [ordinary]
  drills.restart(pressed)
  drills.play(coach, pressed)
  expect drills.queue == [Drill { position: ordinary, repeats_left: 1 }]
}
