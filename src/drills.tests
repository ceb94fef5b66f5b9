import ./advice { Coach }
import ./board { Bed }
import ./helpers { examined_dart, owed, pressed }

test "a drill ends after two fluent darts, and any stumble starts it again" {
  (coach, position) = (Coach.new(9, :double(16)), rules.new_turn(40))
  var drills = Drills.new()
  drills.record(examined_dart(coach, position))
  expect owed(drills) == []
  drills.record(examined_dart(coach, position, aim_time: 6s))
  expect owed(drills) == [2]
  drills.record(examined_dart(coach, position))
  expect owed(drills) == [1]
  drills.record(examined_dart(coach, position, uses_hint: true))
  expect owed(drills) == [2]
  drills.record(examined_dart(coach, position))
  drills.record(examined_dart(coach, position, count_error: 1))
  expect owed(drills) == [2]

  // Typing just anything quickly earns nothing.
  drills.record(examined_dart(coach, position, target: Bed.treble(19)))
  expect owed(drills) == [2]
  for _ in 0..2 { drills.record(examined_dart(coach, position)) }
  expect owed(drills) == []
}

test "a score is drilled once for each number of darts in hand" {
  coach = Coach.new(9, :double(16))
  var drills = Drills.new()
  drills.record(examined_dart(coach, rules.new_turn(61), aim_time: 9s))
  drills.record(
    examined_dart(coach, Position { turn_start: 81, score: 61, darts: 2 }, aim_time: 9s)
  )
  drills.record(
    examined_dart(coach, Position { turn_start: 62, score: 61, darts: 2 }, aim_time: 9s)
  )
  expect drills.next_round()
    == [rules.new_turn(61), Position { turn_start: 62, score: 61, darts: 2 }]
}

test "scores that stay hard don't keep the others from their turn" {
  coach = Coach.new(9, :double(16))
  var drills = Drills.new()
  for score in 61..=72 {
    drills.record(examined_dart(coach, rules.new_turn(score), aim_time: 9s))
  }

  for position in drills.next_round() {
    drills.record(examined_dart(coach, position, aim_time: 9s))
  }

  expect drills.next_round().map(position => Int(position.score))[..3] == [71, 72, 61]
}

test "a pressure drill and the ordinary drill of its score don't count toward each other" {
  coach = Coach.new(7, :double(16))
  ordinary = Position { turn_start: 90, score: 70, darts: 2 }
  (first, second) = each((ordinary, pressed(ordinary)), (pressed(ordinary), ordinary))
  var drills = Drills.new()
  drills.record(examined_dart(coach, first, aim_time: 9s))
  drills.record(examined_dart(coach, second, count_error: 1))
  expect drills.next_round() == [first, second]
  for _ in 0..3 { drills.record(examined_dart(coach, first)) }
  expect drills.queue == [Drill { position: second, repeats_left: 2 }]
}

test "a score that can't be finished has just the ordinary drill, even in a turn under pressure" {
  coach = Coach.new(7, :double(16))
  ordinary = Position { turn_start: 119, score: 99, darts: 2 }
  var drills = Drills.new()
  drills.record(examined_dart(coach, pressed(ordinary), uses_hint: true))
  expect drills.next_round() == [ordinary]
  drills.restart(pressed(ordinary))
  drills.record(examined_dart(coach, pressed(ordinary)))
  expect drills.queue == [Drill { position: ordinary, repeats_left: 1 }]
}
