import ./helpers { middle_of, wait }
import ./round { Round }

fn dart_on_61(target: Bed, aim_time: Duration, count_time: Duration) -> Dart {
  var played =
    Round.new(:drill, [Position { turn_start: 81, score: 61, darts: 2 }], Clock.monotonic())
  played.throw(target, middle_of(:single(10)), wait(aim_time))
  played.answer(:remains(51), wait(count_time))
  played.darts[0]
}

test "her route is set beside the advised one, with the way on from a stray" {
  finding = examine(dart_on_61(:treble(15), 1s, 1s), Coach.new(9, :double(16)), 5s)
  expect finding.chosen.route == [:treble(15), :double(8)]
  expect finding.advised.route == [:treble(11), :double(14)]
  expect finding.advised.forecast.finish_chance > finding.chosen.forecast.finish_chance
  expect finding.strays[0].chance.hit == :single(11) and finding.strays[0].replan is some([:bull])
}

test "each question has the whole time limit" {
  coach = Coach.new(9, :double(16))
  expect not examine(dart_on_61(:bull, 5s, 5s), coach, 5s).has_hesitated()
  expect examine(dart_on_61(:bull, 5001ms, 1s), coach, 5s).has_hesitated()
  expect examine(dart_on_61(:bull, 1s, 5001ms), coach, 5s).has_hesitated()
}
