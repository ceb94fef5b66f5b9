import ./advice { Coach }
import ./helpers { examined_dart }
import ./preferences { ScoreRange }
import ./rules { Position }
import ./throwing

const no_finish = [159, 162, 163, 165, 166, 168, 169]

test "practice deals every score of its range that can be finished, and no other" {
  (range, lowest, highest) = each(
    (ScoreRange.low, 2, 40),
    (ScoreRange.middle, 41, 80),
    (ScoreRange.high, 81, 120),
    (ScoreRange.top, 121, 170),
    (ScoreRange.whole, 2, 170),
  )
  var app = App.new(Progress { preferences: Preferences { scores: range } }, 1), dealt = Set<Int>()
  for _ in 0..1000 {
    app.start_practice()
    :play(play) = app.screen else panic("no round is being played")
    scores = play.round.starts.map(start => Int(start.score))
    expect scores.size == 5 and Set.of(scores).size == 5
    dealt.extend(scores)
  }

  for score in 2..=170 {
    expect dealt.has(score) == (lowest <= score <= highest and not no_finish.has(score))
  }
}

test "a drill round has the ten that have waited longest, in a random order" {
  waiting = List.filled_by(12, at => rules.new_turn(72 - at))
  coach = Coach.new(9, :double(16))
  var stumbles = Drills.new()
  for position in waiting {
    stumbles.record(examined_dart(coach, position, count_error: 1))
  }

  var app = App.new(Progress { drills: stumbles }, 1)
  var openings = Set<Position>()
  for _ in 0..100 {
    app.start_drill()
    :play(play) = app.screen else panic("no round is being played")
    expect play.round.kind is :drill
    expect play.round.starts.sorted_by(start => -start.score) == waiting[..10]
    openings.add(play.round.starts[0])
  }

  expect openings.size == 10
}

test "darts land as often as the accuracy that she has set says" {
  var app = App.new(Progress { preferences: Preferences { scores: :top } }, 1)
  for accuracy in [2, 10, 7] {
    app.preferences.accuracy = accuracy
    app.start_practice()
    :play(opening) = app.screen else panic("no round is being played")
    var hits = 0, rng = random.new(accuracy)
    for _ in 0..10_000 {
      var play = copy opening
      for key in "t20".chars { play.type_key(key) }
      play.confirm(edit rng, Clock.monotonic())
      if play.round.latest_dart()?.hit == :treble(20) { hits += 1 }
    }

    expect (F64(hits) / 10_000.0 - throwing.hit_rate(:treble(20), accuracy)).abs() < 0.012
  }
}
