const no_finish = [159, 162, 163, 165, 166, 168, 169]

test "practice deals every score of its range that can be finished, and no other" {
  (range, lowest, highest) = each(
    (ScoreRange.low, 2, 40),
    (ScoreRange.middle, 41, 80),
    (ScoreRange.high, 81, 120),
    (ScoreRange.top, 121, 170),
    (ScoreRange.whole, 2, 170),
  )
  var app = App.new(Progress { preferences: Preferences { scores: range } }, 1), dealt = Set<Int>()
  for _ in 0..1000 {
    app.start_practice()
    :play(play) = app.screen else panic("no round is being played")
    scores = play.round.starts.map(start => Int(start.score))
    expect scores.size == 5 and Set.of(scores).size == 5
    dealt.extend(scores)
  }

  for score in 2..=170 {
    expect dealt.has(score) == (lowest <= score <= highest and not no_finish.has(score))
  }
}
