fn at(score: rules.Score, darts: rules.Darts) -> Position {
  Position { turn_start: if darts == 3 { score } else { min(score + 20, 170) }, score, darts }
}

fn Coach.says(self, score: rules.Score, darts: rules.Darts) -> Text {
  @route(at(score, darts)).map(bed => bed.label()).join(" ")
}

// These are the routes of the usual printed charts.
test "advice accounts for the darts in hand" {
  coach = Coach.new(9, :double(16))
  expect coach.says(50, 2) == "18 D16" and coach.says(50, 1) == "Bull"
  expect coach.says(170, 3) == "T20 T20 Bull" and coach.says(99, 2) == "T19 10"

  // With two darts, the treble is the one whose single still leaves the bull.
  expect coach.says(70, 3) == "T18 D8" and coach.says(70, 2) == "T20 D5"
  expect coach.says(64, 3) == "T16 D8" and coach.says(64, 2) == "T14 D11"
}

test "a less accurate player is sent to big singles" {
  expect Coach.new(9, :double(20)).says(76, 3) == "T20 D8"
  expect Coach.new(2, :double(20)).says(76, 3) == "20 16 D20"
}

test "routes lead to the favorite double unless that costs too much" {
  var coach = Coach.new(9, :double(20))
  expect coach.says(52, 3) == "12 D20" and coach.says(52, 1) == "12"
  coach.favorite = :double(16)
  expect coach.says(52, 3) == "20 D16" and coach.says(52, 1) == "20"
  expect coach.says(40, 2) == "D20"
}

test "a choice is costly only if it's clearly worse than the advice" {
  coach = Coach.new(9, :double(20))
  expect coach.judge(at(52, 3), :single(12)) is :advised
  expect coach.judge(at(52, 3), :single(20)) is :as_good

  // T20 throws the turn away whenever it's hit, which is about one time in three.
  expect coach.judge(at(52, 3), :treble(20)) is :costly(extra) and 0.3 < extra < 0.4

  // Going back to 32 beats being left on 2, though it's never advised.
  expect coach.judge(Position { turn_start: 32, score: 3, darts: 1 }, :single(20)) is :as_good
}

test "following the advice checks out whenever that's possible, and never busts" {
  coach = Coach.new(each(1, 5, 10), each(Bed.double(16), :bull))
  for score in 2..=170 {
    for darts in 1..=3 {
      route = coach.route(at(score, darts))
      left = score_after(at(score, darts), route)
      expect (left is none) == rules.can_finish(score, darts)
      expect (left else 0) == score - route.sum(bed => Int(bed.points()))
      expect route.size == darts or (left is none and route.size < darts)
    }
  }
}
