fn play(score: Score, hits: [Bed]) -> Position? {
  var position = new_turn(score)
  for hit in hits { position = try position.after(hit) }
  position
}

test "any route that ends on a double checks out" {
  expect play(170, [:treble(20), :treble(20), :bull]) is none
  expect play(40, [:double(20)]) is none
  expect play(40, [:treble(1), :outer_bull, :double(6)]) is none
}

test "each kind of bust restores the score from the start of the turn" {
  expect outcome(20, :treble(7)) == :bust(:below_zero)
  expect outcome(20, :single(19)) == :bust(:left_one)
  expect outcome(20, :single(20)) == :bust(:no_double)
  expect outcome(25, :outer_bull) == :bust(:no_double)
  expect play(40, [:single(20), each(Bed.treble(7), :single(19), :single(20))]) == new_turn(40)
}

test "a bust doesn't undo an earlier turn" {
  expect play(100, [:single(20), :single(20), :miss]) == new_turn(60)
  expect play(100, [:single(20), :single(20), :miss, :single(20), :treble(20)]) == new_turn(60)
}

fn has_route(score: Int, darts: Int) -> Bool {
  darts > 0
    and board.targets.any(
      bed => (bed.is_double() and bed.points() == score)
        or has_route(score - bed.points(), darts - 1)
    )
}

test "only seven scores have no finish with three darts" {
  for score in 2..=170 {
    expect has_route(score, 3) == (score is not 159 | 162 | 163 | 165 | 166 | 168 | 169)
  }
}

test "can_finish agrees with a search of every route" {
  for score in 2..=501 {
    for darts in 1..=3 { expect can_finish(score, darts) == has_route(score, darts) }
  }
}

test "pressure lasts to the end of the turn, even once no finish is left" {
  opening = new_turn(119, is_under_pressure: true)
  expect opening.is_pressure_dart() and not new_turn(119).is_pressure_dart()
  second = opening.after(:single(20)) else panic("that's no checkout")
  expect second.is_under_pressure and not second.is_pressure_dart()
  expect second.after(:treble(20))?.after(:single(7)) == new_turn(32)
}
