test "the opponent threatens from a chance of 40%" {
  for (accuracy, score, chance, is_threat) in [
    (7, 32, "0.58", true),
    (7, 70, "0.26", false),
    (7, 100, "0.14", false),
    (2, 32, "0.24", false),
    (10, 171, "0.00", false),
  ] {
    opponent = Opponent.new(accuracy, score)
    expect (opponent.finish_chance().to_fixed(2), opponent.is_threatening()) == (chance, is_threat)
  }
}

test "the opponent checks out as often as its chance says" {
  (accuracy, score) = each((7, 32), (2, 32), (9, 81))
  fresh = Opponent.new(accuracy, score)
  var rng = random.new(1), checkouts = 0
  for _ in 0..5000 {
    var opponent = copy fresh
    opponent.take_turn(edit rng)
    if opponent.score is none { checkouts += 1 }
  }

  expect (F64(checkouts) / 5000.0 - fresh.finish_chance()).abs() < 0.02
}

test "the opponent aims by the ordinary advice for its accuracy, with D20 as its favorite" {
  accuracy = each(2, 7)
  (fresh, coach) = (Opponent.new(accuracy, 301), Coach.new(accuracy, :double(20), 301))
  for seed in 0..20 {
    var opponent = copy fresh, its_rng = random.new(seed), our_rng = random.new(seed)
    var expected: rules.Position? = rules.new_turn(301)
    while opponent.score is not none {
      opponent.take_turn(edit its_rng)
      turn = opponent.last_turn else panic("it has thrown")
      for at, hit in turn.hits {
        position = expected else panic("it threw after its checkout")
        expect position.darts == 3 - at
        expect hit
          == geometry.bed_at(throwing.throw(coach.route(position)[0], accuracy, edit our_rng))
        if at == turn.hits.size - 1 { expect turn.outcome == rules.outcome(position.score, hit) }
        expected = position.after(hit)
      }

      expect expected == opponent.score.map(score => rules.new_turn(score))
    }
  }
}
