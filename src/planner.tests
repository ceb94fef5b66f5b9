import random
import ./advice
import ./geometry

test "on 2, the turns needed follow from the odds of one dart" {
  planner = Planner.new(5)
  hit = throwing.hit_rate(:double(1), 5)
  off_board = planner.chances(:double(1))
    .filter(chance => chance.hit is :miss)
    .sum(chance => chance.probability)

  // Any other bed busts, so a turn goes on only while its darts miss the board.
  per_turn = hit * (1.0 + off_board + off_board * off_board)
  forecast = planner.best(rules.new_turn(2))
  coach = advice.Coach.new(5, :double(16))
  expect (coach.finish_chance(rules.new_turn(2), :double(1)) - per_turn).abs() < 1e-9
  expect (forecast.turns - 1.0 / per_turn).abs() < 1e-4
}

fn turns_to_finish(planner: Planner, score: Score, edit rng: random.Rng) -> Int {
  var position = rules.new_turn(score), turns = 0
  loop {
    if position.darts == 3 { turns += 1 }
    choices = candidates(position)
    target = choices.min_by(bed => planner.forecast(position, bed).turns) else panic("no target")
    hit = geometry.bed_at(throwing.throw(target, planner.accuracy, edit rng))
    position = position.after(hit) else return turns
  }
}

test "forecasts come true when the darts are really thrown" {
  planner = Planner.new(7, 501)
  var rng = random.new(1)
  for score in [5, 40, 81, 170, 501] {
    legs = List.filled_by(5000, _ => turns_to_finish(planner, score, edit rng))
    forecast = planner.best(rules.new_turn(score))
    expect (F64(legs.sum()) / 5000.0 - forecast.turns).abs() < 0.08
  }
}

test "a more accurate player needs fewer turns from every score" {
  var weaker = Planner.new(1)
  for accuracy in 2..=10 {
    stronger = Planner.new(accuracy)
    for at, plan in stronger.plans { expect 1.0 < plan.turns < weaker.plans[at].turns }
    weaker = stronger
  }
}

test "a forecast that's shared between plans is the one that each would work out for itself" {
  planner = Planner.new(4, 501)
  for turn_start in [63, 64, 65, 123, 124, 125, 170, 181, 301, 501] {
    for score in 2..=turn_start {
      for darts in 1..=2 {
        expect planner.plans[turn_start - 2].later_forecast(score, darts)
          == planner.best(Position { turn_start, score, darts })
      }
    }
  }
}
