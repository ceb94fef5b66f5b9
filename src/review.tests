import random
import ./geometry
import ./helpers { examined_dart, on, pressed }

test "her route is set beside the advised one, with the way on from a stray" {
  coach = Coach.new(9, :double(16))
  finding = examined_dart(coach, on(61, 2), Bed.treble(15), hit: :single(10))
  row = advise(:thrown(finding), coach)
  expect finding.chosen.route == [:treble(15), :double(8)]
  expect row.advised.route == [:treble(11), :double(14)]
  expect row.advised.finish_chance > finding.chosen.finish_chance
  expect row.strays[0].chance.hit == :single(11) and row.strays[0].replan is some([:bull])
}

test "each question has the whole time limit" {
  coach = Coach.new(9, :double(16))
  for (aim_time, count_time, is_slow) in [(5s, 5s, false), (5001ms, 1s, true), (1s, 5001ms, true)] {
    finding = examined_dart(coach, on(61, 2), aim_time: aim_time, count_time: count_time)
    expect finding.has_hesitated() == is_slow
  }
}

// Throws at the first target, and from then on at whatever is advised. Returns each leg's turns.
fn throw_legs(coach: Coach, start: Position, first: Bed) -> List<Int> {
  var rng = random.new(1), advised = Map<Position, Bed>()
  List.filled_by(20_000, _ => {
    var position = start, target = first, turns = 1
    loop {
      hit = geometry.bed_at(throwing.throw(target, coach.accuracy(), edit rng))
      position = position.after(hit) else return turns
      if position.darts == 3 { turns += 1 }
      target = advised.get_or_insert_by(position, () => coach.route(position)[0])
    }
  })
}

test "the review's forecasts come true when she follows the advice that she's shown" {
  // The first five are among those where a favorite takes the advice furthest from the plan.
  (accuracy, favorite, position) = each(
    (8, Bed.double(18), rules.new_turn(81)),
    (8, Bed.double(5), rules.new_turn(89)),
    (9, Bed.double(16), rules.new_turn(86)),
    (4, Bed.double(4), rules.new_turn(24)),
    (6, Bed.double(14), rules.new_turn(121)),
    (7, Bed.double(16), rules.new_turn(5)),
    (7, Bed.double(16), rules.new_turn(40)),
    (7, Bed.double(16), rules.new_turn(81)),
    (7, Bed.double(16), rules.new_turn(170)),
    (10, Bed.bull, Position { turn_start: 81, score: 61, darts: 2 }),
    (5, Bed.double(20), Position { turn_start: 100, score: 40, darts: 1 }),
  )
  coach = Coach.new(accuracy, favorite)
  finding = examined_dart(coach, position, Bed.single(19), hit: :single(19))
  for shown in [advise(:thrown(finding), coach).advised, finding.chosen] {
    legs = throw_legs(coach, position, shown.route[0])
    finished = F64(legs.count(turns => turns == 1)) / F64(legs.size)
    expect (finished - shown.finish_chance).abs() < 0.012

    // This allows 0.05 for luck, beside the 0.11 that advice.tests finds a favorite can cost.
    expect shown.turns is some(turns) and -0.05 < F64(legs.sum()) / F64(legs.size) - turns < 0.16
  }
}

test "a pressure dart's chances come true when she follows the pressure advice" {
  (accuracy, favorite, position) = each(
    (7, Bed.double(16), rules.new_turn(90)),
    (9, Bed.double(18), rules.new_turn(81)),
    (3, Bed.bull, rules.new_turn(32)),
    (7, Bed.double(16), Position { turn_start: 90, score: 70, darts: 2 }),
  )
  (coach, start) = (Coach.new(accuracy, favorite), pressed(position))
  finding = examined_dart(coach, start, Bed.single(20), hit: :single(20))
  for shown in [advise(:thrown(finding), coach).advised, finding.chosen] {
    legs = throw_legs(coach, start, shown.route[0])
    expect (F64(legs.count(turns => turns == 1)) / F64(legs.size) - shown.finish_chance).abs()
      < 0.012
    expect shown.turns is none
  }
}
