import ./helpers { on, pressed }

fn Coach.says(self, score: rules.Score, darts: rules.Darts) -> Text {
  @route(on(score, darts)).map(bed => bed.label()).join(" ")
}

// These are the routes of the usual printed charts.
test "advice accounts for the darts in hand" {
  coach = Coach.new(9, :double(16))
  expect coach.says(50, 2) == "18 D16" and coach.says(50, 1) == "Bull"
  expect coach.says(170, 3) == "T20 T20 Bull" and coach.says(99, 2) == "T19 10"

  // With two darts, the treble is the one whose single still leaves the bull.
  expect coach.says(70, 3) == "T18 D8" and coach.says(70, 2) == "T20 D5"
  expect coach.says(64, 3) == "T16 D8" and coach.says(64, 2) == "T14 D11"
}

test "a less accurate player is sent to big singles" {
  expect Coach.new(9, :double(20)).says(76, 3) == "T20 D8"
  expect Coach.new(2, :double(20)).says(76, 3) == "20 16 D20"
}

test "routes lead to the favorite double unless that costs too much" {
  var coach = Coach.new(9, :double(20))
  expect coach.says(52, 3) == "12 D20" and coach.says(52, 1) == "12"
  coach.set_favorite(:double(16))
  expect coach.says(52, 3) == "20 D16" and coach.says(52, 1) == "20"
  expect coach.says(40, 2) == "D20"
}

test "a choice is costly only if it's clearly worse than the advice" {
  coach = Coach.new(9, :double(20))
  expect coach.judge(on(52, 3), :single(12)) is :advised
  expect coach.judge(on(52, 3), :single(20)) is :as_good

  // D1 leaves 50, which is hardly nearer a finish.
  expect coach.judge(on(52, 3), :double(1)) is :costly(extra) and 0.2 < extra < 0.3
}

test "a target that would bust is called that, whatever it costs in turns" {
  coach = Coach.new(9, :double(20))

  // T20 throws the turn away whenever it's hit, which is about one time in three.
  expect 0.3 < coach.turns(on(52, 3), :treble(20)) - coach.turns(on(52, 3), :single(12)) < 0.4
  expect coach.judge(on(52, 3), :treble(20)) is :would_bust

  // Going back to 32 beats being left on 2.
  last_dart = Position { turn_start: 32, score: 3, darts: 1 }
  expect coach.turns(last_dart, :single(20)) < coach.turns(last_dart, :single(1))
  expect coach.judge(last_dart, :single(20)) is :would_bust
}

test "following the advice checks out whenever that's possible, and never busts" {
  coach = Coach.new(each(1, 5, 10), each(Bed.double(16), :bull))
  for score in 2..=170 {
    for darts in 1..=3 {
      route = coach.route(on(score, darts))
      left = score_after(on(score, darts), route)
      expect (left is none) == rules.can_finish(score, darts)
      expect (left else 0) == score - route.sum(bed => Int(bed.points()))
      expect route.size == darts or (left is none and route.size < darts)
    }
  }
}

// The ordinary advice never busts when it's hit or passes up a finish, and on 60 or less it's a
// numbered single or the checkout. It may choose any other target.
fn allowed_targets(position: Position) -> List<Bed> {
  beds = board.targets.filter(bed => match bed {
    :single(_) => true
    :double(_) | :bull if bed.points() == position.score => true
    else => position.score > 60
  })

  finishing = beds.filter(bed => {
    rest = position.score - bed.points()
    (rest == 0 and bed is :double(_) | :bull)
      or (rest >= 2 and position.darts > 1 and rules.can_finish(rest, position.darts - 1))
  })

  if not finishing.is_empty() { return finishing }
  beds.filter(bed => position.score - bed.points() >= 2)
}

fn Coach.ends_on_favorite(self, position: Position, route: Route) -> Bool {
  rest = position.score - route.sum(bed => Int(bed.points()))
  if rest == 0 { route.last() == some(@favorite) } else { rest == @favorite.points() }
}

fn Coach.turns(self, position: Position, target: Bed) -> F64 { @forecast(position, target).turns }

fn Coach.check_route(self, position: Position) {
  ranked =
    allowed_targets(position).map(bed => (bed, @turns(position, bed))).sorted_by(pair => pair.1)
  fewest = ranked[0].1
  expect @planner.best(position).turns == fewest

  good = ranked.filter(((_, turns)) => turns <= fewest + 0.06)
  favored =
    good.first_where(((bed, _)) => @ends_on_favorite(position, @route_through(position, bed)))
  route = @route(position)
  expect good.any(((bed, _)) => bed == route[0])
  expect @ends_on_favorite(position, route) == (favored is not none)

  // Only the favorite is worth giving up any turns for, and no more of them than it takes.
  expect @turns(position, route[0]) == (favored.map(pair => pair.1) else fewest)
  if position.later_in_turn(route[0]) is some(next) { expect route[1..] == @route(next) }
}

test "advice is the best target, or the best that's as good and leads to the favorite" {
  set_time_limit(120s)
  var coach = Coach.new(each(1..=10), :bull)
  for favorite in board.targets.filter(bed => bed.is_double()) {
    coach.set_favorite(favorite)
    for score in 2..=170 {
      for darts in 1..=3 { coach.check_route(on(score, darts)) }
    }
  }
}

test "advice follows that rule whichever score the turn began on" {
  coach = Coach.new(7, :double(16))
  for turn_start in 2..=170 {
    for score in 2..=turn_start {
      for darts in 1..=2 { coach.check_route(Position { turn_start, score, darts }) }
    }
  }
}

test "advice follows that rule on every score up to 501" {
  set_time_limit(120s)
  (accuracy, favorite) = each((2, Bed.double(20)), (7, Bed.double(16)))
  coach = Coach.new(accuracy, favorite, 501)
  for score in 111..=501 {
    coach.check_route(rules.new_turn(score))
    for darts in 1..=2 {
      coach.check_route(Position { turn_start: min(score + 60, 501), score, darts })
    }
  }
}

test "far from a finish, the advice scores heavily" {
  (coach, position) = (Coach.new(7, :double(16), 301), rules.new_turn(301))
  expect coach.route(position)[0] == :treble(20)
  expect coach.judge(position, :treble(19)) is :as_good
  expect coach.judge(position, :single(1)) is :costly(extra) and extra.to_fixed(2) == "0.28"
}

test "a choice is as good up to 0.06 turns more than the advice, and costly beyond" {
  set_time_limit(120s)
  (accuracy, favorite) = each((3, Bed.double(16)), (7, Bed.double(20)), (10, Bed.bull))
  coach = Coach.new(accuracy, favorite)
  var extras = List<F64>()
  for score in 2..=170 {
    for darts in 1..=3 {
      position = on(score, darts)
      advised = coach.route(position)[0]
      for target in board.targets {
        extra = coach.turns(position, target) - coach.turns(position, advised)
        rest = score - target.points()
        expected: Verdict = if rest < 2 and not (rest == 0 and target is :double(_) | :bull) {
          :would_bust
        } else if target == advised {
          :advised
        } else if extra <= 0.06 {
          :as_good
        } else {
          :costly(extra)
        }

        expect coach.judge(position, target) == expected
        if expected is not :would_bust { extras.push(extra) }
      }
    }
  }

  expect extras.any(extra => 0.059 < extra < 0.06) and extras.any(extra => 0.06 < extra < 0.061)
}

// What following the advice really leads to. `turns` leaves out those after a turn that repeats.
data Prospect { turns: F64 = 0.0, finish_chance: F64 = 0.0, repeat_chance: F64 = 0.0 }

// Works that out exactly, from the odds and the routes alone. It goes from low scores to high.
type Follower {
  coach: Coach,
  turns_from: Map<Int, F64> = Map(),
  prospects: Map<Position, Prospect> = Map(),
}

fn Follower.prospect(edit self, position: Position) -> Prospect {
  if @prospects.get(position) is some(known) { return known }
  var total = Prospect {}
  for chance in copy @coach.chances(@coach.route(position)[0]) {
    after = match position.after(chance.hit) {
      none => Prospect { turns: 1.0, finish_chance: 1.0 }
      some(next) if next.darts < 3 => @prospect(next)
      some(next) if next.score == position.turn_start => Prospect { turns: 1.0, repeat_chance: 1.0 }
      some(next) => Prospect { turns: 1.0 + @turns(next.score) }
    }

    total.turns += chance.probability * after.turns
    total.finish_chance += chance.probability * after.finish_chance
    total.repeat_chance += chance.probability * after.repeat_chance
  }

  @prospects[position] = total
  total
}

fn Follower.turns(self, score: Int) -> F64 { @turns_from.get(score) else panic("it comes later") }

test "following the advice has the chance that's shown, and takes under 0.11 turns more" {
  set_time_limit(120s)

  // The first two cost the most turns of all 210 pairs, and the third changes a chance a lot.
  (accuracy, favorite) = each(
    (1, Bed.bull),
    (1, Bed.double(19)),
    (8, Bed.double(18)),
    (4, Bed.double(19)),
    (7, Bed.double(16)),
    (10, Bed.bull),
  )
  coach = Coach.new(accuracy, favorite)
  var follower = Follower { coach }
  for score in 2..=170 {
    opening = follower.prospect(rules.new_turn(score))
    follower.turns_from[score] = opening.turns / (1.0 - opening.repeat_chance)
  }

  for position, real in follower.prospects {
    advised = coach.route(position)[0]
    expect (coach.finish_chance(position, advised) - real.finish_chance).abs() < 1e-9
    turns = real.turns + real.repeat_chance * follower.turns(position.turn_start)
    expect -1e-4 < turns - coach.turns(position, advised) < 0.11
  }
}

test "under pressure, the advice goes for this turn" {
  var coach = Coach.new(7, :double(16))
  expect coach.says(70, 2) == "D19 D16"
  expect coach.route(pressed(on(70, 2))) == [:treble(20), :double(5)]
  expect coach.route(pressed(on(62, 2))) == [:treble(12), :double(13)]
  expect coach.route(pressed(on(90, 3))) == [:treble(20), :double(15)]
  expect coach.route(pressed(on(50, 1))) == [:bull]
  expect coach.route(pressed(on(75, 2)))[0] != :bull
  expect coach.route(pressed(on(99, 2))) == [:treble(19), :single(10)]

  expect coach.route(pressed(on(50, 2))) == [:single(18), :double(16)]
  coach.set_favorite(:double(20))
  expect coach.route(pressed(on(50, 2))) == [:single(10), :double(20)]
}

test "the advice is a finish whenever there's one, and passing it up for better is only as good" {
  coach = Coach.new(7, :double(16))
  expect coach.says(50, 1) == "Bull" and coach.says(70, 2) == "D19 D16"

  beginners = Coach.new(1, :double(16))
  expect beginners.says(6, 1) == "D3" and beginners.judge(on(6, 1), :single(2)) is :as_good

  experts = Coach.new(8, :double(16))
  expect experts.route(pressed(on(75, 2))) == [:treble(13), :double(18)]
  expect experts.judge(pressed(on(75, 2)), :bull) is :as_good
}

// The pressure advice as README.md words it, from the odds alone. It's filled in from one dart up.
type PressureModel { odds: Planner, favorite: Bed, advice: Map<(Int, Int), ModelRoute> = Map() }
data ModelRoute { targets: List<Bed>, chance: F64 }

// What's left to throw after this hit, if that finishes in this turn.
fn PressureModel.after(self, score: Int, darts: Int, hit: Bed) -> ModelRoute? {
  if hit.points() == score and hit is :double(_) | :bull {
    return ModelRoute { targets: [], chance: 1.0 }
  }

  @advice.get((score - hit.points(), darts - 1))
}

fn PressureModel.chance(self, score: Int, darts: Int, target: Bed) -> F64 {
  @odds.chances(target)
    .sum(odds => odds.probability * (@after(score, darts, odds.hit)?.chance else 0.0))
}

fn PressureModel.new(odds: Planner, favorite: Bed) -> PressureModel {
  var model = PressureModel { odds, favorite }
  for darts in 1..=3 {
    for score in 2..=170 {
      routes = board.targets
        .filter_map(target => {
          rest = try model.after(score, darts, target)
          ModelRoute {
            targets: [target] + rest.targets,
            chance: model.chance(score, darts, target),
          }
        })
        .sorted_by(route => -route.chance)

      best = routes.first() else continue
      favored = routes.first_where(
        route => route.chance >= 0.95 * best.chance and route.targets.last() == some(favorite)
      )
      model.advice[(score, darts)] = favored else best
    }
  }

  model
}

test "the pressure advice and its chance are the model's, at every accuracy and favorite" {
  set_time_limit(120s)
  var coach = Coach.new(each(1..=10), :bull)
  for favorite in board.targets.filter(bed => bed.is_double()) {
    coach.set_favorite(favorite)
    for (score, darts), expected in PressureModel.new(coach.planner, favorite).advice {
      position = pressed(on(score, darts))
      expect coach.route(position) == expected.targets
      expect (coach.finish_chance(position, expected.targets[0]) - expected.chance).abs() < 1e-12
    }
  }
}

test "pressure changes no advice on a score that the darts in hand can't finish" {
  coach = Coach.new(7, :double(16))
  for score in 2..=170 {
    for darts in 1..=3 {
      if rules.can_finish(score, darts) { continue }
      expect coach.route(pressed(on(score, darts))) == coach.route(on(score, darts))
    }
  }
}

test "a pressure dart is as good down to 95% of the advice's chance, and less likely below" {
  set_time_limit(120s)
  (accuracy, favorite) = each((3, Bed.double(16)), (7, Bed.double(20)), (10, Bed.bull))
  coach = Coach.new(accuracy, favorite)
  model = PressureModel.new(coach.planner, favorite)
  var shares = List<F64>()
  for (score, darts), advised in model.advice {
    for target in board.targets {
      chance = model.chance(score, darts, target)
      verdict = coach.judge(pressed(on(score, darts)), target)
      if score - target.points() < 2 and model.after(score, darts, target) is none {
        expect verdict is :would_bust
        continue
      }

      shares.push(chance / advised.chance)
      if target == advised.targets[0] {
        expect verdict is :advised
      } else if chance >= 0.95 * advised.chance {
        expect verdict is :as_good
      } else {
        expect verdict == :less_likely(chance, advised.chance)
      }
    }
  }

  expect shares.any(share => 0.945 < share < 0.95) and shares.any(share => 0.95 < share < 0.955)
}
