// The advice for a pressure dart. It goes for the best chance of finishing in this turn.
part of advice

// A target is as good as another if it has this share of its chance. The claims spell the number
// out, so that they check it.
const pressure_share = 0.95

// The targets that are as good as the best, with the likeliest first.
fn Coach.pressure_targets(self, position: Position) -> List<Bed> {
  require position.is_pressure_dart()

  claim every target in result {
    position.keeps_finish(target) and @is_near_likeliest(position, target)
  }

  choices = planner.candidates(position)
  chances = choices.map(target => @pressure_chance(position, target))
  good = choices.filter(target => {
    chance = @pressure_chance(position, target)
    chances.all(other => chance >= pressure_share * other)
  })

  best_first(good, target => -@pressure_chance(position, target))
}

// Whether this target has at least 95% of the chance of any that keeps a finish.
pub spec fn Coach.is_near_likeliest(self, position: Position, target: Bed) -> Bool {
  every other in board.targets {
    if position.keeps_finish(other) {
      @pressure_chance(position, target) >= 0.95 * @pressure_chance(position, other)
    }
  }
}

// This looks the later darts up, since choosing a target weighs every other, and working them all
// out afresh would keep her waiting.
fn Coach.pressure_chance(self, position: Position, target: Bed) -> F64 {
  @chance_through(position, target, next => {
    @later_chances.get((next.score, next.darts)) else panic("every finish has a chance")
  })
}

// The chances with two darts follow from those with one.
fn Coach.work_out_later_chances(edit self) {
  for darts in 1..rules.darts_per_turn {
    for score in 2..=rules.highest_finish {
      position = Position { turn_start: score, score, darts, is_under_pressure: true }
      if position.is_pressure_dart() {
        @later_chances[(score, darts)] = @pressure_chance(position, @route(position)[0])
      }
    }
  }
}

fn Coach.pressure_verdict(self, position: Position, target: Bed, advised: Bed) -> Verdict {
  chance = @pressure_chance(position, target)
  advised_chance = @pressure_chance(position, advised)
  if chance >= pressure_share * advised_chance { return :as_good }
  :less_likely(chance, advised_chance)
}

// Whether the verdict is fair, given the chances of her target and of the advice.
spec fn is_fair_by_chance(verdict: Verdict, hers: F64, advised: F64) -> Bool {
  match verdict {
    :advised | :would_bust => true
    :as_good => hers >= 0.95 * advised
    :less_likely(first, second) =>
      not (hers >= 0.95 * advised) and identical((first, second), (hers, advised))
    :costly(_) => false
  }
}
