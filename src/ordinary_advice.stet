// The advice for every dart but a pressure dart. It goes for the fewest turns on average.
part of advice

// Two targets count as equally good if they differ by no more than this many turns. The claims
// spell the number out, so that they check it.
const leeway = 0.06

// The targets that are as good as the best, with the quickest first.
fn Coach.ordinary_targets(self, position: Position) -> List<Bed> {
  claim every target in result {
    planner.candidates(position).has(target) and @is_near_quickest(position, target)
  }

  fewest_turns = @planner.best(position).turns
  good = planner.candidates(position)
    .filter(target => @forecast(position, target).turns <= fewest_turns + leeway)
  best_first(good, target => @forecast(position, target).turns)
}

// Whether this target takes at most 0.06 turns more than the planner's best.
pub spec fn Coach.is_near_quickest(self, position: Position, target: Bed) -> Bool {
  @forecast(position, target).turns <= @planner.best(position).turns + 0.06
}

// The planner can't give this chance, since a route to her favorite may be well off the best one's
// odds.
fn Coach.ordinary_chance(self, position: Position, target: Bed) -> F64 {
  @chance_through(position, target, next => @ordinary_chance(next, @route(next)[0]))
}

fn Coach.ordinary_verdict(self, position: Position, target: Bed, advised: Bed) -> Verdict {
  extra_turns = @forecast(position, target).turns - @forecast(position, advised).turns
  if extra_turns <= leeway { :as_good } else { :costly(extra_turns) }
}

// Whether the verdict is fair to a target that takes `extra` turns more than the advice.
spec fn is_fair_by_turns(verdict: Verdict, extra: F64) -> Bool {
  match verdict {
    :advised | :would_bust => true
    :as_good => extra <= 0.06
    :costly(shown) => not (extra <= 0.06) and identical(shown, extra)
    :less_likely(_, _) => false
  }
}
