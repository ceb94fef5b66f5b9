// Turns the planner's forecasts into routes that suit a player, and judges her choices by them.
import ./board { Bed }
import ./planner { Planner }
import ./rules { Position }
import ./throwing { Accuracy }

pub type Double = Bed where it.is_double()

// The planner is large, and the interface copies its state at every key.
pub type Coach {
  planner: Frozen<Planner>,
  pub readonly favorite: Double,
  // The chance that the pressure advice finishes, by the score and the darts left later in a turn.
  later_chances: Map<(rules.Score, rules.Darts), F64> = Map(),
}

// It can advise on the turns that begin on `highest` or less.
pub fn Coach.new(
  accuracy: Accuracy,
  favorite: Double,
  highest: rules.Score = rules.highest_finish,
) -> Coach {
  var coach = Coach { planner: Frozen.of(Planner.new(accuracy, highest)), favorite }
  coach.set_favorite(favorite)
  coach
}

// The pressure advice depends on the favorite, and so do its chances. Those with two darts follow
// from those with one.
pub fn Coach.set_favorite(edit self, favorite: Double) {
  @favorite = favorite
  for darts in 1..rules.darts_per_turn {
    for score in 2..=rules.highest_finish {
      position = Position { turn_start: score, score, darts, is_under_pressure: true }
      if position.is_pressure_dart() {
        @later_chances[(score, darts)] = @pressure_chance(position, @route(position)[0])
      }
    }
  }
}

pub fn Coach.covers(self, turn_start: rules.Score) -> Bool { @planner.covers(turn_start) }

pub fn Coach.accuracy(self) -> Accuracy { @planner.accuracy }

pub fn Coach.chances(self, target: Bed) -> [throwing.Chance] { @planner.chances(target) }

pub fn Coach.forecast(self, position: Position, target: Bed) -> planner.Forecast {
  @planner.forecast(position, target)
}

// Two targets count as equally good if they differ by no more than this many turns. The claims
// spell the number out, so that they check it.
const leeway = 0.06

// For a pressure dart, a target is as good as another if it has this share of its chance.
const pressure_share = 0.95

// The targets for the rest of a turn, supposing that each one is hit.
pub type Route = List<Bed> where not it.is_empty()

// Whether hitting each target in turn takes the score to zero, with no bust and a double last.
pub spec fn is_finish(score: Int, route: [Bed]) -> Bool {
  first = route.first() else return false
  left = score - board.worth(first)
  if route.size == 1 { return left == 0 and board.counts_double(first) }
  left >= 2 and is_finish(left, route[1..])
}

// Whether every dart of the route keeps to the rule for low scores, if each is hit in turn.
pub spec fn sets_up_low_scores_with_singles(position: Position, route: [Bed]) -> Bool {
  first = route.first() else return true
  planner.is_single_or_checkout_if_low(position, first) and match position.later_in_turn(first) {
    some(next) => sets_up_low_scores_with_singles(next, route[1..])
    none => route.size == 1
  }
}

// `can_finish` is a list of scores, and this shows that it leaves out none that has a finish.
pub proof fn no_finish_is_overlooked(score: rules.Score, darts: rules.Darts, route: [Bed]) {
  require route.size <= darts and is_finish(score, route)
  claim rules.can_finish(score, darts)

  if route.size > 1 {
    no_finish_is_overlooked(score - board.worth(route[0]), darts - 1, route[1..])
  }
}

// Among the targets that are as good as the best, this prefers one that leads to the favorite.
pub fn Coach.route(self, position: Position) -> Route {
  claim result.size <= position.darts
  claim if rules.can_finish(position.score, position.darts) { is_finish(position.score, result) }
  claim not rules.is_bust(position.score, result[0])
    and planner.keeps_any_finish(position, result[0])
  claim sets_up_low_scores_with_singles(position, result)
  claim if position.is_pressure_dart() {
    @is_near_likeliest(position, result[0])
  } else {
    @forecast(position, result[0]).turns <= @planner.best(position).turns + 0.06
  }

  good_targets = if position.is_pressure_dart() {
    @likeliest_targets(position)
  } else {
    @quickest_targets(position)
  }

  chosen = good_targets.min_by(target => {
    route = @route_through(position, target)
    (not @leads_to_favorite(position, route), @cost(position, target))
  })

  @route_through(position, chosen else panic("the best target is as good as itself"))
}

// The better of two targets has the lower cost.
fn Coach.cost(self, position: Position, target: Bed) -> F64 {
  if position.is_pressure_dart() {
    -@pressure_chance(position, target)
  } else {
    @forecast(position, target).turns
  }
}

fn Coach.quickest_targets(self, position: Position) -> List<Bed> {
  fewest_turns = @planner.best(position).turns
  planner.candidates(position)
    .filter(target => @forecast(position, target).turns <= fewest_turns + leeway)
}

fn Coach.likeliest_targets(self, position: Position) -> List<Bed> {
  require position.is_pressure_dart()

  claim every target in result {
    position.keeps_finish(target) and @is_near_likeliest(position, target)
  }

  choices = planner.candidates(position)
  chances = choices.map(target => @pressure_chance(position, target))

  choices.filter(target => {
    chance = @pressure_chance(position, target)
    chances.all(other => chance >= pressure_share * other)
  })
}

// Whether this target has at least 95% of the chance of any that keeps a finish.
pub spec fn Coach.is_near_likeliest(self, position: Position, target: Bed) -> Bool {
  every other in board.targets {
    if position.keeps_finish(other) {
      @pressure_chance(position, target) >= 0.95 * @pressure_chance(position, other)
    }
  }
}

// `finish_chance` for a pressure dart. It looks the later darts up, since choosing a target weighs
// every other, and working them all out afresh would keep her waiting.
fn Coach.pressure_chance(self, position: Position, target: Bed) -> F64 {
  useful = @chances(target).filter(chance => position.keeps_finish(chance.hit))
  useful.sum(chance => match position.later_in_turn(chance.hit) {
    some(next) => chance.probability
      * (@later_chances.get((next.score, next.darts)) else panic("every finish has a chance"))
    none => chance.probability
  })
}

// The route that begins with this target, and follows the advice from there.
pub fn Coach.route_through(self, position: Position, target: Bed) -> Route {
  claim result.size <= position.darts and result[0] == target
  claim if position.keeps_finish(target) { is_finish(position.score, result) }
  claim if planner.is_single_or_checkout_if_low(position, target) {
    sets_up_low_scores_with_singles(position, result)
  }

  var route: List<Bed> = [target]
  if position.later_in_turn(target) is some(next) { route += @route(next) }
  route
}

// The probability of checking out in this turn, if she throws at this target and then follows the
// advice. The planner can't say, since a route to her favorite may be well off the best one's odds.
pub fn Coach.finish_chance(self, position: Position, target: Bed) -> F64 {
  claim if position.is_pressure_dart() { identical(result, @pressure_chance(position, target)) }

  if position.is_pressure_dart() { return @pressure_chance(position, target) }
  useful = @chances(target).filter(chance => position.keeps_finish(chance.hit))
  useful.sum(chance => match position.later_in_turn(chance.hit) {
    some(next) => chance.probability * @finish_chance(next, @route(next)[0])
    none => chance.probability
  })
}

// Whether the route checks out on the favorite, or leaves it for the next turn.
fn Coach.leads_to_favorite(self, position: Position, route: Route) -> Bool {
  match score_after(position, route) {
    some(score) => score == @favorite.points()
    none => route.last() == some(@favorite)
  }
}

// The score once the whole route has been hit, or none if it checks out.
pub fn score_after(position: Position, route: [Bed]) -> rules.Score? {
  var current = position
  for hit in route { current = try current.after(hit) }
  current.score
}

pub type Verdict =
  | advised
  | as_good
  | costly(extra_turns: F64)
  // A costly choice for a pressure dart.
  | less_likely(chance: F64, advised_chance: F64)
  | would_bust

pub fn Coach.judge(self, position: Position, target: Bed) -> Verdict {
  claim (result is :advised) == (target == @route(position)[0])
  claim (result is :would_bust) == rules.is_bust(position.score, target)
  claim if position.is_pressure_dart() {
    hers = @pressure_chance(position, target)
    best = @pressure_chance(position, @route(position)[0])
    match result {
      :advised | :would_bust => true
      :as_good => hers >= 0.95 * best
      :less_likely(first, second) =>
        not (hers >= 0.95 * best) and identical((first, second), (hers, best))
      :costly(_) => false
    }
  } else {
    extra = @forecast(position, target).turns - @forecast(position, @route(position)[0]).turns
    match result {
      :advised | :would_bust => true
      :as_good => extra <= 0.06
      :costly(shown) => not (extra <= 0.06) and identical(shown, extra)
      :less_likely(_, _) => false
    }
  }

  // A target that would bust is never called good.
  claim if result is :advised | :as_good { not rules.is_bust(position.score, target) }

  advised = @route(position)[0]
  if target == advised { return :advised }

  // A bust may even save turns, but there's no telling one on purpose from a slip.
  if rules.outcome(position.score, target) is :bust(_) { return :would_bust }

  if position.is_pressure_dart() {
    (chance, advised_chance) =
      (@pressure_chance(position, target), @pressure_chance(position, advised))
    if chance >= pressure_share * advised_chance { return :as_good }
    return :less_likely(chance, advised_chance)
  }

  extra_turns = @forecast(position, target).turns - @forecast(position, advised).turns
  if extra_turns <= leeway { :as_good } else { :costly(extra_turns) }
}
