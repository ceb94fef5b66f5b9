// Turns the planner's forecasts into routes that suit a player, and judges her choices by them.
//
// There are two kinds of advice, with a part for each, which has its good targets, its chance of
// finishing and its verdicts. This file has what they share.
part ordinary_advice, pressure_advice

import ./board { Bed }
import ./planner { Planner }
import ./rules { Position }
import ./throwing { Accuracy }

pub type Double = Bed where it.is_double()

// The planner is large, and the interface copies its state at every key.
pub type Coach {
  planner: Frozen<Planner>,
  pub readonly favorite: Double,
  // The chance that the pressure advice finishes, by the score and the darts left later in a turn.
  later_chances: Map<(rules.Score, rules.Darts), F64> = Map(),
}

// It can advise on the turns that begin on `highest` or less.
pub fn Coach.new(
  accuracy: Accuracy,
  favorite: Double,
  highest: rules.Score = rules.highest_finish,
) -> Coach {
  var coach = Coach { planner: Frozen.of(Planner.new(accuracy, highest)), favorite }
  coach.set_favorite(favorite)
  coach
}

// The pressure advice depends on the favorite, and so do its chances.
pub fn Coach.set_favorite(edit self, favorite: Double) {
  @favorite = favorite
  @work_out_later_chances()
}

pub fn Coach.covers(self, turn_start: rules.Score) -> Bool { @planner.covers(turn_start) }

pub fn Coach.accuracy(self) -> Accuracy { @planner.accuracy }

pub fn Coach.chances(self, target: Bed) -> [throwing.Chance] { @planner.chances(target) }

pub fn Coach.forecast(self, position: Position, target: Bed) -> planner.Forecast {
  @planner.forecast(position, target)
}

// The targets for the rest of a turn, supposing that each one is hit.
pub type Route = List<Bed> where not it.is_empty()

// Whether hitting each target in turn takes the score to zero, with no bust and a double last.
pub spec fn is_finish(score: Int, route: [Bed]) -> Bool {
  first = route.first() else return false
  left = score - board.worth(first)
  if route.size == 1 { return left == 0 and board.counts_double(first) }
  left >= 2 and is_finish(left, route[1..])
}

// Whether every dart of the route keeps to the rule for low scores, if each is hit in turn.
pub spec fn sets_up_low_scores_with_singles(position: Position, route: [Bed]) -> Bool {
  first = route.first() else return true
  planner.is_single_or_checkout_if_low(position, first) and match position.later_in_turn(first) {
    some(next) => sets_up_low_scores_with_singles(next, route[1..])
    none => route.size == 1
  }
}

// `can_finish` is a list of scores, and this shows that it leaves out none that has a finish.
pub proof fn no_finish_is_overlooked(score: rules.Score, darts: rules.Darts, route: [Bed]) {
  require route.size <= darts and is_finish(score, route)
  claim rules.can_finish(score, darts)

  if route.size > 1 {
    no_finish_is_overlooked(score - board.worth(route[0]), darts - 1, route[1..])
  }
}

// Among the targets that are as good as the best, this prefers one that leads to the favorite.
pub fn Coach.route(self, position: Position) -> Route {
  claim result.size <= position.darts
  claim if rules.can_finish(position.score, position.darts) { is_finish(position.score, result) }
  claim not rules.is_bust(position.score, result[0])
    and planner.keeps_any_finish(position, result[0])
  claim sets_up_low_scores_with_singles(position, result)
  claim if position.is_pressure_dart() {
    @is_near_likeliest(position, result[0])
  } else {
    @is_near_quickest(position, result[0])
  }

  good_targets = if position.is_pressure_dart() {
    @pressure_targets(position)
  } else {
    @ordinary_targets(position)
  }

  best = good_targets.first() else panic("the best target is as good as itself")
  favored = good_targets.first_where(target => {
    @leads_to_favorite(position, @route_through(position, target))
  })

  @route_through(position, favored else best)
}

// The best target has the lowest cost. Each cost is worked out just once, since `sorted_by` would
// ask for it at every comparison, which makes a route several times slower.
fn best_first(targets: [Bed], cost: fn(Bed) -> F64) -> List<Bed> {
  claim every target in result { targets.has(target) }

  targets.map(target => (target, cost(target))).sorted_by(pair => pair.1).map(pair => pair.0)
}

// The route that begins with this target, and follows the advice from there.
pub fn Coach.route_through(self, position: Position, target: Bed) -> Route {
  claim result.size <= position.darts and result[0] == target
  claim if position.keeps_finish(target) { is_finish(position.score, result) }
  claim if planner.is_single_or_checkout_if_low(position, target) {
    sets_up_low_scores_with_singles(position, result)
  }

  var route: List<Bed> = [target]
  if position.later_in_turn(target) is some(next) { route += @route(next) }
  route
}

// The probability of checking out in this turn, if she throws at this target and then follows the
// advice.
pub fn Coach.finish_chance(self, position: Position, target: Bed) -> F64 {
  claim if position.is_pressure_dart() { identical(result, @pressure_chance(position, target)) }

  if position.is_pressure_dart() {
    @pressure_chance(position, target)
  } else {
    @ordinary_chance(position, target)
  }
}

// Adds that probability up over where the dart may land, given the chance from each later position.
fn Coach.chance_through(
  self,
  position: Position,
  target: Bed,
  chance_from: fn(Position) -> F64,
) -> F64 {
  useful = @chances(target).filter(chance => position.keeps_finish(chance.hit))
  useful.sum(chance => match position.later_in_turn(chance.hit) {
    some(next) => chance.probability * chance_from(next)
    none => chance.probability
  })
}

// Whether the route checks out on the favorite, or leaves it for the next turn.
fn Coach.leads_to_favorite(self, position: Position, route: Route) -> Bool {
  match score_after(position, route) {
    some(score) => score == @favorite.points()
    none => route.last() == some(@favorite)
  }
}

// The score once the whole route has been hit, or none if it checks out.
pub fn score_after(position: Position, route: [Bed]) -> rules.Score? {
  var current = position
  for hit in route { current = try current.after(hit) }
  current.score
}

pub type Verdict =
  | advised
  | as_good
  | costly(extra_turns: F64)
  // A costly choice for a pressure dart.
  | less_likely(chance: F64, advised_chance: F64)
  | would_bust

pub fn Coach.judge(self, position: Position, target: Bed) -> Verdict {
  claim (result is :advised) == (target == @route(position)[0])
  claim (result is :would_bust) == rules.is_bust(position.score, target)
  claim if position.is_pressure_dart() {
    advised_chance = @pressure_chance(position, @route(position)[0])
    is_fair_by_chance(result, @pressure_chance(position, target), advised_chance)
  } else {
    advised_turns = @forecast(position, @route(position)[0]).turns
    is_fair_by_turns(result, @forecast(position, target).turns - advised_turns)
  }

  advised = @route(position)[0]
  if target == advised { return :advised }

  // A bust may even save turns, but there's no telling one on purpose from a slip.
  if rules.outcome(position.score, target) is :bust(_) { return :would_bust }

  if position.is_pressure_dart() {
    @pressure_verdict(position, target, advised)
  } else {
    @ordinary_verdict(position, target, advised)
  }
}
