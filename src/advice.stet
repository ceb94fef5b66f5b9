// Turns the planner's forecasts into routes that suit a player, and judges her choices by them.
import ./board { Bed }
import ./planner { Planner }
import ./rules { Position }
import ./throwing { Accuracy }

pub type Double = Bed where it.is_double()

// The planner is large, and the interface copies its state at every key.
pub type Coach { planner: Frozen<Planner>, pub favorite: Double }

// It can advise on the turns that begin on `highest` or less.
pub fn Coach.new(
  accuracy: Accuracy,
  favorite: Double,
  highest: rules.Score = rules.highest_finish,
) -> Coach {
  Coach { planner: Frozen.of(Planner.new(accuracy, highest)), favorite }
}

pub fn Coach.covers(self, turn_start: rules.Score) -> Bool { @planner.covers(turn_start) }

pub fn Coach.accuracy(self) -> Accuracy { @planner.accuracy }

pub fn Coach.chances(self, target: Bed) -> [throwing.Chance] { @planner.chances(target) }

pub fn Coach.forecast(self, position: Position, target: Bed) -> planner.Forecast {
  @planner.forecast(position, target)
}

// Two targets count as equally good if they differ by no more than this many turns. The claims
// spell the number out, so that they check it.
const leeway = 0.06

// The targets for the rest of a turn, supposing that each one is hit.
pub type Route = List<Bed> where not it.is_empty()

// Whether hitting each target in turn takes the score to zero, with no bust and a double last.
pub spec fn is_finish(score: Int, route: [Bed]) -> Bool {
  first = route.first() else return false
  left = score - board.worth(first)
  if route.size == 1 { return left == 0 and board.counts_double(first) }
  left >= 2 and is_finish(left, route[1..])
}

// `can_finish` is a list of scores, and this shows that it leaves out none that has a finish.
pub proof fn no_finish_is_overlooked(score: rules.Score, darts: rules.Darts, route: [Bed]) {
  require route.size <= darts and is_finish(score, route)
  claim rules.can_finish(score, darts)

  if route.size > 1 {
    no_finish_is_overlooked(score - board.worth(route[0]), darts - 1, route[1..])
  }
}

// Among the targets that are as good as the best, this prefers one that leads to the favorite.
pub fn Coach.route(self, position: Position) -> Route {
  claim result.size <= position.darts
  claim if rules.can_finish(position.score, position.darts) { is_finish(position.score, result) }
  claim planner.is_sensible(position, result[0])
  claim @forecast(position, result[0]).turns <= @planner.best(position).turns + 0.06

  fewest_turns = @planner.best(position).turns
  good_targets = planner.candidates(position)
    .filter(target => @forecast(position, target).turns <= fewest_turns + leeway)

  chosen = good_targets.min_by(target => {
    route = @route_through(position, target)
    (not @leads_to_favorite(position, route), @forecast(position, target).turns)
  })

  @route_through(position, chosen else panic("the best target is as good as itself"))
}

// The route that begins with this target, and follows the advice from there.
pub fn Coach.route_through(self, position: Position, target: Bed) -> Route {
  claim result.size <= position.darts and result[0] == target
  claim if position.keeps_finish(target) { is_finish(position.score, result) }

  var route: List<Bed> = [target]
  if position.later_in_turn(target) is some(next) { route += @route(next) }
  route
}

// The probability of checking out in this turn, if she throws at this target and then follows the
// advice. The planner can't say, since a route to her favorite may be well off the best one's odds.
pub fn Coach.finish_chance(self, position: Position, target: Bed) -> F64 {
  useful = @chances(target).filter(chance => position.keeps_finish(chance.hit))
  useful.sum(chance => match position.later_in_turn(chance.hit) {
    some(next) => chance.probability * @finish_chance(next, @route(next)[0])
    none => chance.probability
  })
}

// Whether the route checks out on the favorite, or leaves it for the next turn.
fn Coach.leads_to_favorite(self, position: Position, route: Route) -> Bool {
  match score_after(position, route) {
    some(score) => score == @favorite.points()
    none => route.last() == some(@favorite)
  }
}

// The score once the whole route has been hit, or none if it checks out.
pub fn score_after(position: Position, route: [Bed]) -> rules.Score? {
  var current = position
  for hit in route { current = try current.after(hit) }
  current.score
}

pub type Verdict = advised | as_good | costly(extra_turns: F64) | would_bust

pub fn Coach.judge(self, position: Position, target: Bed) -> Verdict {
  claim (result is :advised) == (target == @route(position)[0])
  claim (result is :would_bust) == rules.is_bust(position.score, target)
  claim {
    extra = @forecast(position, target).turns - @forecast(position, @route(position)[0]).turns
    match result {
      :advised | :would_bust => true
      :as_good => extra <= 0.06
      :costly(shown) => not (extra <= 0.06) and identical(shown, extra)
    }
  }

  // A target that would bust is never called good.
  claim if result is :advised | :as_good { not rules.is_bust(position.score, target) }

  advised = @route(position)[0]
  if target == advised { return :advised }

  // A bust may even save turns, but there's no telling one on purpose from a slip.
  if rules.outcome(position.score, target) is :bust(_) { return :would_bust }

  extra_turns = @forecast(position, target).turns - @forecast(position, advised).turns
  if extra_turns <= leeway { :as_good } else { :costly(extra_turns) }
}
