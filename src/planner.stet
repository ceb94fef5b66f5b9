// Works out how many turns each position is from a checkout, on average, at one accuracy.
//
// The plan goes for the finish whenever the darts in hand allow one, and sets a low score up only
// with singles. Within that, it picks the target that needs the fewest turns, counting every bed
// that the dart may stray into.
import ./board { Bed }
import ./rules { Position, Score }
import ./throwing { Accuracy, Chance }

pub data Forecast {
  // The average number of turns until the checkout, including this one.
  turns: F64,
  // The probability that this turn ends on the score that it began with.
  repeat_chance: F64,
}

// The forecasts for a turn that begins on one score. Each list has a score at `score - 2`.
data TurnPlan {
  turns: F64,
  with_one_dart: List<Forecast> = [],
  with_two_darts: List<Forecast> = [],
}

pub type Planner {
  pub readonly accuracy: Accuracy,
  // By the index of the target.
  odds: List<List<Chance>>,
  // A turn's starting score is at `score - 2`.
  plans: List<TurnPlan> = [],
}

// Plans the turns that begin on `highest` or less. The higher that is, the longer it takes.
pub fn Planner.new(accuracy: Accuracy, highest: Score = rules.highest_finish) -> Planner {
  var planner = Planner { accuracy, odds: board.all_beds.map(bed => throwing.odds(bed, accuracy)) }

  // A turn never ends above its starting score, so each plan needs only the lower ones and itself.
  for score in 2..=highest { planner.add_plan(score) }
  planner
}

pub fn Planner.covers(self, turn_start: Score) -> Bool { turn_start - 2 < @plans.size }

// A score up to this one is low. There the advice is only a numbered single or the checkout, except
// for a pressure dart. The claims spell the number out, so that they check it.
const highest_low_score = 60

// The targets that the plan chooses among. A bust on purpose sometimes saves a little, but it's
// left out, because it would teach a beginner to give up on scores that she should set up. For the
// same reason, a low score is set up only with singles, though a treble's strays may bust her back
// to a better one.
pub fn candidates(position: Position) -> List<Bed> {
  claim every target in result {
    not rules.is_bust(position.score, target)
      and keeps_any_finish(position, target)
      and is_single_or_checkout_if_low(position, target)
  }

  claim every target in board.targets {
    if position.keeps_finish(target) and is_single_or_checkout_if_low(position, target) {
      result.has(target)
    }
  }

  allowed = board.targets.filter(target => low_score_rule_allows(position, target))
  if rules.can_finish(position.score, position.darts) {
    allowed.filter(target => position.keeps_finish(target))
  } else {
    allowed.filter(target => rules.outcome(position.score, target) is :leaves(_))
  }
}

fn low_score_rule_allows(position: Position, target: Bed) -> Bool {
  if position.score > highest_low_score or position.is_pressure_dart() { return true }
  target is :single(_) or rules.outcome(position.score, target) is :checked_out
}

// The rule for low scores: on 60 or less, a numbered single or the checkout, except for a pressure
// dart. The claims use this in place of `low_score_rule_allows`, so that they check it.
pub spec fn is_single_or_checkout_if_low(position: Position, target: Bed) -> Bool {
  position.score > 60
    or position.is_pressure_dart()
    or target is :single(_)
    or (board.counts_double(target) and board.worth(target) == position.score)
}

// Whether the target keeps a finish, if the darts in hand have one.
pub spec fn keeps_any_finish(position: Position, target: Bed) -> Bool {
  position.keeps_finish(target) or not rules.can_finish(position.score, position.darts)
}

// Where a dart at this target may land, with the likeliest bed first.
pub fn Planner.chances(self, target: Bed) -> [Chance] { @odds[target.index()] }

// What to expect from throwing at this target, and following the plan after it.
pub fn Planner.forecast(self, position: Position, target: Bed) -> Forecast {
  var total = Forecast { turns: 0.0, repeat_chance: 0.0 }
  for chance in @chances(target) {
    after = @after_hit(position, chance.hit)
    total.turns += chance.probability * after.turns
    total.repeat_chance += chance.probability * after.repeat_chance
  }

  total
}

// What to expect from following the plan.
pub fn Planner.best(self, position: Position) -> Forecast {
  // Many targets share each bed, so looking the beds up once makes planning several times faster.
  turns_after = board.all_beds.map(hit => @after_hit(position, hit).turns)
  choices = candidates(position)
  target = choices.min_by(
    choice => @chances(choice).sum(chance => chance.probability * turns_after[chance.hit.index()])
  )
  @forecast(position, target else panic("a score that can be finished has a first dart"))
}

fn Planner.after_hit(self, position: Position, hit: Bed) -> Forecast {
  next = position.after(hit) else return Forecast { turns: 1.0, repeat_chance: 0.0 }
  plan = @plans[next.turn_start - 2]
  if next.darts < rules.darts_per_turn { return plan.later_forecast(next.score, next.darts) }
  Forecast {
    turns: 1.0 + plan.turns,
    repeat_chance: if next.score == position.turn_start { 1.0 } else { 0.0 },
  }
}

fn TurnPlan.later_forecast(self, score: Score, darts: rules.Darts) -> Forecast {
  if darts == 1 { @with_one_dart[score - 2] } else { @with_two_darts[score - 2] }
}

// In turns.
const precision = 1e-6

// What a bust costs depends on the very number that's being worked out. So this guesses it, picks
// the best targets for the guess, solves for the number that those give, and repeats until it's
// steady. That's policy iteration, which takes a few rounds.
fn Planner.add_plan(edit self, turn_start: Score) {
  at = @plans.size
  @plans.push(TurnPlan { turns: @plans.last()?.turns else 1.0 })
  loop {
    @plans[at].with_one_dart = @best_for_each_score(turn_start, 1)
    @plans[at].with_two_darts = @best_for_each_score(turn_start, 2)
    opening = @best(rules.new_turn(turn_start))
    correction = (opening.turns - @plans[at].turns) / (1.0 - opening.repeat_chance)
    if correction.abs() < precision { return }
    @plans[at].turns += correction
  }
}

fn Planner.best_for_each_score(self, turn_start: Score, darts: rules.Darts) -> List<Forecast> {
  List.filled_by(turn_start - 1, at => {
    score = at + 2

    // Where a turn began only matters if it can end there, by a bust or by scoring nothing. So most
    // of a high score's plan is the same as the one below it.
    if score < turn_start - 1 and rules.is_safe_from_bust(score, darts) {
      @plans[turn_start - 3].later_forecast(score, darts)
    } else {
      @best(Position { turn_start, score, darts })
    }
  })
}
