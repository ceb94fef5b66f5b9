// Compares each dart of a round with the advice, and notes where she hesitated.
import ./advice { Coach, Route, Verdict }
import ./board { Bed }
import ./round { Dart, Aim }
import ./rules { Position }
import ./throwing { Chance }

// A pressure dart has no `turns`, since only this one counts.
pub data Choice { route: Route, turns: F64?, finish_chance: F64 }

// A bed that the advised dart often strays into, and the new route if the turn goes on.
pub data Stray { chance: Chance, replan: Route? }

// What the review makes of a dart that she threw.
pub data Finding {
  dart: Dart,
  verdict: Verdict,
  chosen: Choice,
  is_slow_aim: Bool,
  is_slow_count: Bool,
}

// She either threw, or hesitated over the target and then left it.
pub type Attempt = thrown(Finding) | no_throw(Aim)

// What she did, beside the advice for where she stood.
pub data Row { attempt: Attempt, advised: Choice, strays: List<Stray> }

const strays_shown = 2

pub fn examine(dart: Dart, coach: Coach, time_limit: Duration) -> Finding {
  claim identical(result.dart, dart)
  claim identical(result.verdict, coach.judge(dart.aim.position, dart.target))
  claim result.has_hesitated()
    == (dart.aim.used_hint or dart.aim.time > time_limit or dart.count_time > time_limit)

  // A target that would bust is never among her good targets, wherever the dart landed.
  claim if result.is_well_chosen() { not rules.is_bust(dart.aim.position.score, dart.target) }

  // The route that's shown as hers begins with her target.
  claim result.chosen.route[0] == dart.target

  Finding {
    dart,
    verdict: coach.judge(dart.aim.position, dart.target),
    chosen: choice(coach, dart.aim.position, dart.target),
    is_slow_aim: dart.aim.time > time_limit,
    is_slow_count: dart.count_time > time_limit,
  }
}

pub fn advise(attempt: Attempt, coach: Coach) -> Row {
  claim identical(result.attempt, attempt)

  // She sees the route that a hint gives, which finishes whenever any can.
  spec from = attempt.aim().position
  claim result.advised.route == coach.route(from)
  claim result.advised.route.size <= from.darts
  claim if rules.can_finish(from.score, from.darts) {
    advice.is_finish(from.score, result.advised.route)
  }

  // The rule for low scores holds for that route, and for each way on from a stray.
  claim advice.sets_up_low_scores_with_singles(from, result.advised.route)
  claim every shown in result.strays {
    if shown.replan is some(route) {
      from.later_in_turn(shown.chance.hit) is some(next)
        and advice.sets_up_low_scores_with_singles(next, route)
    }
  }

  position = attempt.aim().position
  target = coach.route(position)[0]
  Row {
    attempt,
    advised: choice(coach, position, target),
    strays: likely_strays(coach, position, target),
  }
}

fn choice(coach: Coach, position: Position, target: Bed) -> Choice {
  Choice {
    route: coach.route_through(position, target),
    turns: if position.is_pressure_dart() { none } else { coach.forecast(position, target).turns },
    finish_chance: coach.finish_chance(position, target),
  }
}

fn likely_strays(coach: Coach, position: Position, target: Bed) -> List<Stray> {
  near_misses = coach.chances(target).filter(chance => chance.hit != target)
  near_misses.first_items(strays_shown).map(chance => stray(coach, position, chance))
}

fn stray(coach: Coach, position: Position, chance: Chance) -> Stray {
  Stray { chance, replan: position.later_in_turn(chance.hit).map(next => coach.route(next)) }
}

pub fn Finding.has_hesitated(self) -> Bool { @is_slow_aim or @is_slow_count or @dart.aim.used_hint }
pub fn Finding.is_well_chosen(self) -> Bool { @verdict is :advised | :as_good }
pub fn Finding.is_well_counted(self) -> Bool { @dart.answer is some(answer) and answer.is_right }
fn Finding.is_miscounted(self) -> Bool { @dart.answer is some(answer) and not answer.is_right }
pub fn Finding.has_stumbled(self) -> Bool { @has_hesitated() or @is_miscounted() }
pub fn Finding.is_checkout(self) -> Bool { @dart.is_checkout() }

pub fn Finding.is_fluent(self) -> Bool {
  claim result
    == (not @has_hesitated() and @dart.answer?.is_right == true and @verdict is :advised | :as_good)

  @is_well_chosen() and @is_well_counted() and not @has_hesitated()
}

pub fn Attempt.aim(self) -> Aim {
  // The claims of `advise` rely on this to say where she stood.
  claim if self is :thrown(examined) { result == examined.dart.aim }
  claim if self is :no_throw(left) { result == left }

  match self {
    :thrown(finding) => finding.dart.aim
    :no_throw(aim) => aim
  }
}

pub fn Row.position(self) -> Position { @attempt.aim().position }

pub fn Row.finding(self) -> read Finding? {
  if @attempt is :thrown(finding) { finding } else { none }
}

pub fn Row.has_hesitated(self) -> Bool {
  match @attempt {
    :thrown(finding) => finding.has_hesitated()
    :no_throw(_) => true
  }
}

pub fn Row.is_fluent(self) -> Bool { @attempt is :thrown(finding) and finding.is_fluent() }
