// Compares each dart of a round with the advice, and notes where she hesitated.
import ./advice { Coach, Route, Verdict }
import ./board { Bed }
import ./round { Dart, Aim }
import ./rules { Position }
import ./throwing { Chance }

// A pressure dart has no `turns`, since only this one counts.
pub data Choice { route: Route, turns: F64?, finish_chance: F64 }

// A bed that the advised dart often strays into, and the new route if the turn goes on.
pub data Stray { chance: Chance, replan: Route? }

pub data Finding {
  dart: Dart,
  verdict: Verdict,
  chosen: Choice,
  advised: Choice,
  strays: List<Stray>,
  is_slow_aim: Bool,
  is_slow_count: Bool,
}

// A target question that she hesitated over, and then left.
pub data NoThrow { aim: Aim, advised: Choice, strays: List<Stray> }

pub type Row = thrown(Finding) | no_throw(NoThrow)

const strays_shown = 2

// Whether a coach would teach the advised route, and each way on from a stray.
spec fn is_teachable_advice(position: Position, advised: Choice, strays: [Stray]) -> Bool {
  advice.is_teachable_route(position, advised.route) and every shown in strays {
    if shown.replan is some(route) {
      position.later_in_turn(shown.chance.hit) is some(next)
        and advice.is_teachable_route(next, route)
    }
  }
}

pub fn examine(dart: Dart, coach: Coach, time_limit: Duration) -> Finding {
  claim identical(result.dart, dart)
  claim identical(result.verdict, coach.judge(dart.aim.position, dart.target))
  claim result.has_hesitated()
    == (dart.aim.used_hint or dart.aim.time > time_limit or dart.count_time > time_limit)

  // A target that would bust is never among her good targets, wherever the dart landed.
  claim if result.is_well_chosen() { not rules.is_bust(dart.aim.position.score, dart.target) }

  // The routes in the review begin with her target and the advised one, and the advised route
  // finishes whenever any can.
  claim result.chosen.route[0] == dart.target
    and result.advised.route[0] == coach.route(dart.aim.position)[0]
  claim result.advised.route.size <= dart.aim.position.darts
  claim if rules.can_finish(dart.aim.position.score, dart.aim.position.darts) {
    advice.is_finish(dart.aim.position.score, result.advised.route)
  }

  claim is_teachable_advice(dart.aim.position, result.advised, result.strays)

  position = dart.aim.position
  advised = coach.route(position)[0]
  Finding {
    dart,
    verdict: coach.judge(position, dart.target),
    chosen: choice(coach, position, dart.target),
    advised: choice(coach, position, advised),
    strays: likely_strays(coach, position, advised),
    is_slow_aim: dart.aim.time > time_limit,
    is_slow_count: dart.count_time > time_limit,
  }
}

pub fn advise(aim: Aim, coach: Coach) -> NoThrow {
  claim result.aim == aim

  // She sees the route that a hint gives, which finishes whenever any can.
  claim result.advised.route == coach.route(aim.position)
  claim if rules.can_finish(aim.position.score, aim.position.darts) {
    advice.is_finish(aim.position.score, result.advised.route)
  }

  claim is_teachable_advice(aim.position, result.advised, result.strays)

  position = aim.position
  advised = coach.route(position)[0]
  NoThrow {
    aim,
    advised: choice(coach, position, advised),
    strays: likely_strays(coach, position, advised),
  }
}

fn choice(coach: Coach, position: Position, target: Bed) -> Choice {
  Choice {
    route: coach.route_through(position, target),
    turns: if position.is_pressure_dart() { none } else { coach.forecast(position, target).turns },
    finish_chance: coach.finish_chance(position, target),
  }
}

fn likely_strays(coach: Coach, position: Position, target: Bed) -> List<Stray> {
  near_misses = coach.chances(target).filter(chance => chance.hit != target)
  near_misses.first_items(strays_shown).map(chance => stray(coach, position, chance))
}

fn stray(coach: Coach, position: Position, chance: Chance) -> Stray {
  Stray { chance, replan: position.later_in_turn(chance.hit).map(next => coach.route(next)) }
}

pub fn Finding.has_hesitated(self) -> Bool { @is_slow_aim or @is_slow_count or @dart.aim.used_hint }
pub fn Finding.is_well_chosen(self) -> Bool { @verdict is :advised | :as_good }
pub fn Finding.is_well_counted(self) -> Bool { @dart.answer is some(answer) and answer.is_right }
pub fn Finding.is_miscounted(self) -> Bool { @dart.answer is some(answer) and not answer.is_right }
pub fn Finding.is_checkout(self) -> Bool { @dart.is_checkout() }

pub fn Finding.is_fluent(self) -> Bool {
  claim result
    == (not @has_hesitated() and @dart.answer?.is_right == true and @verdict is :advised | :as_good)

  @is_well_chosen() and @is_well_counted() and not @has_hesitated()
}

pub fn Row.finding(self) -> read Finding? {
  if self is :thrown(finding) { finding } else { none }
}

pub fn Row.position(self) -> Position {
  match self {
    :thrown(finding) => finding.dart.aim.position
    :no_throw(no_throw) => no_throw.aim.position
  }
}

pub fn Row.has_hesitated(self) -> Bool {
  match self {
    :thrown(finding) => finding.has_hesitated()
    :no_throw(_) => true
  }
}

pub fn Row.is_fluent(self) -> Bool { self is :thrown(finding) and finding.is_fluent() }
