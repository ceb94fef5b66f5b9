// The rules of counting down to zero and finishing on a double.
import ./board { Bed }

// T20, T20, Bull.
pub const highest_finish = 170
pub const highest_score = 501
pub const darts_per_turn = 3

pub type Score = Int where 2 <= it <= highest_score
pub type Darts = Int where 1 <= it <= darts_per_turn

// Where a player stands before a dart. `darts` counts those still in hand. A turn is under pressure
// if there may be no next one.
pub data Position { turn_start: Score, score: Score, darts: Darts, is_under_pressure: Bool = false }
  where score <= turn_start and (darts < darts_per_turn or score == turn_start)

pub fn new_turn(score: Score, is_under_pressure: Bool = false) -> Position {
  Position { turn_start: score, score, darts: darts_per_turn, is_under_pressure }
}

pub type Bust = below_zero | left_one | no_double
pub type Outcome = checked_out | bust(Bust) | leaves(Score)

pub fn outcome(score: Score, hit: Bed) -> Outcome {
  claim (result is :checked_out) == (board.worth(hit) == score and board.counts_double(hit))
  claim (result is :bust(_)) == is_bust(score, hit)
  claim if result is :leaves(rest) { rest == score - board.worth(hit) }

  left = score - hit.points()
  if left < 0 { return :bust(:below_zero) }
  if left == 0 {
    return if hit.is_double() { :checked_out } else { :bust(:no_double) }
  }

  if left == 1 { :bust(:left_one) } else { :leaves(left) }
}

pub spec fn is_bust(score: Int, hit: Bed) -> Bool {
  left = score - board.worth(hit)
  left < 0 or left == 1 or (left == 0 and not board.counts_double(hit))
}

// Returns where the next dart is thrown from, or none after a checkout.
pub fn Position.after(self, hit: Bed) -> Position? {
  // Every legal finish is accepted, and nothing else is.
  claim (result is none)
    == ((hit is :double(number) and 2 * number == @score) or (hit is :bull and @score == 50))

  // A bust ends the turn, and restores the score that it began with.
  claim if is_bust(@score, hit) {
    result is some(next) and next.score == @turn_start and next.darts == 3
  }

  // Any other dart counts, and the third one ends the turn.
  claim if result is some(next) and not is_bust(@score, hit) {
    next.score == @score - board.worth(hit)
      and if @darts == 1 {
        next.darts == 3
      } else {
        next.darts == @darts - 1 and next.turn_start == @turn_start
      }
  }

  // No dart can cost her what she scored in an earlier turn.
  claim if result is some(next) { next.score <= next.turn_start <= @turn_start }

  // Pressure lasts for a whole turn, and no longer.
  claim if result is some(next) {
    next.is_under_pressure == (@is_under_pressure and next.darts < 3)
  }

  match outcome(@score, hit) {
    :checked_out => none
    :bust(_) => new_turn(@turn_start)
    :leaves(score) if @darts == 1 => new_turn(score)
    :leaves(score) => Position { ..self, score, darts: @darts - 1 }
  }
}

// Like `after`, but also returns none if the dart ends the turn.
pub fn Position.later_in_turn(self, hit: Bed) -> Position? {
  // A turn ends at its last dart, a bust or a checkout, and at nothing else.
  claim (result is none) == (@darts == 1 or @score - board.worth(hit) < 2)
  claim if result is not none { result == @after(hit) }

  next = try @after(hit)
  if next.darts < @darts { next } else { none }
}

// Whether even a T20 with every dart in hand would leave two or more.
pub fn is_safe_from_bust(score: Score, darts: Darts) -> Bool { score - 60 * darts >= 2 }

// Whether some route checks out with at most this many darts.
pub fn can_finish(score: Score, darts: Darts) -> Bool {
  match darts {
    1 => score == 50 or (score <= 40 and score % 2 == 0)
    2 => score <= 98 or score is 100 | 101 | 104 | 107 | 110
    else => score <= 158 or score is 160 | 161 | 164 | 167 | 170
  }
}

// Whether only this turn counts. A dart that can't lead to a finish in it is played as usual.
pub fn Position.is_pressure_dart(self) -> Bool {
  // Other claims rely on this to say which darts they cover.
  claim every target: Bed {
    if @is_under_pressure and @keeps_finish(target) { result }
  }

  claim if result { @is_under_pressure and can_finish(@score, @darts) }

  @is_under_pressure and can_finish(@score, @darts)
}

// Whether hitting the target checks out, or leaves a finish for the rest of this turn.
pub fn Position.keeps_finish(self, target: Bed) -> Bool {
  // `can_finish` overlooks no route.
  claim if result { can_finish(@score, @darts) }

  match outcome(@score, target) {
    :checked_out => true
    :bust(_) => false
    :leaves(score) => @darts > 1 and can_finish(score, @darts - 1)
  }
}
