// The opponent in a match. It knows only its own score, so its darts can't touch hers.
import random { Rng }
import ./advice { Coach }
import ./board { Bed }
import ./geometry
import ./rules { Score }
import ./scoring { Tally, Turn }
import ./throwing { Accuracy }

// She's under pressure when the opponent has at least this chance of checking out in its next turn.
const threatening_chance = 0.4

pub type Opponent {
  coach: Coach,
  // This is none once it has checked out.
  pub readonly score: Score?,
  pub readonly last_turn: Turn? = none,
  pub readonly tally: Tally = Tally {},
}

pub fn Opponent.new(accuracy: Accuracy, score: Score) -> Opponent {
  Opponent { coach: Coach.new(accuracy, :double(20), score), score }
}

// Whether these darts are one turn by the rules, which ends at its third dart, a bust or a checkout
// and no sooner, and takes the score from `start` to `end`.
spec fn is_whole_turn(start: Int, hits: [Bed], end: Score?) -> Bool {
  last = hits.last() else return false
  before = start - hits[..hits.size - 1].sum(hit => board.worth(hit))
  left = before - board.worth(last)
  hits.size <= 3
    and before >= 2
    and (hits.size == 3 or left < 2)
    and (end else 0) == if rules.is_bust(before, last) { start } else { left }
}

pub spec fn has_taken_one_turn(before: Opponent, after: Opponent) -> Bool {
  after.last_turn is some(turn)
    and before.score == turn.start
    and is_whole_turn(turn.start, turn.hits, after.score)
}

pub fn Opponent.take_turn(edit self, edit rng: Rng) {
  claim has_taken_one_turn(old self, self)

  // Its tally gains that turn's darts, and what they took off its score.
  claim @last_turn is some(turn)
    and @tally.darts == old @tally.darts + turn.hits.size
    and @tally.points + (@score else 0) == old @tally.points + turn.start

  start = @score else panic("a checkout ends the match")
  var position = rules.new_turn(start), hits = List<Bed>()
  loop {
    invariant position.turn_start == start and position.darts == 3 - hits.size
    invariant position.score == start - hits.sum(hit => board.worth(hit))

    target = @coach.route(position)[0]
    hit = geometry.bed_at(throwing.throw(target, @coach.accuracy(), edit rng))
    hits.push(hit)
    position = position.later_in_turn(hit) else {
      @score = position.after(hit)?.score
      @tally.points += start - (@score else 0)
      @tally.darts += hits.size
      @last_turn = Turn { start, hits, outcome: rules.outcome(position.score, hit) }
      return
    }
  }
}

// The probability that it checks out in its next turn.
fn Opponent.finish_chance(self) -> F64 {
  position = rules.new_turn(@score else panic("a checkout ends the match"))
  @coach.finish_chance(position, @coach.route(position)[0])
}

pub fn Opponent.is_threatening(self) -> Bool {
  claim result == (@finish_chance() >= 0.4)

  @finish_chance() >= threatening_chance
}
