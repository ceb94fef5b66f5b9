// Deals the scores for a round of practice.
import random { Rng }
import ./preferences { ScoreRange }
import ./rules { Position }

const scores_per_practice = 5

// A whole turn, on a score in her range that three darts can finish.
spec fn is_fair_start(start: Position, range: ScoreRange) -> Bool {
  start.darts == 3
    and range.lowest <= start.score <= range.highest
    and start.score is not 159 | 162 | 163 | 165 | 166 | 168 | 169
}

spec fn are_different(starts: [Position]) -> Bool {
  every later in 0..starts.size {
    every earlier in 0..later { starts[earlier].score != starts[later].score }
  }
}

pub spec fn is_fair_deal(starts: [Position], range: ScoreRange) -> Bool {
  starts.size == 5
    and are_different(starts)
    and every start in starts { is_fair_start(start, range) }
}

pub fn deal(range: ScoreRange, edit rng: Rng) -> List<Position> {
  claim is_fair_deal(result, range)

  var finishes = List<Position>()
  for score in range.lowest..=range.highest {
    invariant finishes.size >= min(score - range.lowest, 5)
    invariant every start in finishes { is_fair_start(start, range) and start.score < score }
    invariant are_different(finishes)

    if rules.can_finish(score, rules.darts_per_turn) { finishes.push(rules.new_turn(score)) }
  }

  rng.sample(finishes, scores_per_practice)
}
