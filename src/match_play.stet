// What a match adds to a round: taking turns with the opponent, the result, and the figures.
part of round

pub table MatchResult | title: Str {
  won                 | "Won"
  lost                | "Lost"
  unfinished          | "Unfinished"
}

// A match begins with her waiting, so follow this with `begin_her_turn` or `let_opponent_throw`.
pub fn Round.new_match(score: Score, take rival: Opponent, now: MonotonicTime) -> Round {
  Round {
    kind: :match_play(rival),
    phase: :waiting(score),
    starts: [rules.new_turn(score)],
    asked_at: now,
  }
}

// This is none if the round isn't a match.
pub fn Round.opponent(self) -> read Opponent? {
  if @kind is :match_play(rival) { rival } else { none }
}

// Her clock starts only now, however long she has looked at the opponent's turn.
pub fn Round.begin_her_turn(edit self, now: MonotonicTime) {
  claim old @phase is :waiting(waited_on)
    and old @kind is :match_play(faced)
    and @phase == :aiming(rules.new_turn(waited_on, faced.is_threatening()))
    and @asked_at == now

  :match_play(rival) = @kind else panic("only a match has an opponent")
  :waiting(score) = @phase else panic("she isn't waiting for her turn")
  @enter(:aiming(rules.new_turn(score, rival.is_threatening())), now)
}

pub fn Round.let_opponent_throw(edit self, edit rng: Rng) {
  // Its darts never change her score or her darts, which the review's rows come from.
  claim @kind is :match_play(_) and identical(self, Round { ..old self, kind: @kind })

  :match_play(rival) = edit @kind else panic("only a match has an opponent")
  rival.take_turn(edit rng)
}

// How the match stands, or none if this isn't one. A checkout wins it, even if she leaves at once.
pub fn Round.match_result(self) -> MatchResult? {
  claim (result == :lost) == (@kind is :match_play(faced) and faced.score is none)
  claim (result == :won)
    == (@kind is :match_play(faced)
      and faced.score is not none
      and @darts.last() is some(last)
      and board.counts_double(last.hit)
      and board.worth(last.hit) == last.aim.position.score)

  rival = try @opponent()
  if rival.score is none { return :lost }
  if @darts.last() is some(dart) and dart.is_checkout() { :won } else { :unfinished }
}

// The turn of a match that she's in or has just ended. It leaves out a dart that she has yet to
// count, which could give the answer away, so it's none until she has counted the turn's first.
pub fn Round.counted_turn(self) -> Turn? {
  if @kind is not :match_play(_) or @position()?.darts == rules.darts_per_turn { return none }
  last = try @darts.last()
  thrown = rules.darts_per_turn - last.aim.position.darts + 1
  Turn {
    start: last.aim.position.turn_start,
    hits: @darts.last_items(thrown).map(dart => dart.hit),
    outcome: rules.outcome(last.aim.position.score, last.hit),
  }
}

// What each average is worked out from, or none if this isn't a match.
pub fn Round.tallies(self) -> Tallies? {
  rival = try @opponent()
  Tallies { hers: @tally(), opponents: rival.tally }
}

// Her points and darts in a match. This too leaves out a dart that she has yet to count.
fn Round.tally(self) -> Tally {
  require @kind is :match_play(_)

  // It has every dart, and all that has come off her real score, whatever she typed. A bust gives
  // back all of its turn.
  claim result.darts == @darts.size
  claim @starts[0].turn_start - result.points == match @darts.last() {
    some(dart) if rules.is_bust(dart.aim.position.score, dart.hit) => dart.aim.position.turn_start
    some(dart) => dart.aim.position.score - board.worth(dart.hit)
    none => @starts[0].turn_start
  }

  last = @darts.last() else return Tally {}
  left = last.aim.position.after(last.hit)?.score else 0
  Tally { points: @starts[0].turn_start - left, darts: @darts.size }
}
