// One round of training. For each dart she picks a target, sees where it lands and says what
// remains. There are no ports here, so the caller throws her dart and says what time it is.
part match_play

import random { Rng }
import ./board { Bed }
import ./entry { Count }
import ./geometry { Point }
import ./opponent { Opponent }
import ./rules { Position, Score }
import ./scoring { Tallies, Tally, Turn }

// How the question "Target?" went, whether or not she then threw: where she stood, how long she
// took and whether she asked for a hint.
pub data Aim { position: Position, time: Duration, used_hint: Bool }

pub data Answer { count: Count, is_right: Bool }

pub data Dart {
  // Which of the round's starting scores it was thrown for.
  leg: Size,
  aim: Aim,
  target: Bed,
  landing: Point,
  hit: Bed,
  // How long she had the count before her, whether she answered it or gave up.
  count_time: Duration = 0s,
  answer: Answer? = none,
}

pub fn Dart.is_checkout(self) -> Bool { @aim.position.after(@hit) is none }

// Practice plays each score until it's checked out, and a drill only to the end of the turn. A
// match is one score, which she and the opponent play a turn at a time.
pub type Kind = practice | drill | match_play(Opponent)

// She's `waiting`, on her score, while it's the opponent's turn.
pub type Phase = aiming(Position) | counting(Dart) | waiting(Score) | leg_over | round_over

pub type Starts = List<Position> where not it.is_empty()

pub type Round {
  pub readonly kind: Kind,
  pub readonly starts: Starts,
  pub readonly leg: Size = 0,
  pub readonly phase: Phase,
  // A dart joins these when its count is answered or given up on.
  pub readonly darts: List<Dart> = [],
  pub readonly shows_hint: Bool = false,
  asked_at: MonotonicTime,
}

pub fn Round.new(take kind: Kind, take starts: Starts, now: MonotonicTime) -> Round {
  Round { kind, phase: :aiming(starts[0]), starts, asked_at: now }
}

// After a bust, the restored score is as right as calling the bust, since it's what remains.
fn is_right(position: Position, hit: Bed, count: Count) -> Bool {
  match rules.outcome(position.score, hit) {
    :checked_out => count == :remains(0)
    :bust(_) => count is :bust or count == :remains(position.turn_start)
    :leaves(score) => count == :remains(score)
  }
}

spec fn is_true_count(dart: Dart, count: Count) -> Bool {
  is_bust = rules.is_bust(dart.aim.position.score, dart.hit)
  match count {
    :bust => is_bust
    :remains(left) if is_bust => left == dart.aim.position.turn_start
    :remains(left) => left + board.worth(dart.hit) == dart.aim.position.score
  }
}

pub fn Round.ask_for_hint(edit self) {
  if @phase is :aiming(_) { @shows_hint = true }
}

pub fn Round.throw(edit self, target: Bed, landing: Point, now: MonotonicTime) {
  // The dart that she counts is the one that was thrown, from where she stood.
  claim @phase is :counting(thrown)
    and old @phase is :aiming(from)
    and (thrown.aim.position, thrown.target, thrown.hit) == (from, target, geometry.bed_at(landing))
    and thrown.aim.used_hint == old @shows_hint
    and thrown.aim.time == now - old @asked_at
    and @asked_at == now

  // Her figures don't change before she has counted it, so they can't give the answer away.
  claim if @kind is :match_play(_) { @tally() == old @tally() }
  claim @counted_turn() == old @counted_turn()

  aim = @aim_so_far(now) else panic("no target was asked for")
  dart = Dart { leg: @leg, aim, target, landing, hit: geometry.bed_at(landing) }
  @enter(:counting(dart), now)
}

pub fn Round.answer(edit self, count: Count, now: MonotonicTime) {
  // The count is marked right exactly when it is.
  claim if old @phase is :counting(dart) {
    @darts.last() is some(last)
      and last.answer is some(answer)
      and answer.is_right == is_true_count(dart, count)
  }

  // The review gets the dart that she threw, with the count that she gave and the time it took.
  claim @darts.size == old @darts.size + 1
  claim if old @phase is :counting(dart) {
    @darts.last() is some(last)
      and last.answer?.count == count
      and identical(last, Dart { ..dart, count_time: now - old @asked_at, answer: last.answer })
  }

  // Play goes on from the real score, whatever she typed. Practice ends at a checkout, and a drill
  // with its turn. In a match she waits after each turn, unless she has checked out.
  claim if old @phase is :counting(dart) {
    if @phase is :aiming(next) {
      dart.aim.position.after(dart.hit) == some(next)
        and (@kind is :practice or next.darts < 3)
        and @asked_at == now
    } else if @phase is :waiting(score) {
      @kind is :match_play(_) and dart.aim.position.after(dart.hit) == rules.new_turn(score)
    } else {
      @phase is :leg_over
        and (dart.aim.position.after(dart.hit) is none
          or (@kind is :drill and dart.aim.position.later_in_turn(dart.hit) is none))
    }
  }

  :counting(dart) = @phase else panic("no count was asked for")
  answer = Answer { count, is_right: is_right(dart.aim.position, dart.hit, count) }
  @darts.push(Dart { ..dart, count_time: now - @asked_at, answer })
  next = dart.aim.position.after(dart.hit) else return @enter(:leg_over, now)
  is_same_turn = next.darts < rules.darts_per_turn
  phase: Phase = match @kind {
    _ if is_same_turn => :aiming(next)
    :practice => :aiming(next)
    :drill => :leg_over
    :match_play(_) => :waiting(next.score)
  }

  @enter(phase, now)
}

// Leaves a pause, which follows a finished score or the opponent's turn.
pub fn Round.move_on(edit self, now: MonotonicTime) {
  if @phase is not :waiting(_) { return @next_leg(now) }
  if @match_result() is some(:lost) { @stop(now) } else { @begin_her_turn(now) }
}

// Moves on to the next starting score, whether or not this one was finished.
pub fn Round.next_leg(edit self, now: MonotonicTime) {
  @stop(now)
  if @starts.get(@leg + 1) is some(position) {
    @leg += 1
    @enter(:aiming(position), now)
  }
}

pub fn Round.stop(edit self, now: MonotonicTime) {
  // Giving up on a count doesn't hide the dart, or how long she took.
  claim if old @phase is :counting(dart) {
    @darts.last() is some(last)
      and identical(last, Dart { ..dart, count_time: now - old @asked_at })
  }

  if @phase is :counting(dart) { @darts.push(Dart { ..dart, count_time: now - @asked_at }) }
  @phase = :round_over
}

// Her aim so far, if she has hesitated over the target and hasn't thrown yet.
pub fn Round.stumped_at(self, now: MonotonicTime, time_limit: Duration) -> Aim? {
  claim (result is not none)
    == (@phase is :aiming(_) and (@shows_hint or now - @asked_at > time_limit))
  claim if result is some(open) { @phase == :aiming(open.position) }

  aim = try @aim_so_far(now)
  if aim.used_hint or aim.time > time_limit { aim } else { none }
}

fn Round.aim_so_far(self, now: MonotonicTime) -> Aim? {
  :aiming(position) = @phase else return none
  Aim { position, time: now - @asked_at, used_hint: @shows_hint }
}

fn Round.enter(edit self, phase: Phase, now: MonotonicTime) {
  (@phase, @asked_at, @shows_hint) = (phase, now, false)
}

pub fn Round.question(self) -> entry.Question? {
  match @phase {
    :aiming(_) => :target
    :counting(_) => :count
    :waiting(_) | :leg_over | :round_over => none
  }
}

// Where she stands for the dart that she's asked about.
fn Round.position(self) -> Position? {
  match @phase {
    :aiming(position) => position
    :counting(dart) => dart.aim.position
    :waiting(_) | :leg_over | :round_over => none
  }
}

// Whether she's in the middle of a turn that's under pressure.
pub fn Round.is_under_pressure(self) -> Bool { @position()?.is_under_pressure else false }

// The dart that was thrown last for the current starting score, counted or not.
pub fn Round.latest_dart(self) -> Dart? {
  if @phase is :counting(dart) { dart } else { @darts.last_where(dart => dart.leg == @leg) }
}
