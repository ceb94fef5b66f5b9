import ./helpers { middle_of, wait }

fn round_of(kind: Kind, scores: [rules.Score]) -> Round {
  Round.new(kind, scores.map(score => rules.new_turn(score)), Clock.monotonic())
}

// Takes two seconds to aim, and one to count.
fn play_dart(edit played: Round, target: Bed, hit: Bed, count: Count) {
  played.throw(target, middle_of(hit), wait(2s))
  played.answer(count, wait(1s))
}

fn marks(round: Round) -> List<Bool> { round.darts.filter_map(dart => dart.answer?.is_right) }

test "a stray dart is counted, and she picks again from the real score" {
  var round = round_of(:practice, [61])
  play_dart(edit round, :treble(15), :single(10), :remains(46))
  expect round.phase == :aiming(Position { turn_start: 61, score: 51, darts: 2 })
  play_dart(edit round, :single(19), :single(19), :remains(32))
  play_dart(edit round, :double(16), :double(16), :remains(0))
  expect round.phase is :leg_over and marks(round) == [false, true, true]
  expect round.darts.all(dart => dart.aim.time == 2s and dart.count_time == 1s)
}

test "a bust is answered by calling it, or with the restored score" {
  count = each(Count.bust, :remains(20), :remains(1), :remains(0))
  var round = round_of(:practice, [20])
  play_dart(edit round, :double(10), each(Bed.double(15), :single(19), :single(20)), count)
  expect marks(round) == [count is :bust | :remains(20)]
  expect round.phase == :aiming(rules.new_turn(20))
}

test "a drill ends with its turn" {
  var round = round_of(:drill, [40])
  for _ in 0..3 { play_dart(edit round, :double(20), :miss, :remains(40)) }
  expect round.phase is :leg_over
}

test "a rest between scores isn't timed, and a hint lasts for one dart" {
  var round = round_of(:practice, [40, 32])
  play_dart(edit round, :double(20), :double(20), :remains(0))
  round.next_leg(wait(1h))
  expect round.latest_dart() is none
  round.ask_for_hint()
  for _ in 0..2 { play_dart(edit round, :double(16), :miss, :remains(32)) }
  expect round.darts[1].aim.time == 2s
  expect round.darts.map(dart => dart.aim.used_hint) == [false, true, false]
}

test "a dart that's skipped before its count is kept once, with no answer" {
  var round = round_of(:practice, [40])
  round.throw(:double(20), middle_of(:single(20)), wait(1s))
  round.next_leg(wait(1s))
  round.stop(wait(1s))
  expect round.phase is :round_over and round.darts.size == 1 and marks(round).is_empty()
  expect round.darts[0].count_time == 1s
}
