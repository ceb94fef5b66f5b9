// Which scores become drills, and when a drill ends.
import random
import ../advice { Coach }
import ../entry
import ../helpers { owed, wait }
import ../preferences { Preferences }
import ../round
import ../rules { Position }
import ./driver { Trainer, escape, match_against }
import ./lapses { draw_lapse, play_dart }
import ./reading { shows_position }

test "a score that made her hesitate is drilled until she's quick" {
  var trainer = Trainer.new()
  expect trainer.press("d").contains("will wait here")
  _ = trainer.press("\r")
  hard = trainer.position()
  _ = wait(6s)
  expect trainer.press("20\r{escape}").contains("drill (1 waiting)")
  expect trainer.press(escape).contains("With 3 darts: {hard.score}")

  for _ in 0..2 {
    expect trainer.press("d").contains("Drill 1 of 1") and trainer.position() == hard
    _ = trainer.play_leg()
    expect trainer.press("\r").contains("0 hesitations")
  }

  expect trainer.press(escape).contains("will wait here")
}

test "a score that stumps her until she skips it is drilled" {
  keys_before = each("\r", "\r20\r")
  var trainer = Trainer.new().after(keys_before)
  hard = trainer.round().starts[0]
  _ = wait(1m)
  _ = trainer.press("\t")
  expect trainer.app.drills.next_round() == [hard]
}

test "a score that's skipped before its dart isn't held against the next" {
  var trainer = Trainer.new().after("\r?t1")
  _ = wait(1m)
  expect trainer.press("\t").contains("Target? _")
  _ = trainer.play_leg()
  expect trainer.app.drills.next_round() == [trainer.round().starts[0]]
}

test "a miscount far from a finish starts an ordinary drill" {
  position = Position { turn_start: 497, score: 437, darts: 2 }
  var trainer = Trainer.new().at(position, match_against(301))
  _ = trainer.press("t20\r999\r")
  trainer.restart()
  expect trainer.press("d").contains("Drill 1 of 1") and trainer.position() == position
}

test "a drill far from a finish has its hint, though a round of practice came before it" {
  var trainer = Trainer.new(drills: [Position { turn_start: 497, score: 437, darts: 2 }])
  expect trainer.press("p{escape}d?").contains("Try T20 T20, leaving 317.")
  expect shows_position(trainer.press(""), trainer.position())
}

type WayOut = answer | skip | end_round | quit

fn Trainer.leave_question(edit self, way: WayOut) {
  match way {
    :answer if @round().phase is :aiming(_) => _ = @press("{@advised_target()}{escape}")
    :answer => _ = @press(@right_count())
    :skip => _ = @press("\t")
    :end_round => _ = @press(escape)
    :quit => @app.stop_round()  // as main does after Ctrl-C or a signal
  }
}

test "a score is drilled exactly when she hesitated, however she leaves the question" {
  kind = each(round.Kind.practice, :drill, match_against(40))
  coach = Coach.new(9, :double(16))
  position = Position { turn_start: 61, score: 61, darts: each(1, 2, 3) }
  for question in entry.Question.all {
    // Tab doesn't leave a question in a match.
    for way in WayOut.all.filter(way => not (way is :skip and kind is :match_play(_))) {
      for (time, uses_hint) in [(4990ms, false), (5010ms, false), (1h, false), (1s, true)] {
        var trainer = Trainer.new().at(position, kind, coach)
        if uses_hint { _ = trainer.press("?") }
        if question is :count { _ = trainer.press(trainer.advised_target()) }
        _ = wait(time)
        trainer.leave_question(way)
        expected: List<Position> = if time > 5s or uses_hint { [position] } else { [] }
        expect trainer.app.drills.next_round() == expected
      }
    }
  }
}

test "the drills agree with a plain tally through rounds of practice and drills" {
  set_time_limit(120s)
  seed = each(1..=3)
  chosen = Preferences { accuracy: 9, scores: :low, hesitation_seconds: 3 }
  var trainer = Trainer.new(chosen, seed: seed), rng = random.new(seed)

  // How many good darts are owed, by the score and the darts in hand.
  var owed = Map<(Int, Int), Int>(), drills_ended = 0
  for _ in 0..400 {
    while not trainer.press("").contains("Target?") {
      wants_drill = not owed.is_empty() and rng.below(3) > 0
      _ = trainer.press(
        if trainer.app.screen is :play(_) { "\r" } else if wants_drill { "d" } else { "p" }
      )
    }

    key = (Int(trainer.position().score), Int(trainer.position().darts))
    lapse = draw_lapse(trainer, edit rng)
    play_dart(edit trainer, lapse)
    match lapse {
      some(:slow_aim | :hint | :slow_count | :miscount) => owed[key] = 2
      some(:slow_skipped_aim | :slow_skipped_count | :hinted_skipped_aim) => owed[key] = 2
      some(:costly_target | :busting_target | :skipped_aim | :skipped_count) => {}
      none if owed.get(key) == 2 => owed[key] = 1
      none => if owed.swap_remove(key) is not none { drills_ended += 1 }
    }

    queue = trainer.app.drills.queue
    expect queue.size == owed.size
    for drill in queue {
      expect owed.get((Int(drill.position.score), Int(drill.position.darts)))
        == Int(drill.repeats_left)
    }
  }

  expect drills_ended >= 10
}
