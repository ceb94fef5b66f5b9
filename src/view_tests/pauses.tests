// Moving on between scores and from the opponent's turn, and targets that she types too early.
import ../board
import ../helpers { wait }
import ../rules
import ./driver { Trainer, escape, match_against, three_misses, up }
import ./reading { shows_position }

// The screens that wait for her to move on, and that a target's prompt follows.
type Pause = between_scores | between_drills | after_her_turn | before_her_first_turn

fn Trainer.paused(pause: Pause) -> Trainer {
  var trainer = Trainer.new()
  match pause {
    :between_scores => {
      _ = trainer.press("p")
      _ = trainer.play_leg()
    }
    :between_drills => {
      trainer = Trainer.new(drills: [rules.new_turn(32), rules.new_turn(40)]).after("d")
      expect trainer.score(three_misses).contains("That ends the turn.")
    }
    :after_her_turn => _ = trainer.press("m{"20\r999 ".repeat(3)}")
    :before_her_first_turn => _ = trainer.press("m{escape}m")
  }

  expect trainer.press("").contains("Press Enter when you're ready.")
  trainer
}

test "Space moves on between scores, and types nothing at an empty prompt" {
  var trainer = Trainer.new().after("\r")
  _ = trainer.play_leg()
  screen = trainer.press("  ")
  expect screen.contains("Practice 2 of 5") and screen.contains("Target? _")
}

test "Tab moves on between scores, and drops what she has typed" {
  var trainer = Trainer.paused(:between_drills)
  screen = trainer.press("d1\t")
  expect screen.contains("Drill 2 of 2") and screen.contains("Target? _")
}

test "a target that she types during the opponent's turn throws no dart" {
  var trainer = Trainer.new().at(rules.new_turn(301), match_against(301))
  shown = trainer.score(three_misses)
  expect shown.contains("The opponent was on 301.") and trainer.press("t 20") == shown
  resumed = trainer.press("\r")
  expect resumed.contains("Target? _") and shows_position(resumed, rules.new_turn(301))
  expect trainer.press("t 20\r").contains("You aimed at T20.")

  _ = trainer.press(trainer.right_count())
  expect trainer.score([:miss, :miss]).contains("The opponent was on ")
  expect trainer.press(" ").contains("Target? _")
}

test "a target that she types between scores throws no dart, unless she has moved on first" {
  (keys, aimed_at) = each<(Text, board.Bed?)>(
    ("d 16\r", none),
    ("double 16 \r", none),
    (" d16\r", board.Bed.double(16)),
  )
  var trainer = Trainer.paused(:between_drills)
  screen = trainer.press(keys)
  expect screen.contains("Drill 2 of 2") and trainer.round().latest_dart()?.target == aimed_at
  expect screen.contains("Target? _") == (aimed_at is none)
}

test "no target that she begins at a pause is thrown, wherever she puts a space in it" {
  set_time_limit(120s)
  paused = Trainer.paused(each(Pause.all))
  labels = board.targets.map(target => target.label().lower_ascii())
  for keys in labels + ["S7", "16D", "db", "double16"] {
    for at in 1..=keys.size {
      var trainer = paused.twin()
      screen = trainer.press("{keys[..at]} {keys[at..]}\r")
      expect (keys, at, screen.contains("Target? _")) == (keys, at, true)
      expect trainer.round().darts.size == paused.round().darts.size
    }
  }
}

test "at a pause, Space moves on until she types a letter or a digit, and Enter starts afresh" {
  set_time_limit(120s)
  var paused = Trainer.paused(each(Pause.all)), moved_on = paused.twin()
  (shown, fresh) = (paused.press(""), moved_on.press("\r"))
  letters_and_digits = ["t", "D", "x", "é", "0", "7"]
  choices = letters_and_digits[..] + ["", "-", "?", "\x7f", up]
  for first in choices {
    for second in choices {
      var trainer = paused.twin()
      keys = first + second
      has_begun = letters_and_digits.has(first) or letters_and_digits.has(second)
      expect (keys, trainer.press("{keys} ")) == (keys, if has_begun { shown } else { fresh })
      if has_begun {
        _ = wait(1m)
        expect trainer.press(" ") == shown and trainer.press("\r") == fresh
      }

      _ = wait(2s)
      _ = trainer.press("19\r")
      expect trainer.dart().target == :single(19) and trainer.dart().aim.time.seconds() == 2
    }
  }
}
