// When a turn is under pressure, and how a pressure dart is advised, judged and drilled.
import ../advice { Coach }
import ../board
import ../helpers { on, owed, pressed }
import ../opponent { Opponent }
import ../round { Round }
import ../rules { Position }
import ./driver { Trainer, escape }
import ./reading { figures, panel_lines }

// Begins her turn in a match, and lets the program decide whether it's under pressure.
fn her_turn(score: rules.Score, opponent_score: rules.Score) -> Round {
  var played = Round.new_match(score, Opponent.new(7, opponent_score), Clock.monotonic())
  played.begin_her_turn(Clock.monotonic())
  played
}

test "her turn is under pressure when the opponent is likely to check out" {
  for (opponent_score, is_pressed, hint) in [
    (32, true, "T20 D5"),
    (70, false, "D19 D16"),
    (100, false, "D19 D16"),
  ] {
    var trainer = Trainer.new().playing(her_turn(90, opponent_score))
    expect trainer.press("").contains("Under pressure") == is_pressed
    _ = trainer.score([:single(20)])
    screen = trainer.press("?")
    expect screen.contains("Under pressure") == is_pressed and screen.contains("Try {hint}.")
    expect screen.contains("Opponent on {opponent_score}")
  }
}

test "a score that she can't finish is advised and drilled as usual, though she's under pressure" {
  var trainer = Trainer.new().playing(her_turn(119, 32))
  _ = trainer.score([:single(20)])
  screen = trainer.press("?")
  expect screen.contains("Under pressure") and screen.contains("Try T19 10, leaving 32.")
  expect panel_lines(trainer.press(escape)).has("99 ▲▲ hint T19 10 no throw")
  expect trainer.press(escape).contains("With 2 darts: 99 ")
  expect not trainer.press("d").contains("Under pressure")
}

test "a pressure dart is judged by its chance of finishing in this turn" {
  coach = Coach.new(7, :double(16))
  last_on_50 = Position { turn_start: 90, score: 50, darts: 1 }
  for (position, keys, row, good) in [
    (pressed(on(70, 2)), "t20", "70* ▲▲ T20 0.0s T20 D5 as advised ", 1),
    (pressed(on(70, 2)), "d19", "70* ▲▲ D19 0.0s T20 D5 6% vs 13% ", 0),
    (pressed(on(70, 2)), "20", "70* ▲▲ 20 0.0s T20 D5 12% vs 13% ", 0),
    (pressed(last_on_50), "18", "50* ▲ 18 0.0s Bull 0% vs 13% ", 0),
    (pressed(last_on_50), "t20", "50* ▲ T20 0.0s Bull would bust ", 0),
    (pressed(on(50, 2)), "10", "50* ▲▲ 10 0.0s 18 D16 as good ", 1),
    (pressed(on(75, 2)), "b", "75* ▲▲ Bull 0.0s T13 D18 as good ", 1),
    (pressed(on(99, 2)), "t19", "99 ▲▲ T19 0.0s T19 10 as advised ", 1),
    (on(70, 2), "d19", "70 ▲▲ D19 0.0s D19 D16 as advised ", 1),
    (last_on_50, "18", "50 ▲ 18 0.0s Bull as good ", 1),
  ] {
    var trainer = Trainer.new().at(position, :drill, coach)
    screen = trainer.press("{keys}\r{escape}")
    expect panel_lines(screen)[2].first_bytes(row.size) == row
    expect screen.contains("{good}/1 good targets")

    is_marked = row.contains("*")
    expect screen.contains("(* means under pressure)") == is_marked
    expect screen.contains(", under pressure") == is_marked
    expect screen.contains("turns on average") == not is_marked
  }
}

test "a costly choice is less likely where both chances would read alike" {
  var trainer = Trainer.new(drills: [pressed(on(125, 3))]).after("d")
  _ = trainer.press("t20\r")
  screen = trainer.press("{trainer.right_count()}{escape}")
  expect screen.contains(" less likely ") and not screen.contains(" vs ")
  expect screen.contains("0/1 good targets") and owed(trainer.app.drills) == [2]
}

test "the details of a pressure dart follow the pressure advice" {
  var trainer = Trainer.new().at(pressed(on(90, 3)), :drill)
  expect trainer.press("?").contains("Try T20 D15.")
  expect panel_lines(trainer.press("20\r{escape}"))[3..6] == [
    "Yours 20 T20 D5 13% this turn",
    "Advised T20 D15 17% this turn",
    "If it hits 20 (61%): 70 left, so T20 D5",
  ]
}

test "a hint under pressure starts a drill of its own, beside the ordinary one" {
  var trainer = Trainer.new(drills: [on(70, 2)]).playing(her_turn(90, 32))
  _ = trainer.score([:single(20)])
  expect panel_lines(trainer.press("?{escape}")).has("70* ▲▲ hint T20 D5 no throw")

  trainer.restart()
  expect trainer.press("").contains("With 2 darts: 70 70* ")
  for _ in 0..2 {
    _ = trainer.press("d")
    for _ in 0..2 {
      if not trainer.press("").contains("Under pressure") {
        trainer.hit(:double(19))
        _ = trainer.press("32\r")
      }

      _ = trainer.press("\t")
    }
  }

  expect owed(trainer.app.drills) == [2]
  screen = trainer.press("d?")
  expect screen.contains("Drill 1 of 1  Under pressure") and screen.contains("Try T20 D5.")
}

test "a pressure drill is played under pressure to the end of its turn" {
  var trainer = Trainer.new(drills: [pressed(on(70, 2))]).after("d")
  screen = trainer.press("?")
  expect screen.contains("Drill 1 of 1  Under pressure") and screen.contains("Try T20 D5.")
  trainer.hit(:single(1), aimed_at: board.Bed.treble(20))
  expect trainer.press("").contains("Under pressure")
  expect trainer.press("69\r").contains("Under pressure")
  trainer.hit(:single(19))
  expect trainer.press("50\r").contains("That ends the turn.")

  menu = trainer.press("\r{escape}")
  expect menu.contains("Scores to drill (* means under pressure)")
    and menu.contains("With 2 darts: 70* ")
}

test "a match's figures fit 80 by 24, with a hint and a refusal under pressure" {
  var trainer = Trainer.new().playing(her_turn(170, 32))
  trainer.hit(:treble(20))
  screen = trainer.press("-999\r?x\r")
  expect figures(screen) == "T20: 60 | 180.0 | -" and not screen.contains("…")
  for text in [
    "Under pressure", "Not -999.", "= 110.", "no such bed", "Try T20 Bull.", "end match",
  ] {
    expect screen.contains(text)
  }
}
