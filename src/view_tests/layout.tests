// That the screens fit the terminal.
import ../board
import ../helpers { pressed }
import ../preferences { Preferences }
import ../rules { Position }
import ./driver { Trainer, escape, match_against }
import ./reading { turn_line }

test "the longest lines of a match and its review fit 80 by 24" {
  position = pressed(Position { turn_start: 170, score: 110, darts: 2 })
  var trainer = Trainer.new().at(position, match_against(100))
  trainer.hit(:single(1), aimed_at: board.Bed.bull)
  for keys in ["-999\r?x\r", "b\r-999\r", escape, escape] {
    expect not trainer.press(keys).contains("…")
  }

  trainer.app.preferences = Preferences { accuracy: 1, match_from: 501 }
  _ = trainer.press("m")
  for keys in ["?b\r-999\r", escape] { expect not trainer.press(keys).contains("…") }
}

test "each account of a bust fits below the line for her turn" {
  var trainer = Trainer.new().at(rules.new_turn(each(179, 180, 181)), match_against(301))
  screen = trainer.score([:treble(20), :treble(20), :treble(20)])
  expect turn_line(screen) == "T20 T20 T20: bust" and not screen.contains("…")
  expect screen.contains("back to 1")
}

test "the prompt and the hint fit a small terminal" {
  var trainer = Trainer.new()
  trainer.session.resize((40, 14))
  screen = trainer.press(each("\r?", "m?"))
  expect screen.contains("Target?") and screen.contains("Try ")
}
