// The menu, where she sets her preferences.
import ../preferences { Preferences }
import ./driver { Trainer, down, left, right }

test "the arrows set the accuracy and the favorite double" {
  var trainer = Trainer.new()
  expect trainer.press("").contains("You hit 90% of singles, 25% of doubles and 22% of trebles.")
  expect trainer.press(right).contains("31% of doubles")
  expect trainer.press(down + left).contains("‹ D15 ›")
  expect trainer.app.preferences.accuracy == 8
}

test "the arrows set where a match begins, and the opponent's accuracy" {
  var trainer = Trainer.new()
  expect trainer.press("").contains("Match from         ‹ 501 ›")
  expect trainer.press(down.repeat(4) + left).contains("Match from         ‹ 301 ›")
  screen = trainer.press(down + right)
  expect screen.contains("Opponent           ‹ 8 of 10 ›") and screen.contains("31% of doubles")
  expect trainer.app.preferences == Preferences { match_from: 301, opponent_accuracy: 8 }
}
