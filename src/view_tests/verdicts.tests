// The review's verdict on an ordinary dart, and whether that dart counts toward ending a drill.
import ../advice { Coach }
import ../board
import ../helpers { owed }
import ../preferences { Preferences }
import ../rules { Position }
import ./driver { Trainer, escape }
import ./reading { turns_shown }

test "the review shows her route and its verdict beside the advised route" {
  (keys, route, verdict) = each(
    ("12", "12 D20", "as advised"),
    ("20", "20 D16", "as good"),
    ("d1", "D1 10 D20", "+0.2"),
    ("t20", "T20, a bust", "would bust"),
  )
  var trainer =
    Trainer.new(Preferences { accuracy: 9, favorite: :double(20) }).at(rules.new_turn(52))
  screen = trainer.press("{keys}\r{escape}").words().list().join(" ")
  expect screen.contains("12 D20 {verdict}")
  expect screen.contains("Yours {route} ") and screen.contains("Advised 12 D20 ")
}

test "a sound target is still good if it strays into a bust, or passes up a finish" {
  (turn_start, score, target, hit, keys, verdict) = each(
    (32, 3, board.Bed.single(1), board.Bed.single(20), "b\r", "as advised"),
    (50, 50, board.Bed.single(18), board.Bed.single(18), "32\r", "as good"),
  )
  last_dart = Position { turn_start, score, darts: 1 }
  var trainer = Trainer.new(Preferences { accuracy: 5 }, drills: [last_dart]).after("d")
  trainer.hit(hit, aimed_at: target)
  screen = trainer.press("{keys}\r")
  expect screen.contains(verdict) and screen.contains("1/1 good targets")
  expect owed(trainer.app.drills) == [1]
}

test "on a low score, the single is as advised, and a treble that saves turns is as good" {
  (keys, verdict) = each(("1\r", "as advised"), ("t1\r", "as good"))
  last_dart = Position { turn_start: 32, score: 5, darts: 1 }
  var trainer = Trainer.new(Preferences { accuracy: 1 }, drills: [last_dart]).after("d")
  _ = trainer.press(keys)
  screen = trainer.press("{trainer.right_count()}\r")
  expect screen.contains(verdict) and screen.contains("1/1 good targets")
  expect owed(trainer.app.drills) == [1]
  expect (turns_shown(screen, "Yours") < turns_shown(screen, "Advised")) == (verdict == "as good")
}

test "aiming at a bust isn't a good target, and doesn't count toward ending the drill" {
  last_dart = Position { turn_start: 26, score: 6, darts: 1 }
  var trainer = Trainer.new(Preferences { accuracy: 2 }, drills: [last_dart]).after("d")
  _ = trainer.press("t20\r")
  screen = trainer.press("{trainer.right_count()}\r")
  expect owed(trainer.app.drills) == [2]
  expect screen.contains("would bust") and screen.contains("0/1 good targets")
}

test "a target that leaves one, or zero without a double, would bust and starts no drill" {
  coach = Coach.new(each(1..=10), :double(16))
  for (score, keys) in [(17, "16\r"), (20, "20\r")] {
    var trainer = Trainer.new().at(rules.new_turn(score), coach: coach)
    _ = trainer.press(keys)
    expect trainer.press("{trainer.right_count()}{escape}").contains("would bust")
    expect owed(trainer.app.drills) == []
  }
}

test "a lucky checkout counts, though its target would bust" {
  var trainer = Trainer.new(drills: [rules.new_turn(2)]).after("d")
  trainer.hit(:double(1), aimed_at: board.Bed.double(20))
  expect trainer.press("0\r").contains("Game shot!")
  screen = trainer.press("\r")
  expect screen.contains("1 checkout, 0/1 good targets") and screen.contains("would bust")
  expect screen.lines()
    .any(line => line.contains("D20, a bust") and line.contains("turns on average"))
  expect owed(trainer.app.drills) == [2]
}
