// A round of practice: its scoreboard, its busts and hints, and that nothing gives a count away.
import ../advice { Coach }
import ../board
import ../preferences { Preferences }
import ../round
import ../rules { Position }
import ./driver { Trainer, down, escape, match_against, right }
import ./reading { large_digits, shows_position }

test "a round is five scores, each played to its checkout" {
  var trainer = Trainer.new()
  for leg in 1..=5 {
    expect trainer.press("\r").contains("Practice {leg} of 5")
    expect 41 <= trainer.position().score <= 80
    expect trainer.position() == trainer.round().starts[leg - 1]
    expect trainer.play_leg().contains("Game shot!")
  }

  all = "{trainer.round().darts.size}/{trainer.round().darts.size}"
  expect trainer.press("\r")
    .contains("5 checkouts, {all} good targets, {all} right counts, 0 hesitations")
}

test "a new turn is announced after the third count, and a checkout counts every turn's darts" {
  var trainer = Trainer.new(Preferences { accuracy: 10 }).at(rules.new_turn(35))
  for thrown in 1..=3 {
    screen = trainer.count(:single(1), "{35 - thrown}")
    expect screen.contains("Right.") and screen.contains("New turn.") == (thrown == 3)
  }

  expect trainer.count(:double(16), "0").contains("Game shot! Out in 4 darts.")
}

test "the scoreboard shows each score and the darts in hand" {
  coach = Coach.new(9, :double(16))
  for score in 2..=170 {
    position = Position { turn_start: 170, score, darts: 1 + score % 2 }
    var trainer = Trainer.new().at(position, coach: coach)
    expect shows_position(trainer.press(""), position)
  }
}

test "a bust is explained, and the score goes back whatever she types" {
  (hit, working) = each(
    (board.Bed.treble(7), "20 - 21 = -1, below zero."),
    (board.Bed.single(19), "20 - 19 = 1, which no double finishes."),
    (board.Bed.single(20), "20 - 20 = 0, but not on a double."),
  )
  (keys, mark) = each(("b\r", "Right."), ("59\r", "Right."), ("20\r", "Not 20."), ("0\r", "Not 0."))
  position = Position { turn_start: 59, score: 20, darts: each(1, 2) }
  var trainer = Trainer.new(Preferences { accuracy: 10 }).at(position)
  trainer.session.resize((130, 24))
  trainer.hit(hit)
  screen = trainer.press(keys)
  expect screen.contains(mark) and screen.contains("{working} Bust: back to 59.")
  expect shows_position(screen, rules.new_turn(59))
}

test "a hint follows the preferences of each new round" {
  var trainer = Trainer.new()
  expect not trainer.press("\r").contains("Try")
  for keys in [right, down + right] {
    hinted = trainer.press("\t\t\t\t\t{escape}{keys}\r?")
    coach = trainer.play().coach
    expect coach.accuracy() == 8 and coach.favorite == trainer.app.preferences.favorite
    expect hinted.contains("Try {trainer.advised_target().trim()} ")
  }
}

test "on a low score, the hint is a single" {
  (accuracy, turn_start, score, hint) = each(
    (1, 32, 5, "Try 1, leaving 4."),
    (1, 40, 17, "Try 1, leaving 16."),
    (1, 80, 41, "Try 9, leaving 32."),
    (1, 32, 9, "Try 5, leaving 4."),
    (1, 80, 9, "Try 1, leaving 8."),
    (10, 100, 57, "Try 17, leaving 40."),
  )
  last_dart = Position { turn_start, score, darts: 1 }
  var trainer = Trainer.new(Preferences { accuracy }, drills: [last_dart]).after("d")
  expect trainer.press("?").contains(hint)
}

test "a hint that says what the dart would leave is gone when she counts" {
  last_dart = Position { turn_start: 72, score: 52, darts: 1 }
  var trainer = Trainer.new(Preferences { accuracy: 9 }).at(last_dart)
  expect trainer.press("?").contains("Try 20, leaving 32.")
  expect not trainer.press("20\r").contains("32") and trainer.right_count() == "32\r"
}

test "the screen doesn't give away what remains" {
  var trainer = Trainer.new(Preferences { scores: :top })
  for _ in 0..20 {
    before = trainer.press(if trainer.app.screen is :play(_) { "" } else { "p" })
    thrown = trainer.press("t20\r")
    expect not thrown.contains(trainer.right_count().trim())
    expect large_digits(thrown) == large_digits(before)
    expect large_digits(trainer.press(trainer.right_count())) != large_digits(before)
    _ = trainer.press("\t")
  }
}

// The same dart is thrown at 170, where nothing comes of it, and at the scores around its own
// worth. Until the count is confirmed, the two screens may differ only as they did before the
// throw.
test "no cell or color gives away a bust, a checkout or what remains" {
  darts: rules.Darts = each(1, 2, 3)
  kind = each(round.Kind.practice, :drill, match_against(40))
  coach = Coach.new(10, :double(16))
  var outcomes = List<rules.Outcome>()
  for seed, target in ["t20\r", "d16\r", "d20\r", "d1\r", "19\r", "25\r", "b\r"] {
    var far =
      Trainer.new(seed: seed).at(Position { turn_start: 170, score: 170, darts }, kind, coach)
    far_before = far.cells_after("")
    _ = far.press(target)
    hit = far.dart().hit
    for score in [-1, 0, 1, 2, 41].filter_map(rest => rules.Score.of(hit.points() + rest)) {
      turn_start = if darts == 3 { score } else { score + 20 }
      var near = Trainer.new(seed: seed).at(Position { turn_start, score, darts }, kind, coach)
      before = near.cells_after("")
      expect near.press(target).contains("What remains?") and near.dart().hit == hit
      outcomes.push(rules.outcome(score, hit))

      // Nor does asking for a hint, confirming nothing or nonsense, or typing the right count.
      for keys in ["x\r", "?\r{near.right_count().trim()}", "\x7f".repeat(3)] {
        far_after = far.cells_after(keys)
        for at, cell in near.cells_after(keys) {
          expect cell == if before[at] == far_before[at] { far_after[at] } else { before[at] }
        }
      }

      expect near.press(near.right_count()).contains("Right.")
    }
  }

  expect outcomes.has(:checked_out) and outcomes.has(:leaves(2))
  expect rules.Bust.all.all(reason => outcomes.has(:bust(reason)))
}
