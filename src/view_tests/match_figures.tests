// The line for her turn in a match, and both three-dart averages.
import ../board
import ../helpers { on, pressed }
import ../preferences { Preferences }
import ../round
import ../rules
import ./driver { Trainer, escape, three_misses }
import ./reading { figures, turn_line }

test "a line keeps up with her turn, and the averages with the match" {
  var trainer = Trainer.new(Preferences { match_from: 501 }).after("m")
  expect figures(trainer.press("")) == "no line | - | -"
  expect figures(trainer.count(:treble(20), "441")) == "T20: 60 | 180.0 | -"
  expect figures(trainer.count(:single(20), "421")) == "T20 20: 80 | 120.0 | -"
  trainer.make_opponent_hit([:single(20), :single(1), :single(5)])
  screen = trainer.count(:single(1), "420")
  expect figures(screen) == "T20 20 1: 81 | 81.0 | 26.0" and screen.contains("It hit 20 1 5: 26.")
  expect figures(trainer.press("\r")) == "no line | 81.0 | 26.0"

  expect figures(trainer.count(:single(18), "402")) == "18: 18 | 74.3 | 26.0"
  expect figures(trainer.count(:miss, "402")) == "18 Miss: 18 | 59.4 | 26.0"
  review = trainer.press(escape)
  expect review.contains("Review: Unfinished") and review.contains("you 59.4, opponent 26.0 ")

  // The opponent throws first in every other match, and sooner or later it hits these.
  for _ in 0..200 {
    opening = trainer.press("m")
    if opening.contains("It hit T20 20 20: 100.") {
      expect figures(opening) == "no line | - | 100.0"
      return
    }

    if opening.contains("Target?") { expect figures(opening) == "no line | - | -" }
    _ = trainer.press(escape)
  }

  panic("the opponent never hit those")
}

test "her figures come from where the dart landed, whatever she typed" {
  var trainer = Trainer.new(Preferences { match_from: 501 }).after("m")
  trainer.hit(:treble(19), aimed_at: each(board.Bed.treble(19), board.Bed.bull))
  screen = trainer.press(each("454\r", "b\r", "0\r"))
  expect screen.contains("Not ") and figures(screen) == "T19: 57 | 171.0 | -"
}

test "a turn that busts scores nothing" {
  var trainer = Trainer.new(Preferences { match_from: 101 }).after("m")
  screen = trainer.score([:single(20), :single(20), :single(1)])
  expect figures(screen).starts_with("20 20 1: 41 | 41.0 |")
  _ = trainer.press("\r")
  expect figures(trainer.count(:single(20), "40")).starts_with("20: 20 | 45.8 |")
  expect figures(trainer.count(:treble(20), "b")).starts_with("20 T20: bust | 24.6 |")
}

test "the opponent's average follows its busts and its checkout" {
  var trainer = Trainer.new(Preferences { match_from: 101 }).after("m")
  turns: List<(List<board.Bed>, Text, Text)> = [
    ([:treble(19), :treble(4), :miss], "T19 T4 Miss: 69", "69.0"),
    ([:single(16), :single(8), :single(13)], "16 8 13: bust", "34.5"),
    ([:double(16)], "D16: 32", "43.3"),
  ]
  for (hits, shown, average) in turns {
    _ = trainer.press("\r")
    trainer.make_opponent_hit(hits)
    screen = trainer.score(three_misses)
    expect screen.contains("It hit {shown}.")
    expect figures(screen) == "Miss Miss Miss: 0 | 0.0 | {average}"
  }

  review = trainer.press(escape)
  expect review.contains("Review: Lost") and review.contains("you 0.0, opponent 43.3 ")
}

test "her winning turn stays on the screen" {
  var trainer = Trainer.new(Preferences { match_from: 101 }).after("m")
  screen = trainer.score([:treble(20), :single(1), :double(20)])
  expect figures(screen) == "T20 1 D20: 101 | 101.0 | -" and screen.contains("You win.")
  review = trainer.press("\r")
  expect review.contains("Review: Won") and review.contains("you 101.0, opponent - ")
}

test "a dart that she leaves uncounted is in the review's average" {
  (hit, average) = each(
    (board.Bed.single(20), "81.0"),
    (board.Bed.double(20), "101.0"),
    (board.Bed.treble(20), "0.0"),
  )
  var trainer = Trainer.new(Preferences { match_from: 101 }).after("m")
  _ = trainer.score([:treble(20), :single(1)])
  trainer.hit(hit)
  expect trainer.press(escape).contains("you {average}, opponent - ")
}

test "a dart joins her figures only once she has counted it" {
  var trainer = Trainer.new(Preferences { match_from: 101 }).after("m")
  _ = trainer.score([:treble(20), :single(1), :miss])
  _ = trainer.press("\r")
  before = trainer.score(three_misses[..each(0..3)])

  // On 40, these leave a score, check out and bust.
  trainer.hit(each(board.Bed.single(20), board.Bed.double(20), board.Bed.treble(20)))
  for keys in ["", "x\r", trainer.right_count().trim()] {
    expect figures(trainer.press(keys)) == figures(before)
  }
}

test "practice and drills have none of a match's figures" {
  position = each(pressed(on(125, 3)), pressed(on(70, 2)), rules.new_turn(125))
  var trainer = Trainer.new().at(position, each(round.Kind.practice, round.Kind.drill))
  var screens =
    [trainer.press("")] + List.filled_by(position.darts, _ => trainer.score([:single(1)]))
  screens.push(trainer.press(escape))
  for screen in screens {
    expect turn_line(screen) is none
    expect not screen.replace("turns on average", "").contains("average")
  }
}
