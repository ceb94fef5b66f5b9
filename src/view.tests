import random
import ./advice { Coach }
import ./helpers { on, owed, pressed, wait }
import ./preferences { Preferences }
import ./round { Dart, Round }
import ./rules { Position }
import ./board
import ./view_tests/reading { figures, panel_lines, shows_position, turn_line }
import ./view_tests/driver { Trainer, ctrl_h, down, escape, left, right, three_misses, up }
import ./entry

test "a pressure dart is judged by its chance of finishing in this turn" {
  coach = Coach.new(7, :double(16))
  last_on_50 = Position { turn_start: 90, score: 50, darts: 1 }
  for (position, keys, row, good) in [
    (pressed(on(70, 2)), "t20", "70* ▲▲ T20 0.0s T20 D5 as advised ", 1),
    (pressed(on(70, 2)), "d19", "70* ▲▲ D19 0.0s T20 D5 6% vs 13% ", 0),
    (pressed(on(70, 2)), "20", "70* ▲▲ 20 0.0s T20 D5 12% vs 13% ", 0),
    (pressed(last_on_50), "18", "50* ▲ 18 0.0s Bull 0% vs 13% ", 0),
    (pressed(last_on_50), "t20", "50* ▲ T20 0.0s Bull would bust ", 0),
    (pressed(on(50, 2)), "10", "50* ▲▲ 10 0.0s 18 D16 as good ", 1),
    (pressed(on(75, 2)), "b", "75* ▲▲ Bull 0.0s T13 D18 as good ", 1),
    (pressed(on(99, 2)), "t19", "99 ▲▲ T19 0.0s T19 10 as advised ", 1),
    (on(70, 2), "d19", "70 ▲▲ D19 0.0s D19 D16 as advised ", 1),
    (last_on_50, "18", "50 ▲ 18 0.0s Bull as good ", 1),
  ] {
    var trainer = Trainer.new().at(position, :drill, coach)
    screen = trainer.press("{keys}\r{escape}")
    expect panel_lines(screen)[2].first_bytes(row.size) == row
    expect screen.contains("{good}/1 good targets")

    is_marked = row.contains("*")
    expect screen.contains("(* means under pressure)") == is_marked
    expect screen.contains(", under pressure") == is_marked
    expect screen.contains("turns on average") == not is_marked
  }
}

test "a costly choice is less likely where both chances would read alike" {
  var trainer = Trainer.new(drills: [pressed(on(125, 3))]).after("d")
  _ = trainer.press("t20\r")
  screen = trainer.press("{trainer.right_count()}{escape}")
  expect screen.contains(" less likely ") and not screen.contains(" vs ")
  expect screen.contains("0/1 good targets") and owed(trainer.app.drills) == [2]
}

test "the details of a pressure dart follow the pressure advice" {
  var trainer = Trainer.new().at(pressed(on(90, 3)), :drill)
  expect trainer.press("?").contains("Try T20 D15.")
  expect panel_lines(trainer.press("20\r{escape}"))[3..6] == [
    "Yours 20 T20 D5 13% this turn",
    "Advised T20 D15 17% this turn",
    "If it hits 20 (61%): 70 left, so T20 D5",
  ]
}

test "a pressure drill is played under pressure to the end of its turn" {
  var trainer = Trainer.new(drills: [pressed(on(70, 2))]).after("d")
  screen = trainer.press("?")
  expect screen.contains("Drill 1 of 1  Under pressure") and screen.contains("Try T20 D5.")
  trainer.hit(:single(1), aimed_at: board.Bed.treble(20))
  expect trainer.press("").contains("Under pressure")
  expect trainer.press("69\r").contains("Under pressure")
  trainer.hit(:single(19))
  expect trainer.press("50\r").contains("That ends the turn.")

  menu = trainer.press("\r{escape}")
  expect menu.contains("Scores to drill (* means under pressure)")
    and menu.contains("With 2 darts: 70* ")
}

test "she throws first in her first match, and the opponent in the next" {
  var trainer = Trainer.new()
  opening = trainer.press("m")
  expect opening.contains("Opponent on 501") and shows_position(opening, rules.new_turn(501))
  _ = trainer.score([:treble(20), :single(20)])
  trainer.hit(:single(1))
  expect trainer.press("420").contains("Opponent on 501") and trainer.opponent().last_turn is none

  shown = trainer.press("\r")
  turn = trainer.opponent().last_turn else panic("the opponent didn't throw")
  rest = 501 - turn.hits.sum(hit => Int(hit.points()))
  expect turn.hits.size == 3
    and shown.contains("It hit {turn.hits.map(hit => hit.label()).join(" ")}: {501 - rest}.")
  expect shown.contains("That leaves it on {rest}.") and shown.contains("You're on 420.")
  expect shown.contains("Right.") and shown.contains("421 - 1 = 420.")

  _ = wait(10s)
  (ignored, moving_on) = each(("t20?\t\x7f", "\r"), ("?\t\x7f", " "))
  expect trainer.press(ignored) == shown
  resumed = trainer.press(moving_on)
  expect resumed.contains("Opponent on {rest}") and shows_position(resumed, rules.new_turn(420))
  expect resumed.contains("Target? _") and not resumed.contains("Try")

  review = trainer.press(escape)
  expect review.contains("Review: Unfinished") and review.contains(" 0 hesitations")
  expect panel_lines(review).count(line => line.contains("▲")) == 3

  expect trainer.press("m").contains("The opponent was on 501.")
  expect trainer.press(escape).contains("Favorite double")
  expect trainer.press("m").contains("Target?") and trainer.opponent().last_turn is none
}

test "Tab does nothing in a match" {
  var trainer = Trainer.new().at(rules.new_turn(40), :match_play, opponent_score: 100)
  for keys in ["?d2", "\x7f\x7f1\r3"] {
    before = trainer.cells_after(keys)
    _ = wait(1m)
    expect trainer.cells_after("\t") == before and owed(trainer.app.drills) == []
    expect not trainer.press("").contains("skip")
  }
}

test "the opponent busts as she would, and wins by checking out first" {
  var trainer = Trainer.new().at(rules.new_turn(100), :match_play, opponent_score: 32)
  trainer.make_opponent_hit([:single(16), :single(8), :single(13)])
  bust = trainer.score(three_misses)
  expect bust.contains("It hit 16 8 13: bust.") and bust.contains("Bust: it's back on 32.")
  resumed = trainer.press("\r")
  expect resumed.contains("Opponent on 32") and shows_position(resumed, rules.new_turn(100))

  trainer.make_opponent_hit([:double(16)])
  lost = trainer.score(three_misses)
  expect lost.contains("It hit D16: 32.") and lost.contains("The opponent wins.")
  review = trainer.press(each("\r", " ", escape))
  expect review.contains("Review: Lost") and review.contains("0 checkouts, 0/6 good targets")
  expect owed(trainer.app.drills) == []
}

test "she wins by checking out first, and the opponent throws no more" {
  var trainer = Trainer.new().at(rules.new_turn(52), :match_play, opponent_score: 32)
  _ = trainer.score([:single(20)])
  trainer.hit(:double(16))
  expect not trainer.press("").contains("win")
  if each(true, false) {
    expect trainer.press(each("0\r", "9\r")).contains("You win.")
      and trainer.opponent().last_turn is none
    _ = trainer.press(each("\r", " ", escape))
  } else {
    _ = trainer.press(escape)
  }

  expect trainer.press("").contains("Review: Won") and trainer.press("").contains("1 checkout,")
}

test "her bust ends her turn, and the opponent throws" {
  var trainer = Trainer.new().at(rules.new_turn(181), :match_play, opponent_score: 301)
  screen = trainer.score([:treble(20), :treble(20), :treble(20)])
  expect screen.contains("back to 181.") and screen.contains("The opponent was on 301.")
  expect shows_position(trainer.press("\r"), rules.new_turn(181))
}

// Begins her turn in a match, and lets the program decide whether it's under pressure.
fn Trainer.facing(take self, score: rules.Score, opponent_score: rules.Score) -> Trainer {
  var trainer = @playing(Round.new_match(score, Clock.monotonic()), opponent_score: opponent_score)
  trainer.app.confirm()
  trainer
}

test "her turn is under pressure when the opponent is likely to check out" {
  for (opponent_score, is_pressed, hint) in [
    (32, true, "T20 D5"),
    (70, false, "D19 D16"),
    (100, false, "D19 D16"),
  ] {
    var trainer = Trainer.new().facing(90, opponent_score)
    expect trainer.press("").contains("Under pressure") == is_pressed
    _ = trainer.score([:single(20)])
    screen = trainer.press("?")
    expect screen.contains("Under pressure") == is_pressed and screen.contains("Try {hint}.")
    expect screen.contains("Opponent on {opponent_score}")
  }
}

test "a score that she can't finish is advised and drilled as usual, though she's under pressure" {
  var trainer = Trainer.new().facing(119, 32)
  _ = trainer.score([:single(20)])
  screen = trainer.press("?")
  expect screen.contains("Under pressure") and screen.contains("Try T19 10, leaving 32.")
  expect panel_lines(trainer.press(escape)).has("99 ▲▲ hint T19 10 no throw")
  expect trainer.press(escape).contains("With 2 darts: 99 ")
  expect not trainer.press("d").contains("Under pressure")
}

test "a hint under pressure starts a drill of its own, beside the ordinary one" {
  var trainer = Trainer.new(drills: [on(70, 2)]).facing(90, 32)
  _ = trainer.score([:single(20)])
  expect panel_lines(trainer.press("?{escape}")).has("70* ▲▲ hint T20 D5 no throw")

  trainer.restart()
  expect trainer.press("").contains("With 2 darts: 70 70* ")
  for _ in 0..2 {
    _ = trainer.press("d")
    for _ in 0..2 {
      if not trainer.press("").contains("Under pressure") {
        trainer.hit(:double(19))
        _ = trainer.press("32\r")
      }

      _ = trainer.press("\t")
    }
  }

  expect owed(trainer.app.drills) == [2]
  screen = trainer.press("d?")
  expect screen.contains("Drill 1 of 1  Under pressure") and screen.contains("Try T20 D5.")
}

test "a line keeps up with her turn, and the averages with the match" {
  var trainer = Trainer.new(Preferences { match_from: 501 }).after("m")
  expect figures(trainer.press("")) == "no line | - | -"
  expect figures(trainer.count(:treble(20), "441")) == "T20: 60 | 180.0 | -"
  expect figures(trainer.count(:single(20), "421")) == "T20 20: 80 | 120.0 | -"
  trainer.make_opponent_hit([:single(20), :single(1), :single(5)])
  screen = trainer.count(:single(1), "420")
  expect figures(screen) == "T20 20 1: 81 | 81.0 | 26.0" and screen.contains("It hit 20 1 5: 26.")
  expect figures(trainer.press("\r")) == "no line | 81.0 | 26.0"

  expect figures(trainer.count(:single(18), "402")) == "18: 18 | 74.3 | 26.0"
  expect figures(trainer.count(:miss, "402")) == "18 Miss: 18 | 59.4 | 26.0"
  review = trainer.press(escape)
  expect review.contains("Review: Unfinished") and review.contains("you 59.4, opponent 26.0 ")

  // The opponent throws first in every other match, and sooner or later it hits these.
  for _ in 0..200 {
    opening = trainer.press("m")
    if opening.contains("It hit T20 20 20: 100.") {
      expect figures(opening) == "no line | - | 100.0"
      return
    }

    if opening.contains("Target?") { expect figures(opening) == "no line | - | -" }
    _ = trainer.press(escape)
  }

  panic("the opponent never hit those")
}

test "her figures come from where the dart landed, whatever she typed" {
  var trainer = Trainer.new(Preferences { match_from: 501 }).after("m")
  trainer.hit(:treble(19), aimed_at: each(board.Bed.treble(19), board.Bed.bull))
  screen = trainer.press(each("454\r", "b\r", "0\r"))
  expect screen.contains("Not ") and figures(screen) == "T19: 57 | 171.0 | -"
}

test "a turn that busts scores nothing" {
  var trainer = Trainer.new(Preferences { match_from: 101 }).after("m")
  screen = trainer.score([:single(20), :single(20), :single(1)])
  expect figures(screen).starts_with("20 20 1: 41 | 41.0 |")
  _ = trainer.press("\r")
  expect figures(trainer.count(:single(20), "40")).starts_with("20: 20 | 45.8 |")
  expect figures(trainer.count(:treble(20), "b")).starts_with("20 T20: bust | 24.6 |")
}

test "the opponent's average follows its busts and its checkout" {
  var trainer = Trainer.new(Preferences { match_from: 101 }).after("m")
  turns: List<(List<board.Bed>, Text, Text)> = [
    ([:treble(19), :treble(4), :miss], "T19 T4 Miss: 69", "69.0"),
    ([:single(16), :single(8), :single(13)], "16 8 13: bust", "34.5"),
    ([:double(16)], "D16: 32", "43.3"),
  ]
  for (hits, shown, average) in turns {
    _ = trainer.press("\r")
    trainer.make_opponent_hit(hits)
    screen = trainer.score(three_misses)
    expect screen.contains("It hit {shown}.")
    expect figures(screen) == "Miss Miss Miss: 0 | 0.0 | {average}"
  }

  review = trainer.press(escape)
  expect review.contains("Review: Lost") and review.contains("you 0.0, opponent 43.3 ")
}

test "her winning turn stays on the screen" {
  var trainer = Trainer.new(Preferences { match_from: 101 }).after("m")
  screen = trainer.score([:treble(20), :single(1), :double(20)])
  expect figures(screen) == "T20 1 D20: 101 | 101.0 | -" and screen.contains("You win.")
  review = trainer.press("\r")
  expect review.contains("Review: Won") and review.contains("you 101.0, opponent - ")
}

test "a dart that she leaves uncounted is in the review's average" {
  (hit, average) = each(
    (board.Bed.single(20), "81.0"),
    (board.Bed.double(20), "101.0"),
    (board.Bed.treble(20), "0.0"),
  )
  var trainer = Trainer.new(Preferences { match_from: 101 }).after("m")
  _ = trainer.score([:treble(20), :single(1)])
  trainer.hit(hit)
  expect trainer.press(escape).contains("you {average}, opponent - ")
}

test "a dart joins her figures only once she has counted it" {
  var trainer = Trainer.new(Preferences { match_from: 101 }).after("m")
  _ = trainer.score([:treble(20), :single(1), :miss])
  _ = trainer.press("\r")
  before = trainer.score(three_misses[..each(0..3)])

  // On 40, these leave a score, check out and bust.
  trainer.hit(each(board.Bed.single(20), board.Bed.double(20), board.Bed.treble(20)))
  for keys in ["", "x\r", trainer.right_count().trim()] {
    expect figures(trainer.press(keys)) == figures(before)
  }
}

test "practice and drills have none of a match's figures" {
  position = each(pressed(on(125, 3)), pressed(on(70, 2)), rules.new_turn(125))
  var trainer = Trainer.new().at(position, each(round.Kind.practice, round.Kind.drill))
  var screens =
    [trainer.press("")] + List.filled_by(position.darts, _ => trainer.score([:single(1)]))
  screens.push(trainer.press(escape))
  for screen in screens {
    expect turn_line(screen) is none
    expect not screen.replace("turns on average", "").contains("average")
  }
}

// The score after this dart, by the spec's words, or none for a bust.
fn counted_down(score: Int, hit: board.Bed) -> Int? {
  rest = score - hit.points()
  if rest > 1 or (rest == 0 and hit is :double(_) | :bull) { rest } else { none }
}

// The score after these darts, which have to be one whole turn.
fn after_turn(start: Int, hits: [board.Bed]) -> Int {
  var score = start
  for at, hit in hits {
    rest = counted_down(score, hit)
    expect (at == 2 or (rest else 0) == 0) == (at == hits.size - 1)
    score = rest else start
  }

  score
}

// How these darts of a turn read, by README.md's words.
fn plain_turn_text(start: Int, hits: [board.Bed]) -> Text {
  beds = hits.map(hit => hit.label()).join(" ")
  var score = start
  for hit in hits { score = counted_down(score, hit) else return "{beds}: bust" }
  "{beds}: {start - score}"
}

// An average by long division, for a player who has come down from `start` to `score`.
fn plain_average(start: Int, score: Int, darts: Int) -> Text {
  hundredths = 300 * (start - score) / darts
  tenths = hundredths / 10 + if hundredths % 10 >= 5 { 1 } else { 0 }
  (F64(tenths) / 10.0).to_fixed(1)
}

test "whole matches agree with a plain scoreboard" {
  set_time_limit(120s)
  (accuracy, opponent_accuracy, match_from) = each((10, 9, 501), (6, 8, 101), (3, 3, 101))
  chosen = Preferences { accuracy, opponent_accuracy, match_from }
  var trainer = Trainer.new(chosen, seed: accuracy)
  var rng = random.new(accuracy)
  var winners = Set<Bool>()
  its_coach = Coach.new(opponent_accuracy, :double(20), match_from)
  var miscounted = Set<Position>()
  for number in 0..6 {
    var screen = trainer.press("m"), is_her_turn = number % 2 == 0
    var hers: Int = match_from, its: Int = match_from, thrown = List<Position>()
    var her_average: Text = "-", its_average: Text = "-", its_darts = 0
    while hers > 0 and its > 0 {
      if is_her_turn {
        its_start = rules.new_turn(its)
        is_pressed = its_coach.finish_chance(its_start, its_coach.route(its_start)[0]) >= 0.4
        expect trainer.position() == rules.new_turn(hers, is_pressed)
        expect figures(screen) == "no line | {her_average} | {its_average}"
        var hits = List<board.Bed>(), score = hers
        while trainer.round().phase is :aiming(position) {
          expect screen.contains("Opponent on {its} ") or screen.contains("Opponent on {its}\n")
          expect screen.contains("Under pressure") == is_pressed
          thrown.push(position)
          _ = trainer.press(trainer.advised_target())
          hits.push(trainer.dart().hit)
          is_miscount = rng.below(9) == 0
          if is_miscount {
            miscounted.add(Position {
              ..position,
              turn_start: position.score,
              is_under_pressure: position.is_pressure_dart(),
            })
          }

          screen = trainer.press(if is_miscount { "999\r" } else { trainer.right_count() })
          score = counted_down(score, trainer.dart().hit) else hers
          her_average = plain_average(match_from, score, thrown.size)
          expect figures(screen).starts_with("{plain_turn_text(hers, hits)} | {her_average} |")
        }

        hers = after_turn(hers, hits)
      } else {
        turn = trainer.opponent().last_turn else panic("the opponent didn't throw")
        expect screen.contains("The opponent was on {its}.")
        expect screen.contains("It hit {plain_turn_text(its, turn.hits)}.")
        its = after_turn(its, turn.hits)
        its_darts += turn.hits.size
        its_average = plain_average(match_from, its, its_darts)
        expect figures(screen).ends_with("| {her_average} | {its_average}")
        if its > 0 { screen = trainer.press("\r") }
      }

      is_her_turn = not is_her_turn
    }

    winners.add(hers == 0)
    expect screen.contains("You win.") == (hers == 0)
    expect screen.contains("The opponent wins.") == (its == 0)
    expect trainer.press("\r").contains(if hers == 0 { "Review: Won" } else { "Review: Lost" })
    expect trainer.press("").contains("you {her_average}, opponent {its_average} ")
    :review(shown) = trainer.app.screen else panic("there's no review")
    expect shown.rows.map(row => row.position()) == thrown
    for drill in trainer.app.drills.queue {
      expect miscounted.has(Position { ..drill.position, turn_start: drill.position.score })
    }
  }

  expect winners.size == 2
}

// Whole answers are here too, since single keys would rarely get far into a round.
const inputs = [
  "t20\r",
  "d16\r",
  "19\r",
  "1\r",
  "b\r",
  "0\r",
  "\r",
  "\t",
  "?",
  "d",
  "p",
  "m",
  "7",
  "\x7f",
  escape,
  up,
  down,
  left,
]

test "any keys work on a screen of any size" {
  set_time_limit(120s)
  var trainer = Trainer.new(seed: each(1..4)), rng = random.new(each(1, 2))
  for _ in 0..500 {
    trainer.session.resize((rng.below(120), rng.below(40)))
    _ = wait(1s * rng.below(7))
    _ = trainer.press(inputs[rng.below(inputs.size)])
  }

  expect not trainer.app.drills.queue.is_empty()
}

test "both kinds of Backspace do the same, on every screen and whatever she has typed" {
  set_time_limit(120s)
  seed = each(1..=3)
  var usual = Trainer.new(seed: seed), other = Trainer.new(seed: seed), rng = random.new(seed)
  var erased_at = Set<entry.Question>()
  choices = inputs[..] + ["b", "t", "double ", " ", "-", "é"]
  for _ in 0..200 {
    keys = choices[rng.below(choices.size)]
    before = usual.cells_after(keys)
    _ = other.press(keys)
    if rng.below(2) == 0 { continue }
    after = usual.cells_after("\x7f")
    expect other.cells_after(ctrl_h) == after
    if after != before {
      erased_at.add(usual.round().question() else panic("it isn't a prompt"))
    }
  }

  expect erased_at.size == 2
}

test "the longest lines of a match and its review fit 80 by 24" {
  position = pressed(Position { turn_start: 170, score: 110, darts: 2 })
  var trainer = Trainer.new().at(position, :match_play, opponent_score: 100)
  trainer.hit(:single(1), aimed_at: board.Bed.bull)
  for keys in ["-999\r?x\r", "b\r-999\r", escape, escape] {
    expect not trainer.press(keys).contains("…")
  }

  trainer.app.preferences = Preferences { accuracy: 1, match_from: 501 }
  _ = trainer.press("m")
  for keys in ["?b\r-999\r", escape] { expect not trainer.press(keys).contains("…") }
}

test "a match's figures fit 80 by 24, with a hint and a refusal under pressure" {
  var trainer = Trainer.new().facing(170, 32)
  trainer.hit(:treble(20))
  screen = trainer.press("-999\r?x\r")
  expect figures(screen) == "T20: 60 | 180.0 | -" and not screen.contains("…")
  for text in [
    "Under pressure", "Not -999.", "= 110.", "no such bed", "Try T20 Bull.", "end match",
  ] {
    expect screen.contains(text)
  }
}

test "each account of a bust fits below the line for her turn" {
  var trainer =
    Trainer.new().at(rules.new_turn(each(179, 180, 181)), :match_play, opponent_score: 301)
  screen = trainer.score([:treble(20), :treble(20), :treble(20)])
  expect turn_line(screen) == "T20 T20 T20: bust" and not screen.contains("…")
  expect screen.contains("back to 1")
}

test "the prompt and the hint fit a small terminal" {
  var trainer = Trainer.new()
  trainer.session.resize((40, 14))
  screen = trainer.press(each("\r?", "m?"))
  expect screen.contains("Target?") and screen.contains("Try ")
}
