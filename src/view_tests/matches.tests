// A match: taking turns, winning and losing. The last test checks whole matches, figures and all.
import random
import ../advice { Coach }
import ../board
import ../helpers { owed, wait }
import ../preferences { Preferences }
import ../rules { Position }
import ./driver { Trainer, escape, match_against, three_misses }
import ./reading { figures, panel_lines, shows_position }

test "she throws first in her first match, and the opponent in the next" {
  var trainer = Trainer.new()
  opening = trainer.press("m")
  expect opening.contains("Opponent on 501") and shows_position(opening, rules.new_turn(501))
  _ = trainer.score([:treble(20), :single(20)])
  trainer.hit(:single(1))
  expect trainer.press("420").contains("Opponent on 501") and trainer.opponent().last_turn is none

  shown = trainer.press("\r")
  turn = trainer.opponent().last_turn else panic("the opponent didn't throw")
  rest = 501 - turn.hits.sum(hit => Int(hit.points()))
  expect turn.hits.size == 3
    and shown.contains("It hit {turn.hits.map(hit => hit.label()).join(" ")}: {501 - rest}.")
  expect shown.contains("That leaves it on {rest}.") and shown.contains("You're on 420.")
  expect shown.contains("Right.") and shown.contains("421 - 1 = 420.")

  _ = wait(10s)
  (ignored, moving_on) = each(("t20?\t\x7f", "\r"), ("?\t\x7f", " "))
  expect trainer.press(ignored) == shown
  resumed = trainer.press(moving_on)
  expect resumed.contains("Opponent on {rest}") and shows_position(resumed, rules.new_turn(420))
  expect resumed.contains("Target? _") and not resumed.contains("Try")

  review = trainer.press(escape)
  expect review.contains("Review: Unfinished") and review.contains(" 0 hesitations")
  expect panel_lines(review).count(line => line.contains("▲")) == 3

  expect trainer.press("m").contains("The opponent was on 501.")
  expect trainer.press(escape).contains("Favorite double")
  expect trainer.press("m").contains("Target?") and trainer.opponent().last_turn is none
}

test "Tab does nothing in a match" {
  var trainer = Trainer.new().at(rules.new_turn(40), match_against(100))
  for keys in ["?d2", "\x7f\x7f1\r3"] {
    before = trainer.cells_after(keys)
    _ = wait(1m)
    expect trainer.cells_after("\t") == before and owed(trainer.app.drills) == []
    expect not trainer.press("").contains("skip")
  }
}

test "her bust ends her turn, and the opponent throws" {
  var trainer = Trainer.new().at(rules.new_turn(181), match_against(301))
  screen = trainer.score([:treble(20), :treble(20), :treble(20)])
  expect screen.contains("back to 181.") and screen.contains("The opponent was on 301.")
  expect shows_position(trainer.press("\r"), rules.new_turn(181))
}

test "the opponent busts as she would, and wins by checking out first" {
  var trainer = Trainer.new().at(rules.new_turn(100), match_against(32))
  trainer.make_opponent_hit([:single(16), :single(8), :single(13)])
  bust = trainer.score(three_misses)
  expect bust.contains("It hit 16 8 13: bust.") and bust.contains("Bust: it's back on 32.")
  resumed = trainer.press("\r")
  expect resumed.contains("Opponent on 32") and shows_position(resumed, rules.new_turn(100))

  trainer.make_opponent_hit([:double(16)])
  lost = trainer.score(three_misses)
  expect lost.contains("It hit D16: 32.") and lost.contains("The opponent wins.")
  review = trainer.press(each("\r", " ", escape))
  expect review.contains("Review: Lost") and review.contains("0 checkouts, 0/6 good targets")
  expect owed(trainer.app.drills) == []
}

test "she wins by checking out first, and the opponent throws no more" {
  var trainer = Trainer.new().at(rules.new_turn(52), match_against(32))
  _ = trainer.score([:single(20)])
  trainer.hit(:double(16))
  expect not trainer.press("").contains("win")
  if each(true, false) {
    expect trainer.press(each("0\r", "9\r")).contains("You win.")
      and trainer.opponent().last_turn is none
    _ = trainer.press(each("\r", " ", escape))
  } else {
    _ = trainer.press(escape)
  }

  expect trainer.press("").contains("Review: Won") and trainer.press("").contains("1 checkout,")
}

test "a letter holds Space back after her win, and neither Enter nor Space leaves the review" {
  var trainer = Trainer.new(Preferences { accuracy: 10, match_from: 101 }).after("m")
  expect trainer.score([:treble(20), :single(1), :double(20)]).contains("You win.")
  won = trainer.cells_after("")
  for key in ["x", " "] { expect trainer.cells_after(key) == won }

  expect trainer.press("\r").contains("Review: Won")
  review = trainer.cells_after("")
  for key in ["\r", " "] { expect trainer.cells_after(key) == review }
}

test "a match that she loses before her first dart ends at the menu" {
  chosen = Preferences { match_from: 101, opponent_accuracy: 10 }
  for seed in 0..100 {
    var trainer = Trainer.new(chosen, seed: seed).after("m{escape}m")
    if trainer.opponent().score is none {
      expect trainer.press("").contains("The opponent wins.")
      expect trainer.press("\r").contains("Favorite double")
      return
    }
  }

  panic("the opponent never checked out in its first turn")
}

// The score after this dart, by the spec's words, or none for a bust.
fn counted_down(score: Int, hit: board.Bed) -> Int? {
  rest = score - hit.points()
  if rest > 1 or (rest == 0 and hit is :double(_) | :bull) { rest } else { none }
}

// The score after these darts, which have to be one whole turn.
fn after_turn(start: Int, hits: [board.Bed]) -> Int {
  var score = start
  for at, hit in hits {
    rest = counted_down(score, hit)
    expect (at == 2 or (rest else 0) == 0) == (at == hits.size - 1)
    score = rest else start
  }

  score
}

// How these darts of a turn read, by README.md's words.
fn plain_turn_text(start: Int, hits: [board.Bed]) -> Text {
  beds = hits.map(hit => hit.label()).join(" ")
  var score = start
  for hit in hits { score = counted_down(score, hit) else return "{beds}: bust" }
  "{beds}: {start - score}"
}

// An average by long division, for a player who has come down from `start` to `score`.
fn plain_average(start: Int, score: Int, darts: Int) -> Text {
  hundredths = 300 * (start - score) / darts
  tenths = hundredths / 10 + if hundredths % 10 >= 5 { 1 } else { 0 }
  (F64(tenths) / 10.0).to_fixed(1)
}

test "whole matches agree with a plain scoreboard" {
  set_time_limit(120s)
  (accuracy, opponent_accuracy, match_from) = each((10, 9, 501), (6, 8, 101), (3, 3, 101))
  chosen = Preferences { accuracy, opponent_accuracy, match_from }
  var trainer = Trainer.new(chosen, seed: accuracy)
  var rng = random.new(accuracy)
  var winners = Set<Bool>()
  its_coach = Coach.new(opponent_accuracy, :double(20), match_from)
  var miscounted = Set<Position>()
  for number in 0..6 {
    var screen = trainer.press("m"), is_her_turn = number % 2 == 0
    var hers: Int = match_from, its: Int = match_from, thrown = List<Position>()
    var her_average: Text = "-", its_average: Text = "-", its_darts = 0
    while hers > 0 and its > 0 {
      if is_her_turn {
        its_start = rules.new_turn(its)
        is_pressed = its_coach.finish_chance(its_start, its_coach.route(its_start)[0]) >= 0.4
        expect trainer.position() == rules.new_turn(hers, is_pressed)
        expect figures(screen) == "no line | {her_average} | {its_average}"
        var hits = List<board.Bed>(), score = hers
        while trainer.round().phase is :aiming(position) {
          expect screen.contains("Opponent on {its} ") or screen.contains("Opponent on {its}\n")
          expect screen.contains("Under pressure") == is_pressed
          thrown.push(position)
          _ = trainer.press(trainer.advised_target())
          hits.push(trainer.dart().hit)
          is_miscount = rng.below(9) == 0
          if is_miscount {
            miscounted.add(Position {
              ..position,
              turn_start: position.score,
              is_under_pressure: position.is_pressure_dart(),
            })
          }

          screen = trainer.press(if is_miscount { "999\r" } else { trainer.right_count() })
          score = counted_down(score, trainer.dart().hit) else hers
          her_average = plain_average(match_from, score, thrown.size)
          expect figures(screen).starts_with("{plain_turn_text(hers, hits)} | {her_average} |")
        }

        hers = after_turn(hers, hits)
      } else {
        turn = trainer.opponent().last_turn else panic("the opponent didn't throw")
        expect screen.contains("The opponent was on {its}.")
        expect screen.contains("It hit {plain_turn_text(its, turn.hits)}.")
        its = after_turn(its, turn.hits)
        its_darts += turn.hits.size
        its_average = plain_average(match_from, its, its_darts)
        expect figures(screen).ends_with("| {her_average} | {its_average}")
        if its > 0 { screen = trainer.press("\r") }
      }

      is_her_turn = not is_her_turn
    }

    winners.add(hers == 0)
    expect screen.contains("You win.") == (hers == 0)
    expect screen.contains("The opponent wins.") == (its == 0)
    expect trainer.press("\r").contains(if hers == 0 { "Review: Won" } else { "Review: Lost" })
    expect trainer.press("").contains("you {her_average}, opponent {its_average} ")
    :review(shown) = trainer.app.screen else panic("there's no review")
    expect shown.rows.map(row => row.position()) == thrown
    for drill in trainer.app.drills.queue {
      expect miscounted.has(Position { ..drill.position, turn_start: drill.position.score })
    }
  }

  expect winners.size == 2
}
