// The review's rows and their details, for darts and for scores that she left without a throw.
import random
import ../advice { Coach }
import ../board
import ../helpers { owed, wait }
import ../preferences { Preferences }
import ../round { Round }
import ../rules { Position }
import ./driver { Trainer, down, escape, up }
import ./lapses { Lapse, draw_lapse, play_dart }
import ./reading { panel_lines }

test "the first dart in README.md has the review that's shown there" {
  var trainer = Trainer.new().at(rules.new_turn(74))
  _ = wait(2s)
  trainer.hit(:single(5), aimed_at: board.Bed.single(20))
  _ = wait(1s)
  expect panel_lines(trainer.press("69\r{escape}")) == [
    "0 checkouts, 0/1 good targets, 1/1 right counts, 0 hesitations",
    "Score Darts Aimed Took Advised Your choice Hit Count Took",
    "74 ▲▲▲ 20 2.0s T14 D16 +0.08 turns 5 69 1.0s",
    "Yours 20 14 D20 22% this turn, 2.51 turns on average",
    "Advised T14 D16 26% this turn, 2.43 turns on average",
    "If it hits 14 (61%): 60 left, so 20 D20",
    "If it hits 9 (7%): 65 left, so T11 D16",
    "Count 74 - 5 = 69.",
  ]
}

test "a round that she ends at once has no review, and adds no drill" {
  var trainer = Trainer.new()
  expect trainer.press("\r").contains("Target?")
  expect trainer.press(escape).contains("Favorite double") and owed(trainer.app.drills) == []
}

test "the review opens at a poor, slow, miscounted dart, and the arrows show the others" {
  var trainer = Trainer.new(Preferences { scores: :top }).after("\r")
  first = trainer.position().score
  _ = trainer.press(trainer.advised_target())
  _ = trainer.press(trainer.right_count())
  second = trainer.position().score
  _ = wait(7s)

  screen = trainer.press("1\r999\r{escape}")
  expect screen.contains("0 checkouts, 1/2 good targets, 1/2 right counts, 1 hesitation")
  expect screen.contains("7.0s!") and screen.contains("999 ✗") and screen.contains("+0.")
  expect screen.contains("{second} with 2 darts")
  expect trainer.press(up).contains("{first} with 3 darts")
  expect trainer.press(escape).contains("Favorite double")
}

test "the review gives the chance of the route to her favorite, and not of the best route" {
  var trainer =
    Trainer.new(Preferences { accuracy: 8, favorite: :double(18) }).at(rules.new_turn(81))
  lines = trainer.press("1\r{escape}").lines().map(line => line.words().list().join(" "))
  expect lines.any(line => line.contains("Advised T15 D18 21% this turn, "))
}

test "a dart outside the double ring misses the board, and the review has the way on from that" {
  var trainer = Trainer.new(drills: [rules.new_turn(40)]).after("d")
  trainer.hit(:miss, aimed_at: board.Bed.double(20))
  expect trainer.press("").contains("It missed the board.")
  counted = trainer.press("40\r")
  expect counted.contains("Right.") and counted.contains("40 - 0 = 40.")
  expect panel_lines(trainer.press(escape)).filter(line => line.starts_with("If it "))
    == ["If it misses the board (38%): 40 left, so D20", "If it hits 20 (34%): 20 left, so D10"]
}

test "the review marks a count that she gave up on slowly" {
  var trainer = Trainer.new().after("\r20\r")
  _ = wait(7s)
  screen = trainer.press(escape)
  expect screen.contains("0/0 right counts, 1 hesitation") and screen.contains("7.0s!")
}

test "a score that stumps her until she skips it has a row in the review" {
  var trainer =
    Trainer.new(Preferences { hesitation_seconds: 2 }, drills: [rules.new_turn(81)]).after("d")
  _ = wait(3s)
  screen = trainer.press("\t")
  expect trainer.app.screen is :review(_)
  lines = panel_lines(screen)
  expect lines[0] == "0 checkouts, 0/0 good targets, 0/0 right counts, 1 hesitation"
  expect lines.filter(line => line.contains("▲")) == ["81 ▲▲▲ 3.0s! Bull 15 D8 no throw"]
  expect owed(trainer.app.drills) == [2]
  expect trainer.press("d?").contains("Try Bull 15 D8.")
}

test "a time of more than a minute is shown as just that" {
  var trainer = Trainer.new(drills: [rules.new_turn(81)]).after("d")
  _ = wait(61s)
  expect panel_lines(trainer.press("\t")).has("81 ▲▲▲ >60s! Bull 15 D8 no throw")
}

test "the review opens on a score that she left after a hint, and omits those left at once" {
  starts = [rules.new_turn(52), rules.new_turn(60), rules.new_turn(70), rules.new_turn(80)]
  var trainer = Trainer.new().playing(Round.new(:practice, starts, Clock.monotonic()))
  trainer.hit(:single(20))
  screen = trainer.press("32\r?\t\t{escape}")
  lines = panel_lines(screen)
  expect lines[0] == "0 checkouts, 1/1 good targets, 1/1 right counts, 1 hesitation"
  expect lines.filter(line => line.contains("▲"))
    == ["52 ▲▲▲ 20 0.0s 20 D16 as advised 20 32 0.0s", "32 ▲▲ hint D16 no throw"]
  expect screen.contains("32 with 2 darts")
}

test "a score with no throw has the advice and the figures that a dart there has" {
  (position, coach) =
    (Position { turn_start: 81, score: 81, darts: each(1, 2, 3) }, Coach.new(8, :double(18)))
  var thrown = Trainer.new().at(position, :drill, coach)
  var stumped = Trainer.new().at(position, :drill, coach)
  with_dart = panel_lines(thrown.press("1\r{escape}"))
  expect panel_lines(stumped.press("?{escape}"))[3..] == with_dart[4..7]
}

data ExpectedRow {
  position: Position,
  route: Text,
  aim_time: Text,
  is_thrown: Bool,
  is_hesitation: Bool,
  is_lesson: Bool,
}

// What the review should say about the question before her, if she makes this lapse at it.
fn Trainer.expected_row(self, lapse: Lapse?) -> ExpectedRow? {
  if lapse == :skipped_aim { return none }
  aim_time = match lapse {
    some(:hint | :hinted_skipped_aim) => "hint"
    some(:slow_aim | :slow_skipped_aim) => "3.0s!"
    else => "3.0s"
  }

  ExpectedRow {
    position: @position(),
    route: @advised_route().join(" "),
    aim_time,
    is_thrown: lapse is not some(:slow_skipped_aim | :hinted_skipped_aim),
    is_hesitation: aim_time != "3.0s" or lapse is some(:slow_count | :slow_skipped_count),
    is_lesson: lapse is not none,
  }
}

fn ExpectedRow.check_selected(self, screen: Str) {
  lines = panel_lines(screen)
  (start, middle) = ("{@position.score} {"▲".repeat(@position.darts)} ", "{@aim_time} {@route} ")
  if @is_thrown {
    expect lines.any(
      line => line.starts_with(start) and line.contains(middle) and not line.contains("no throw")
    )
  } else {
    expect lines.has("{start}{middle}no throw")
  }

  expect screen.contains(" {@position.score} with {@position.darts} dart")
  expect lines.any(line => line.starts_with("Advised {@route}") and line.ends_with("on average"))
  expect lines.count(line => line.starts_with("If it ")) == 2
  expect screen.contains("Yours") == @is_thrown and screen.contains(" = ") == @is_thrown
}

test "the review has each dart and each hesitation, in the order of play, and nothing else" {
  set_time_limit(120s)
  seed = each(1..=3)
  chosen = Preferences { accuracy: 7, scores: :whole, hesitation_seconds: 3 }
  var trainer = Trainer.new(chosen, seed: seed), rng = random.new(seed)
  for _ in 0..12 {
    _ = trainer.press(
      if owed(trainer.app.drills).is_empty() or rng.below(2) == 0 { "p" } else { "d" }
    )
    var rows = List<ExpectedRow>()
    while trainer.app.screen is :play(_) {
      if trainer.round().phase is :leg_over {
        _ = wait(1m)
        _ = trainer.press(["\r", "\t", escape][rng.below(3)])
        continue
      }

      lapse = draw_lapse(trainer, edit rng)
      if trainer.expected_row(lapse) is some(row) { rows.push(row) }
      play_dart(edit trainer, lapse, skip_key: if rng.below(3) == 0 { escape } else { "\t" })
    }

    expect (trainer.app.screen is :menu) == rows.is_empty()
    if rows.is_empty() { continue }
    screen = trainer.press("")
    expect screen.contains("/{rows.count(row => row.is_thrown)} good targets")
    expect screen.contains(" {rows.count(row => row.is_hesitation)} hesitation")
    opening = rows.find_where(row => row.is_lesson) else 0
    rows[opening].check_selected(screen)

    rows[0].check_selected(trainer.press(up.repeat(opening)))
    for row in rows[1..] { row.check_selected(trainer.press(down)) }
    expect trainer.cells_after("") == trainer.cells_after(down)
  }
}
