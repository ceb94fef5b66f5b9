// Drives the program's screens for the tests in this folder.
import random
import extra/term_ui as ui
import extra/tui
import ../advice { Coach }
import ../app { App }
import ../board
import ../geometry
import ../helpers { middle_of }
import ../opponent { Opponent }
import ../play { Play }
import ../preferences { Preferences }
import ../progress { Progress }
import ../round { Dart, Round }
import ../rules { Position }
import ../throwing
import ../view

pub const escape = "\x1b"
pub const ctrl_h = "\x08"
pub const up = "\x1b[A"
pub const down = "\x1b[B"
pub const right = "\x1b[C"
pub const left = "\x1b[D"

pub const three_misses: List<board.Bed> = [:miss, :miss, :miss]

// The program's screens, with no terminal.
pub data Trainer { app: App, session: ui.Session }

// Setting a scene

// Starts the program, at its menu. Each of the drills needs two fluent darts, and the seed alone
// decides the luck.
pub fn Trainer.new(
  preferences: Preferences = Preferences {},
  drills: [Position] = [],
  seed: Int = 1,
) -> Trainer {
  var saved = Progress { preferences }
  for position in drills { saved.drills.restart(position) }
  Trainer { app: App.new(saved, seed), session: ui.Session.new((80, 24)) }
}

// Gets to a scene as she would, by these keys.
pub fn Trainer.after(take self, keys: Str) -> Trainer {
  _ = @press(keys)
  self
}

// Jumps into a round that only luck would lead to. The coach follows her preferences, but making
// one is slow, so a test with many scenes passes its own.
pub fn Trainer.playing(take self, take played: Round, coach: Coach? = none) -> Trainer {
  chosen = @app.preferences
  highest = max(played.starts[0].turn_start, rules.highest_finish)
  @app.screen = :play(Play {
    round: played,
    coach: coach else Coach.new(chosen.accuracy, chosen.favorite, highest),
  })

  self
}

// `playing`, for a round of just this position.
pub fn Trainer.at(
  take self,
  position: Position,
  take kind: round.Kind = :practice,
  coach: Coach? = none,
) -> Trainer {
  @playing(Round.new(kind, [position], Clock.monotonic()), coach)
}

// A match in which the opponent, at accuracy 7, is on this score.
pub fn match_against(score: rules.Score) -> round.Kind { :match_play(Opponent.new(7, score)) }

// Starts the program again, with only what it saves.
pub fn Trainer.restart(edit self, seed: Int = 1) { @app = App.new(@app.progress(), seed) }

// Goes on from the same state, with the same luck.
pub fn Trainer.twin(self) -> Trainer { Trainer { app: @app, session: ui.Session.new((80, 24)) } }

// Pressing keys

fn Trainer.frame_after(edit self, keys: Str) -> tui.Frame {
  @session.send_keys(keys, uses_alt: false)
  @session.render((edit provider) => with ui.View = edit provider { view.show(edit @app) })
}

// Types the keys, and returns the text on the screen.
pub fn Trainer.press(edit self, keys: Str) -> Text { @frame_after(keys).text() }

// Like `press`, but with each character's color and style.
pub fn Trainer.cells_after(edit self, keys: Str) -> List<(Char, tui.Style)> {
  frame = @frame_after(keys)
  frame.runs().flat_map(row => {
    cells = row.flat_map(run => run.text.char_list().map(char => (char, run.style)))
    cells + List.filled(frame.columns - cells.size, (' ', tui.Style {}))
  })
}

// Looking behind the screen

pub fn Trainer.play(self) -> read Play {
  :play(play) = @app.screen else panic("no round is being played")
  play
}

pub fn Trainer.round(self) -> read Round { @play().round }

pub fn Trainer.position(self) -> Position {
  :aiming(position) = @round().phase else panic("no target is asked for")
  position
}

pub fn Trainer.dart(self) -> Dart { @round().latest_dart() else panic("no dart was thrown") }

pub fn Trainer.opponent(self) -> Opponent {
  @play().round.opponent() else panic("this isn't a match")
}

// Returns the keys for the right count, worked out from the spec's words.
pub fn Trainer.right_count(self) -> Text {
  dart = @dart()
  rest = dart.aim.position.score - dart.hit.points()
  if rest > 1 or (rest == 0 and dart.hit is :double(_) | :bull) { "{rest}\r" } else { "b\r" }
}

pub fn Trainer.advised_route(self) -> List<Text> {
  @play().coach.route(@position()).map(bed => bed.label())
}

pub fn Trainer.advised_target(self) -> Text { "{@advised_route()[0]}\r" }

// Playing darts

// Throws a dart that hits this bed, which by default is its target.
pub fn Trainer.hit(edit self, bed: board.Bed, aimed_at: board.Bed? = none) {
  :play(play) = edit @app.screen else panic("no round is being played")
  play.round.throw(aimed_at else bed, middle_of(bed), Clock.monotonic())
}

// Hits the bed and types this count. Returns the screen.
pub fn Trainer.count(edit self, hit: board.Bed, count: Str) -> Text {
  @hit(hit)
  @press("{count}\r")
}

// Hits each bed and counts it rightly. Returns the last screen.
pub fn Trainer.score(edit self, hits: [board.Bed]) -> Text {
  for hit in hits {
    @hit(hit)
    _ = @press(@right_count())
  }

  @press("")
}

// Follows the advice and counts correctly until the score is over. Returns the last screen.
pub fn Trainer.play_leg(edit self) -> Text {
  while @round().phase is :aiming(_) {
    _ = @press(@advised_target())
    expect @press(@right_count()).contains("Right.")
  }

  @press("")
}

// Finds a seed with which the opponent's next turn is these darts, and goes on with that.
pub fn Trainer.make_opponent_hit(edit self, hits: [board.Bed]) {
  start = @opponent().score else panic("it has checked out")
  accuracy = @app.preferences.opponent_accuracy
  coach = Coach.new(accuracy, :double(20), start)

  // Its targets are worked out once, since that takes far longer than a throw.
  var targets = List<board.Bed>(), next: Position? = rules.new_turn(start)
  for hit in hits {
    from = next else panic("its turn is over before that")
    targets.push(coach.route(from)[0])
    next = from.later_in_turn(hit)
  }

  for seed in 0..100_000 {
    var rng = random.new(seed)
    if targets.map(target => geometry.bed_at(throwing.throw(target, accuracy, edit rng))) == hits {
      screen = @app.screen
      @restart(seed)
      @app.screen = screen
      return
    }
  }

  panic("the opponent never hits those")
}
