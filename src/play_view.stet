// The screen on which she throws and counts.
import extra/term_ui as ui
import extra/tui { Run }
import ./app { App }
import ./board_picture
import ./entry { Question }
import ./look
import ./play { Play }
import ./round { Dart }
import ./rules { Position }

pub fn show(play: Play) {
  landing = play.round.latest_dart()?.landing
  ui.with_size((columns, rows) => ui.row(height: :fill, gap: 2, () => {
    // A cell is about twice as tall as it's wide. The questions get their room first.
    board_columns = min(2 * rows, columns - question_columns - 2)
    if board_columns > 0 {
      ui.canvas(
        width: :fixed(board_columns),
        (edit frame) => board_picture.draw(edit frame, landing),
      )
    }

    questions(play, rows)
  }))
}

const question_columns = 32
const rows_with_spacing = 19

fn questions(play: Play, rows: Size) {
  round = play.round
  spacing: Size = if rows >= rows_with_spacing { 1 } else { 0 }
  ui.column(width: :fill, gap: spacing, padding: (0, spacing), () => {
    heading(play)
    match round.phase {
      :aiming(position) => aiming(play, position)
      :counting(dart) => counting(play, dart)
      :waiting(score) => waiting(play, score)
      :leg_over => leg_over(play, round.latest_dart() else panic("only a dart ends a score"))
      :round_over => panic("a round that's over gives way to the review")
    }
  })
}

fn heading(play: Play) {
  round = play.round
  place = "{round.leg + 1} of {round.starts.size}"
  ui.row(gap: 2, () => {
    match round.kind {
      :practice => ui.label("Practice {place}", style: look.muted)
      :drill => ui.label("Drill {place}", style: look.muted)
      :match_play(opponent) => ui.label("Opponent on {opponent.score else 0}", style: look.strong)
    }

    if round.is_under_pressure() { ui.label("Under pressure", style: look.bad) }
  })
}

pub fn handle_keys(edit app: App) {
  if ui.is_pressed(:enter, help: "confirm") { app.confirm() }
  if ui.is_pressed(:char(' ')) { app.press_space() }
  if edit app.screen is :play(play) {
    // Some terminals send Backspace as Ctrl-H.
    if ui.is_pressed(:backspace) or ui.is_pressed(:char('h'), mods: :ctrl) { play.erase_key() }
    if ui.is_pressed(:char('?'), help: "hint") { play.round.ask_for_hint() }
    ui.on_event(event => {
      :key(:char(key), :plain) = event else return false
      play.type_key(key)
      true
    })
  }

  is_match = app.screen is :play(current) and current.round.kind is :match_play(_)
  if not is_match and ui.is_pressed(:tab, help: "skip score") { app.skip_score() }
  if ui.is_pressed(:escape, help: if is_match { "end match" } else { "end round" }) {
    app.stop_round()
  }
}

fn aiming(play: Play, position: Position) {
  latest = play.round.latest_dart()
  scoreboard(play, position, position.darts)
  message_area(play, () => {
    if latest is some(dart) { marking(dart) }
    if latest is not none and position.darts == rules.darts_per_turn { ui.label("New turn.") }
  })

  prompt(play, :target)
  if play.round.shows_hint {
    ui.text("Try {look.route_text(position, play.coach.route(position))}.", style: look.warning)
  }
}

// Nothing here may depend on the dart's outcome, or it would give the answer away.
fn counting(play: Play, dart: Dart) {
  scoreboard(play, dart.aim.position, dart.aim.position.darts - 1)
  message_area(play, () => {
    ui.label("You aimed at {dart.target.label()}.")
    landed = if dart.hit is :miss { "It missed the board." } else { "It hit {dart.hit.label()}." }
    style = if dart.hit == dart.target { look.good } else { look.warning }
    ui.label(landed, style: tui.Style { ..style, bold: true })
  })

  prompt(play, :count)
}

fn waiting(play: Play, score: rules.Score) {
  turn = play.round.opponent()?.last_turn else panic("she waits only once the opponent has thrown")
  ui.column(height: :fixed(scoreboard_rows), () => {
    score_and_averages(play, score)
    ui.label("You're on {score}.", style: look.muted)
  })

  message_area(play, () => if play.round.latest_dart() is some(dart) { marking(dart) })
  ui.column(() => {
    ui.label("The opponent was on {turn.start}.")
    ui.label("It hit {look.turn_text(turn)}.", style: look.strong)
    match turn.outcome {
      :leaves(left) => ui.label("That leaves it on {left}.")
      :bust(_) => ui.label("Bust: it's back on {turn.start}.")
      :checked_out => ui.label("Game shot! The opponent wins.", style: look.accent)
    }

    ui.label("Press Enter when you're ready.", style: look.muted)
  })
}

fn leg_over(play: Play, last: Dart) {
  next = last.aim.position.after(last.hit)
  ui.column(height: :fixed(scoreboard_rows), () => score_and_averages(play, next?.score else 0))
  message_area(play, () => marking(last))
  ui.column(() => {
    if next is none {
      thrown = play.round.darts.count(dart => dart.leg == last.leg)
      ui.label("Game shot! Out in {thrown.with_noun("dart", "darts")}.", style: look.accent)
      if play.round.match_result() is some(:won) { ui.label("You win.", style: look.accent) }
    } else {
      ui.label("That ends the turn.", style: look.strong)
    }

    ui.label("Press Enter when you're ready.", style: look.muted)
  })
}

const scoreboard_rows = 5

fn scoreboard(play: Play, position: Position, darts_in_hand: Size) {
  ui.column(height: :fixed(scoreboard_rows), () => {
    score_and_averages(play, position.score)
    darts = "▲ ".repeat(darts_in_hand) + "· ".repeat(rules.darts_per_turn - darts_in_hand)
    ui.label("{darts} {darts_in_hand.with_noun("dart", "darts")} in hand")
    ui.label("The turn began on {position.turn_start}.", style: look.muted)
  })
}

// This has room for three large digits, so that the averages beside them never move.
const score_columns = 14

fn score_and_averages(play: Play, score: Size) {
  ui.row(() => {
    ui.column(width: :fixed(score_columns), () => large_number(score))
    if play.round.tallies() is some(tallies) {
      ui.column(() => {
        ui.label("3-dart average", style: look.muted)
        ui.label("You      {look.average_text(tallies.hers).pad_start(5)}")
        ui.label("Opponent {look.average_text(tallies.opponents).pad_start(5)}")
      })
    }
  })
}

// Its height is fixed, so that the prompt below it never moves.
fn message_area(play: Play, messages: fn()) {
  ui.column(height: :fixed(4), () => {
    if play.round.counted_turn() is some(turn) {
      ui.label(look.turn_text(turn), style: look.strong)
    }

    messages()
  })
}

fn marking(dart: Dart) {
  answer = dart.answer else panic("play goes on only after a count")
  if answer.is_right {
    ui.label("Right.", style: look.good)
  } else {
    ui.label("Not {look.count_text(answer.count)}.", style: look.bad)
  }

  ui.text(look.working(dart))
}

fn prompt(play: Play, question: Question) {
  (title, examples) = match question {
    :target => ("Target?", "Such as 20, d16, t19, 25, bull")
    :count => ("What remains?", "A number, or b for a bust")
  }

  ui.column(() => {
    ui.styled_text([
      Run { text: "{title} ", style: look.strong },
      Run { text: "{play.entry.label(question)}_", style: look.accent },
    ])
    ui.label(examples, style: look.muted)
  })

  if play.is_entry_refused { ui.label(question.refusal, style: look.bad) }
}

// The digits from 0 to 9, each three columns wide.
const digit_rows = [
  "┏━┓╺┓ ╺━┓╺━┓╻ ╻┏━╸┏━╸╺━┓┏━┓┏━┓",
  "┃ ┃ ┃ ┏━┛ ━┫┗━┫┗━┓┣━┓  ┃┣━┫┗━┫",
  "┗━┛╺┻╸┗━╸╺━┛  ╹╺━┛┗━┛  ╹┗━┛╺━┛",
]

fn large_number(number: Size) {
  for row in digit_rows {
    var line = ""
    for digit in "{number}".bytes {
      start = 3 * Int(digit - '0')
      for char in row.char_list()[start..start + 3] { line.push_char(char) }
      line.push(' ')
    }

    ui.label(line, style: look.accent)
  }
}
