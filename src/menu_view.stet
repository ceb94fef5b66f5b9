// The first screen, where she sets her accuracy and starts a round.
import extra/term_ui as ui
import ./app { App }
import ./drills { Drill }
import ./look { percent }
import ./preferences { Field, Preferences }
import ./rules
import ./throwing { hit_rate }

pub fn show(edit app: App) {
  ui.panel("Count Down and Check Out", height: :fit, gap: 1, padding: (2, 1), () => {
    ui.text(
      "Reach exactly zero, ending on a double. Type a target, see where the dart lands, type what remains, and pick again."
    )
    preference_list(edit app)
  })

  drill_list(app.drills.queue)
  if ui.is_pressed(:enter, help: "practice") or ui.is_pressed(:char('p')) { app.start_practice() }
  match_key(edit app)
  drill_key(edit app)
  if ui.is_pressed(:char('q'), help: "quit") { ui.quit() }
}

pub fn match_key(edit app: App) {
  if ui.is_pressed(:char('m'), help: "match") { app.start_match() }
}

pub fn drill_key(edit app: App) {
  waiting = app.drills.queue.size
  if waiting > 0 and ui.is_pressed(:char('d'), help: "drill ({waiting} waiting)") {
    app.start_drill()
  }
}

fn drill_list(queue: [Drill]) {
  positions = queue
    .map(drill => drill.position)
    .sorted_by(position => (position.score, position.is_pressure_dart()))
  ui.panel(look.marked_title("Scores to drill", positions), height: :fill, padding: (2, 0), () => {
    if queue.is_empty() {
      ui.text("Scores that make you hesitate or miscount will wait here.", style: look.muted)
    }

    for darts in reverse 1..=rules.darts_per_turn {
      scores = positions
        .filter(position => position.darts == darts)
        .map(position => look.marked_score(position))
      listed = scores.join(" ")
      if not scores.is_empty() { ui.text("With {darts.with_noun("dart", "darts")}: {listed}") }
    }
  })
}

fn preference_list(edit app: App) {
  fields = Field.all
  selected = ui.list(
    "preferences",
    fields.size,
    Int(app.field),
    height: :fixed(fields.size),
    at => {
      field = fields[at]
      ui.label(" {field.title.pad_end(18)} ‹ {value(app.preferences, field)} ›")
    },
  )
  app.field = fields[selected]

  ui.label(explanation(app.preferences, app.field), style: look.muted)
  if ui.is_pressed(:left, help: "less") { app.preferences.adjust(app.field, :down) }
  if ui.is_pressed(:right, help: "more") { app.preferences.adjust(app.field, :up) }
}

fn value(chosen: Preferences, field: Field) -> Text {
  match field {
    :accuracy => "{chosen.accuracy} of 10"
    :favorite => chosen.favorite.label()
    :scores => "{chosen.scores.lowest} to {chosen.scores.highest}"
    :hesitation => chosen.hesitation_seconds.with_noun("second", "seconds")
    :match_from => "{chosen.match_from}"
    :opponent => "{chosen.opponent_accuracy} of 10"
  }
}

fn explanation(chosen: Preferences, field: Field) -> Text {
  match field {
    :accuracy => "You hit {hit_rates(chosen.accuracy)}."
    :favorite => "Advice leads to this double when that's about as good as any other."
    :scores => "Practice deals scores from this range."
    :hesitation => "A target or a count that takes longer puts its score in your drills."
    :match_from => "A match is one leg, and you both count down from this score."
    :opponent => "It hits {hit_rates(chosen.opponent_accuracy)}."
  }
}

fn hit_rates(accuracy: throwing.Accuracy) -> Text {
  singles = percent(hit_rate(:single(20), accuracy))
  doubles = percent(hit_rate(:double(20), accuracy))
  trebles = percent(hit_rate(:treble(20), accuracy))
  "{singles} of singles, {doubles} of doubles and {trebles} of trebles"
}
