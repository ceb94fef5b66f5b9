const down = "\x1b[B"
const right = "\x1b[C"
const left = "\x1b[D"

// The program's screens, with no terminal.
type Trainer { app: App, session: ui.Session }

fn Trainer.new() -> Trainer {
  Trainer { app: App.new(), session: ui.Session.new((80, 24)) }
}

// Types the keys, and returns the text on the screen.
fn Trainer.press(edit self, keys: Str) -> Text {
  @session.send_keys(keys, uses_alt: false)
  @session.render((edit provider) => with ui.View = edit provider { show(edit @app) }).text()
}

test "the arrows set the accuracy and the favorite double" {
  var trainer = Trainer.new()
  expect trainer.press("").contains("You hit 90% of singles, 25% of doubles and 22% of trebles.")
  expect trainer.press(right).contains("31% of doubles")
  expect trainer.press(down + left).contains("‹ D15 ›")
  expect trainer.app.preferences.accuracy == 8
}
