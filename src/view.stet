// What the screen shows, and what each key does.
import extra/term_ui as ui
import ./app { App }
import ./menu_view
import ./play_view

// This runs several times for each key, so the screens change the state only inside a handler.
pub fn show(edit app: App) {
  match app.screen {
    :menu => menu_view.show(edit app)
    :play(play) => {
      play_view.show(play)
      play_view.handle_keys(edit app)
    }
  }

  ui.key_help()
}
