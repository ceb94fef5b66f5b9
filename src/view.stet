// What the screen shows, and what each key does.
import extra/term_ui as ui
import ./app { App }
import ./menu_view

// This runs several times for each key, so the screens change the state only inside a handler.
pub fn show(edit app: App) {
  menu_view.show(edit app)
  ui.key_help()
}
