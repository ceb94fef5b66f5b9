// What the screen shows, and what each key does.
import extra/term_ui as ui
import ./app { App }
import ./menu_view
import ./play_view
import ./review_view

// This runs several times for each key, so the screens change the state only inside a handler.
pub fn show(edit app: App) {
  match app.screen {
    :menu => menu_view.show(edit app)
    :play(play) => {
      play_view.show(play)
      play_view.handle_keys(edit app)
    }
    :review(_) => {
      if edit app.screen is :review(shown) { review_view.show(edit shown) }

      // Enter does nothing here, so that pressing it once too often doesn't lose the review.
      if ui.is_pressed(:char('p'), help: "practice") { app.start_practice() }
      menu_view.match_key(edit app)
      menu_view.drill_key(edit app)
      if ui.is_pressed(:escape, help: "menu") { app.screen = :menu }
      if ui.is_pressed(:char('q'), help: "quit") { ui.quit() }
    }
  }

  ui.key_help()
}
