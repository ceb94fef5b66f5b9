// checkout [FOLDER]
//
// A darts arithmetic trainer that fills the terminal.
import cli
import io
import screen_io { ScreenIo }
import terminal
import extra/term_ui as ui
import ./app { App }
import ./look
import ./progress { Progress }
import ./view

// Trains you to count down and check out at darts.
data Options {
  folder: cli.File?,  // keep your preferences and drills in this folder
}

Options is cli.Cli { folder as "FOLDER" }

// How long the program has to finish after a signal such as SIGTERM.
const time_to_stop = 5s
const save_interval = 1s

// `saved` is what the folder holds, which is unknown after a save has failed.
type State { app: App, saved: Progress?, save_error: Text? = none }

type Failure { message: LogLine }

fn State.save_changes(edit self, folder: Path) {
  current = @app.progress()
  if @saved == some(current) { return }
  @saved = none
  current.save(folder)
  (@saved, @save_error) = (current, none)
}

// Training goes on after a failure, and the save is tried again.
fn autosave(edit state: State, folder: Path) {
  if ui.every("save", save_interval) {
    state.save_changes(folder) catch e { state.save_error = "Not saved: {e}" }
  }

  if state.save_error is some(message) { ui.label(message, style: look.bad) }
}

// Takes over the terminal, runs the view until it ends, and then puts the terminal back.
fn train(start: Progress, folder: Path?) -> ui.Ending {
  var state = State { app: App.new(start, Random.below(Int.max_value())), saved: start }

  // No key here uses Alt, and a quick Esc and a letter should be two keys.
  options = ui.Options { uses_alt: false }
  (ending, received) = terminal.full_screen(time_to_stop, screen => with ScreenIo = screen.io() {
    ui.run(edit state, options, (edit draft, edit provider) => with ui.View = edit provider {
      view.show(edit draft.app)
      if folder is some(path) { autosave(edit draft, path) }
    })
  }) catch e {
    fail Failure { message: "can't use the terminal: {e}" }
  }

  // If a signal stopped the program, it exits by that signal once main has returned.
  if received is some(signal) { Signals.exit_with_signal(signal) }

  // She may have been hesitating over a question that's still open.
  state.app.stop_round()
  if folder is some(path) {
    state.save_changes(path) catch e { fail Failure { message: "can't save your progress: {e}" } }
  }

  ending
}

fn train_in(folder: Path) -> ui.Ending {
  io.make_folders(folder) catch e { fail Failure { message: "can't make the folder: {e}" } }

  // Two copies would overwrite each other's drills.
  _lock = io.lock("{folder}/", wait: 1s) catch e {
    if e.reason is :busy {
      fail Failure { message: "another copy is using that folder" }
    }

    fail Failure { message: "can't lock the folder: {e}" }
  }

  saved = progress.load(folder) catch e {
    fail Failure { message: "can't read progress.json: {e}" }
  }

  train(saved, folder)
}

fn main() -> u8 {
  options = cli.read<Options>("checkout") catch e { return cli.report(e) }
  ending = match options.folder {
    some(folder) => train_in(folder.path())
    none => train(Progress {}, none)
  } catch failure {
    return io.report(1, "checkout: {failure.message}")
  }

  match ending {
    :quit => 0
    :interrupted => 130  // as a shell reports Ctrl-C
  }
}
