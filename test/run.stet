// Types into the built program, PROGRAM, on a terminal of its own, and checks what it draws.
//
// It uses the lowest accuracy for both players, which takes the most planning, and the highest
// scores.
import exec
import io
import net
import settings
import tasks
import extra/tui

// Plays the program's output on `screen`, which is a terminal emulator, until that shows `text`.
fn wait_for(terminal: net.Conn, edit screen: tui.Pane, text: Str) {
  while not screen.frame(0).text().contains(text) {
    output = tasks.limit_waits(10s, () => terminal.next()) catch _ { none }
    _ = screen.push(output else panic("it didn't show {text}, but {screen.frame(0).text()}"))
  }
}

const steps = [
  ("\x1b[D\x1b[D\x1b[D\x1b[D\x1b[D\x1b[D", "1 of 10"),
  ("\x1b[B\x1b[B\x1b[C\x1b[C", "121 to 170"),
  ("\r", "Target?"),
  ("?", "Try "),
  ("t 1\x0820\r", "You aimed at T20."),
  ("", "What remains?"),
  ("999\r", "Not 999."),
  ("\x1b", "0/1 right counts, 1 hesitation"),
  ("d", "Drill 1 of 1"),
  ("?\t", "no throw"),
  ("d", "Drill 1 of 1"),
  ("\x1b", "With 3 darts: 1"),
  ("\x1b[B\x1b[B\x1b[B\x1b[D\x1b[D\x1b[D\x1b[D\x1b[D\x1b[D", "Opponent           ‹ 1 of 10"),
  ("m", "Opponent on 501"),
  ("?", "Try "),
  ("t20\r999\rt20\r999\rt20\r999\r", "The opponent was on 501."),
  ("", "3-dart average"),
  (" ", "Target?"),
  ("\x1b", "Review: Unfinished"),
  ("", "Three-dart averages: you "),
  ("m", "The opponent was on 501."),
  ("t 20\r", "Target? _"),
  ("\x1b", "Scores to drill"),
]

fn main() {
  program = settings.program("PROGRAM") else panic("PROGRAM isn't set")
  options = exec.Start {
    input: :terminal,
    output: :terminal,
    rows: 24,
    columns: 80,
    input_permit: exec.any_input(),
  }

  :started(child) = exec.start("{program} darts", options) else panic("it didn't start")
  terminal = Exec.stream(child, :input) else panic("it has no terminal")
  var screen = tui.Pane.new(80, 24, 0)
  wait_for(terminal, edit screen, "7 of 10")
  for (keys, expected) in steps {
    terminal.add(keys.bytes)
    wait_for(terminal, edit screen, expected)
  }

  terminal.add("q".bytes)

  // Read to the end, since it can't end while the terminal's buffer is full.
  while tasks.limit_waits(10s, () => terminal.next()) is not none {}
  if not exec.wait_for_end(child) is :exited(0) { panic("it didn't end cleanly") }
  if not io.read_text("darts/progress.json").contains(`"repeats_left":2`) {
    panic("it didn't save the drill")
  }
}
