// These tests run the real main on a simulated machine, where waiting takes no time.
import extra/tui
import server/scenarios {
  HostProcess, becomes_true, main_host, read_file, run_command, start_command, write_file,
}
import ./helpers { wait }

fn on_machine(scene: fn()) { scenarios.run(main, autostart: false, scene) }

fn screen(process: HostProcess) -> Text {
  var pane = tui.Pane.new(80, 24, 0)
  _ = pane.push(process.terminal_output().bytes)
  pane.frame(0).text()
}

// Types the keys, and waits for the screen to show the text.
fn press(process: HostProcess, keys: Str, expected: Str) {
  process.type_text(keys)
  expect becomes_true(3s, () => screen(process).contains(expected))
}

fn launch(arguments: Str) -> HostProcess {
  process = start_command(arguments, has_terminal: true)
  press(process, "", "Count Down and Check Out")
  process
}

fn hesitate(process: HostProcess) {
  press(process, "p", "Target?")
  _ = wait(6s)
  press(process, "20\r", "What remains?")
}

const right = "\x1b[C"
const leave_full_screen = "\x1b[?1049l"

test "q quits, Ctrl-C isn't a success, and the terminal is put back" with scenarios {
  on_machine(
    () => for (key, code) in [("q", 0), ("\x03", 130)] {
      process = launch("")
      process.type_text(key)
      expect process.wait_for_exit(1s) == code
      expect process.terminal_output().contains(leave_full_screen)
    }
  )
}

test "it says so if there's no terminal" with scenarios {
  on_machine(() => {
    ended = run_command("")
    expect ended.exit_code == 1 and ended.stderr.contains("can't use the terminal")
  })
}

test "after SIGTERM, the terminal is put back and the last hesitation is kept" with scenarios {
  on_machine(() => {
    first = launch("darts")
    hesitate(first)
    first.signal(:term)
    expect first.wait_for_exit(5s) == 143 and first.terminal_output().contains(leave_full_screen)
    press(launch("darts"), "d", "Drill 1 of 1")
  })
}

test "a score that she quits over is drilled in the next run" with scenarios {
  on_machine(() => {
    first = launch("darts")
    press(first, "p", "Target?")
    _ = wait(6s)
    first.type_text("\x03")
    expect first.wait_for_exit(5s) == 130
    press(launch("darts"), "d", "Drill 1 of 1")
  })
}

test "an old folder opens, and a miscount in a match is drilled in the next run" with scenarios {
  on_machine(() => {
    write_file("darts/progress.json", `{"preferences":{"accuracy":8},"drills":{"queue":[]}}`)
    first = launch("darts")
    press(first, "", "‹ 501 ›")
    press(first, "m", "Opponent on 501")
    press(first, "t20\r999\r", "Not 999.")
    first.type_text("\x03")
    expect first.wait_for_exit(5s) == 130
    press(launch("darts"), "d?", "Try T20 T20 T20, leaving 321.")
  })
}

test "a change is saved within a second or so, even if the program is killed" with scenarios {
  on_machine(() => {
    first = launch("darts")
    press(first, right, "8 of 10")
    _ = wait(2s)
    first.signal(:kill)
    press(launch("darts"), "", "8 of 10")
    press(launch(""), "", "7 of 10")
  })
}

test "a second copy can't use the same folder" with scenarios {
  on_machine(() => {
    first = launch("darts")
    second = run_command("darts")
    expect second.exit_code == 1 and second.stderr.contains("another copy is using that folder")
    press(first, right, "8 of 10")
  })
}

test "a file that's named as the folder is reported and left alone" with scenarios {
  on_machine(() => {
    write_file("darts", "shopping list")
    ended = run_command("darts")
    expect ended.exit_code == 1 and ended.stderr.contains("can't make the folder")
    expect read_file("darts") == "shopping list"
  })
}

test "a damaged file is reported and left alone" with scenarios {
  contents = each(
    "shopping list",
    `{"preferences":{"accuracy":11}}`,
    `{"preferences":{"match_from":401}}`,
    `{"preferences":{"favorite":{"treble":20}}}`,
    `{"drills":{"queue":[{"position":{"turn_start":5,"score":9,"darts":1},"repeats_left":1}]}}`,
  )
  on_machine(() => {
    write_file("darts/progress.json", contents)
    ended = run_command("darts")
    expect ended.exit_code == 1 and ended.stderr.contains("can't read progress.json")
    expect read_file("darts/progress.json") == contents
  })
}

test "a full disk is reported, and the save is tried again" with scenarios {
  has_room_later = each(false, true)
  on_machine(() => {
    process = launch("darts")
    main_host().edit_disk(disk => disk.free_bytes = 0)
    press(process, right, "Not saved")
    if has_room_later { main_host().edit_disk(disk => disk.free_bytes = 1 << 20) }
    process.type_text("q")
    expect process.wait_for_exit(5s) == if has_room_later { 0 } else { 1 }
    press(launch("darts"), "", if has_room_later { "8 of 10" } else { "7 of 10" })
  })
}
