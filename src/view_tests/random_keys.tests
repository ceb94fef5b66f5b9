// Random keys, through every screen.
import random
import ../entry
import ../helpers { wait }
import ./driver { Trainer, ctrl_h, down, escape, left, up }

// Whole answers are here too, since single keys would rarely get far into a round.
const inputs = [
  "t20\r",
  "d16\r",
  "19\r",
  "1\r",
  "b\r",
  "0\r",
  "\r",
  "\t",
  "?",
  "d",
  "p",
  "m",
  "7",
  "\x7f",
  escape,
  up,
  down,
  left,
]

test "any keys work on a screen of any size" {
  set_time_limit(120s)
  var trainer = Trainer.new(seed: each(1..4)), rng = random.new(each(1, 2))
  for _ in 0..500 {
    trainer.session.resize((rng.below(120), rng.below(40)))
    _ = wait(1s * rng.below(7))
    _ = trainer.press(inputs[rng.below(inputs.size)])
  }

  expect not trainer.app.drills.queue.is_empty()
}

test "both kinds of Backspace do the same, on every screen and whatever she has typed" {
  set_time_limit(120s)
  seed = each(1..=3)
  var usual = Trainer.new(seed: seed), other = Trainer.new(seed: seed), rng = random.new(seed)
  var erased_at = Set<entry.Question>()
  choices = inputs[..] + ["b", "t", "double ", " ", "-", "é"]
  for _ in 0..200 {
    keys = choices[rng.below(choices.size)]
    before = usual.cells_after(keys)
    _ = other.press(keys)
    if rng.below(2) == 0 { continue }
    after = usual.cells_after("\x7f")
    expect other.cells_after(ctrl_h) == after
    if after != before {
      erased_at.add(usual.round().question() else panic("it isn't a prompt"))
    }
  }

  expect erased_at.size == 2
}
