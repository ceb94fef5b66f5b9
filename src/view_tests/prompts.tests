// The two prompts: what her keys spell, what is refused, and what Space and Backspace do.
import ../advice { Coach }
import ../board
import ../entry { Entry }
import ../helpers { owed, wait }
import ../preferences { Preferences }
import ../rules
import ./driver { Trainer, ctrl_h }

test "she types a target, and then what remains" {
  var trainer = Trainer.new()
  expect trainer.press("\rt1").contains("Target? T1")
  thrown = trainer.press("\x7f\x7f3 ")
  expect thrown.contains("What remains?") and trainer.dart().target == :single(3)

  rest = trainer.dart().aim.position.score - trainer.dart().hit.points()
  corrected = trainer.press("999\r")
  expect corrected.contains("Not 999.") and corrected.contains("= {rest}.")
  expect trainer.position().score == rest and trainer.position().darts == 2
}

test "the prompt shows every character that she types" {
  (keys_before, title) = each(("\r", "Target?"), ("\r20\r", "What remains?"))
  var trainer = Trainer.new().after(keys_before)
  for key in List.filled_by(94, at => Char(u8(33 + at))).filter(key => key != '?') + ['é'] {
    expect trainer.press("1{key}23").contains("{title} 1{key.upper_ascii()}23_")
    expect trainer.press("\x7f".repeat(4)).contains("{title} _")
  }
}

test "a bed that isn't on the board costs no dart" {
  var trainer = Trainer.new()
  expect trainer.press("\r\rt21\r").contains("There's no such bed.")
  expect trainer.position().darts == 3 and not trainer.press("2").contains("no such bed")
}

test "Enter or Space clears a refusal, and Space throws as soon as the keys spell a target" {
  var trainer = Trainer.new().at(rules.new_turn(100))
  fresh = trainer.press("")
  expect trainer.press("t21\r").contains("There's no such bed.")
  expect trainer.press(each("\r", " ")) == fresh and trainer.position() == rules.new_turn(100)
  thrown = trainer.press("16 d")
  expect thrown.contains("You aimed at 16.") and thrown.contains("What remains? D_")
}

test "the clock keeps running after a bed that isn't on the board" {
  var trainer = Trainer.new().after("\r")
  _ = wait(3s)
  _ = trainer.press("t21\r")
  _ = wait(3s)
  _ = trainer.press("20\r")
  expect trainer.dart().aim.time.seconds() == 6
}

test "a wrong count isn't marked right by leaving out some of its keys" {
  (score, keys) = each((25, "-5"), (130, "1100"), (36, "d16"), (45, "2.5"))
  var trainer = Trainer.new(Preferences { accuracy: 10 }).at(rules.new_turn(score))
  trainer.hit(:single(20))
  expect not trainer.press("{keys}\r").contains("Right.")
}

test "a dart isn't thrown at a bed other than the one that she spelled" {
  (keys, meant) = each(
    ("double16", board.Bed.double(16)),
    ("treble20", board.Bed.treble(20)),
    ("sb", board.Bed.outer_bull),
  )
  var trainer = Trainer.new().after("\r{keys}\r")
  expect trainer.round().latest_dart() is none or trainer.dart().target == meant
}

test "keys that aren't a count are refused, and she's asked again" {
  var trainer = Trainer.new()
  refused = trainer.press("\r20\rd16\r")
  expect refused.contains("That isn't a count.") and refused.contains("What remains? _")
  expect trainer.press(trainer.right_count()).contains("Right.")
  expect trainer.app.drills.queue.is_empty()
}

test "a space after the ring's letter doesn't split the target" {
  (keys, meant) = each(
    ("d 16\r", board.Bed.double(16)),
    ("T 20 ", board.Bed.treble(20)),
    ("d16 ", board.Bed.double(16)),
  )
  var trainer = Trainer.new()
  expect trainer.press("\r{keys}").contains("What remains? _")
  expect trainer.dart().target == meant and trainer.round().darts.is_empty()
}

test "words that spell no target are refused whole, and throw nothing" {
  var trainer = Trainer.new()
  screen = trainer.press("\rdouble 16\r")
  expect trainer.round().latest_dart()?.target is none
  expect screen.contains("There's no such bed.")
}

test "a count with a space after its sign is refused whole, and is no miscount" {
  var trainer = Trainer.new(Preferences { accuracy: 10 }).at(rules.new_turn(25))
  trainer.hit(:single(20))
  screen = trainer.press("- 5\r")
  expect trainer.dart().answer is none
  expect screen.contains("That isn't a count.") and screen.contains("What remains? _")
  expect trainer.press("5\r").contains("Right.") and owed(trainer.app.drills) == []
}

test "a space that's kept is shown and erased like any other character" {
  (keys, shown, erased) = each(
    ("\rdouble ", "Target? DOUBLE _", "Target? DOUBLE_"),
    ("\r20 d ", "What remains? D _", "What remains? D_"),
    ("\rd ", "Target? D_", "Target? _"),
  )
  var trainer = Trainer.new()
  expect trainer.press(keys).contains(shown)
  expect trainer.press("\x7f").contains(erased)
}

// Whole answers, parts of them, and words that are neither.
const words = [
  "", "s", "d", "T", "dd", "double", "b", "x", "-", "0", "5", "21", "25", "d16", "16d", "t25", "-5",
  "1100",
]

// What the keys spell at this prompt when they're read together, which entry.tests checks.
fn spelled(question: entry.Question, keys: Str) -> Text? {
  var whole = Entry.new()
  for key in keys.chars { whole.type_key(key) }
  match question {
    :target => whole.target().map(bed => "{bed}")
    :count => whole.count().map(count => "{count}")
  }
}

fn Trainer.answer_taken(self, question: entry.Question) -> Text? {
  dart = try @round().latest_dart()
  match question {
    :target => "{dart.target}"
    :count => dart.answer.map(answer => "{answer.count}")
  }
}

test "an answer is all that she typed at the prompt, wherever she puts a space" {
  set_time_limit(120s)
  (question, gap) = (each(entry.Question.all), each(" ", "  "))
  coach = Coach.new(10, :double(16))
  for first in words {
    is_answer = spelled(question, first) is not none
    is_gap_ignored = first == "" or (question is :target and first is "s" | "d" | "T")
    for second in words {
      var trainer = Trainer.new().at(rules.new_turn(170), coach: coach)
      if question is :count { trainer.hit(:single(20)) }
      if is_answer {
        _ = trainer.press(first + gap)
        expect (first, trainer.answer_taken(question)) == (first, spelled(question, first))
        break
      }

      keys = first + gap + second
      whole = if is_gap_ignored { first + second } else { keys }
      screen = trainer.press("{keys}\r")
      expect (keys, trainer.answer_taken(question)) == (keys, spelled(question, whole))
      expect screen.contains(question.refusal) == (whole != "" and spelled(question, whole) is none)
    }
  }
}

test "Ctrl-H erases at both prompts" {
  var trainer = Trainer.new(Preferences { accuracy: 10 }).at(rules.new_turn(28))
  aimed = trainer.press("1{ctrl_h}20\r")
  expect aimed.contains("You aimed at 20.") and aimed.contains("It hit 20.")
  expect trainer.press("9{ctrl_h}8\r").contains("Right.")
  expect trainer.press("b").contains("Target? Bull_")
  emptied = trainer.press(ctrl_h)
  expect emptied.contains("Target? _") and trainer.press(ctrl_h) == emptied
}
