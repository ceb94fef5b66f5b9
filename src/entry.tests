fn typed(keys: Str) -> Entry {
  var entry = Entry.new()
  for key in keys.chars { entry.type_key(key) }
  entry
}

test "every target can be typed as it's shown, in either case" {
  for target in board.targets {
    expect typed(target.label()).target() == target
    expect typed(target.label().lower_ascii()).label(:target) == target.label()
  }
}

test "other usual ways to write a target" {
  expect typed(each("b", "50", "d25", "db")).target() == :bull
  expect typed("s7").target() == :single(7)
  expect typed("16d").target() == :double(16)
}

test "a bed that isn't on the board is refused" {
  expect typed(each("", "0", "21", "t", "t25", "d50", "60", "200", "é")).target() is none
}

test "a count is a number or a bust" {
  expect typed("110").count() == :remains(110)
  expect typed(each("b", "bust")).count() == :bust
  expect typed(each("t", "12b", "b0", "bull", "1100")).count() is none
}

test "erasing takes off the digits, and then the letter" {
  var entry = typed("t20")
  for expected in ["T2", "T", "", ""] {
    entry.erase(:target)
    expect entry.label(:target) == expected
  }
}

test "a word is erased whole, however much of it was typed" {
  (question, keys) =
    each((Question.target, "bull"), (Question.target, "b"), (Question.count, "bus"))
  var entry = typed(keys)
  entry.erase(question)
  expect entry.is_empty()
}

// The ways to write a number in at most three digits.
fn numerals(number: Int) -> List<Text> { [1, 2, 3].map(width => number.zero_pad(width)) }

fn target_spellings() -> Map<Text, Bed> {
  var beds = List<(Text, Int, Bed)>(), spellings = Map<Text, Bed>()
  for number in 1..=20 {
    beds.extend([("", number, :single(number)), ("s", number, :single(number))])
    beds.extend([("d", number, :double(number)), ("t", number, :treble(number))])
  }

  beds.extend([("", 25, :outer_bull), ("s", 25, :outer_bull)])
  beds.extend([("", 50, :bull), ("s", 50, :bull), ("d", 25, :bull)])
  for (letter, number, bed) in beds {
    for digits in numerals(number) {
      spellings[letter + digits] = bed
      spellings[digits + letter] = bed
    }
  }

  for word in ["b", "bu", "bul", "bull", "db"] { spellings[word] = :bull }
  spellings["sb"] = :outer_bull
  spellings
}

fn count_spellings() -> Map<Text, Count> {
  var spellings = Map<Text, Count>()
  for number in 0..=999 {
    for digits in numerals(number) {
      spellings[digits] = :remains(number)
      spellings["-{digits}"] = :remains(-number)
    }
  }

  for word in ["b", "bu", "bus", "bust"] { spellings[word] = :bust }
  spellings
}

// Every sequence of up to five of the keys that matter, and of some that don't.
fn short_sequences() -> List<Text> {
  var sequences: List<Text> = [""]
  for _ in 0..5 {
    sequences =
      [Text()] + sequences.flat_map(start => "sdtbul025-+ ".chars.map(key => "{start}{key}"))
  }

  sequences
}

test "keys are read as just what they spell, or else refused" {
  (beds, counts) = (target_spellings(), count_spellings())
  for keys in short_sequences() + beds.keys() + counts.keys() {
    expect (keys, typed(keys).target()) == (keys, beds.get(keys))
    expect (keys, typed(keys).count()) == (keys, counts.get(keys))
  }
}
