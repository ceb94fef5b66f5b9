fn typed(question: Question, keys: Str) -> Entry {
  var entry = Entry.new()
  for key in keys.chars { entry.type_key(question, key) }
  entry
}

test "every target can be typed as it's shown, in either case" {
  for target in board.targets {
    expect typed(:target, target.label()).target() == target
    expect typed(:target, target.label().lower_ascii()).label(:target) == target.label()
  }
}

test "other usual ways to write a target" {
  expect typed(:target, each("b", "50", "d25", "db")).target() == :bull
  expect typed(:target, "s7").target() == :single(7)
  expect typed(:target, "16d").target() == :double(16)
}

test "a bed that isn't on the board is refused" {
  expect typed(:target, each("", "0", "21", "t", "t25", "d50", "60", "200", "é")).target() is none
}

test "a count is a number or a bust" {
  expect typed(:count, "110").count() == :remains(110)
  expect typed(:count, each("b", "bust", "12b")).count() == :bust
  expect typed(:count, "b0").count() == :remains(0)
  expect typed(:count, "t").count() is none
}

test "erasing takes off the digits, and then the letter" {
  var entry = typed(:target, "t20")
  for expected in ["T2", "T", "", ""] {
    entry.erase()
    expect entry.label(:target) == expected
  }
}

// The ways to write a number in at most three digits.
fn numerals(number: Int) -> List<Text> { [1, 2, 3].map(width => number.zero_pad(width)) }

fn target_spellings() -> Map<Text, Bed> {
  var beds = List<(Text, Int, Bed)>(), spellings = Map<Text, Bed>()
  for number in 1..=20 {
    beds.extend([("", number, :single(number)), ("s", number, :single(number))])
    beds.extend([("d", number, :double(number)), ("t", number, :treble(number))])
  }

  beds.extend([("", 25, :outer_bull), ("s", 25, :outer_bull)])
  beds.extend([("", 50, :bull), ("s", 50, :bull), ("d", 25, :bull)])
  for (letter, number, bed) in beds {
    for digits in numerals(number) {
      spellings[letter + digits] = bed
      spellings[digits + letter] = bed
    }
  }

  for word in ["b", "bu", "bul", "bull", "db"] { spellings[word] = :bull }
  spellings["sb"] = :outer_bull
  spellings
}

fn count_spellings() -> Map<Text, Count> {
  var spellings = Map<Text, Count>()
  for number in 0..=999 {
    for digits in numerals(number) {
      spellings[digits] = :remains(number)
      spellings["-{digits}"] = :remains(-number)
    }
  }

  for word in ["b", "bu", "bus", "bust"] { spellings[word] = :bust }
  spellings
}

// Every sequence of up to five of the keys that matter, and of some that don't.
fn short_sequences() -> List<Text> {
  var sequences: List<Text> = [""]
  for _ in 0..5 {
    sequences =
      [Text()] + sequences.flat_map(start => "sdtbul025-+".chars.map(key => "{start}{key}"))
  }

  sequences
}

test "keys are read as just what they spell, or else refused" {
  (beds, counts) = (target_spellings(), count_spellings())
  for keys in short_sequences() + beds.keys() + counts.keys() {
    expect (keys, typed(:target, keys).target()) == (keys, beds.get(keys))
    expect (keys, typed(:count, keys).count()) == (keys, counts.get(keys))
  }
}
