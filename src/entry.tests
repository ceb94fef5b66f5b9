fn typed(question: Question, keys: Str) -> Entry {
  var entry = Entry.new()
  for key in keys.chars { entry.type_key(question, key) }
  entry
}

test "every target can be typed as it's shown, in either case" {
  for target in board.targets {
    expect typed(:target, target.label()).target() == target
    expect typed(:target, target.label().lower_ascii()).label(:target) == target.label()
  }
}

test "other usual ways to write a target" {
  expect typed(:target, each("b", "50", "d25", "db")).target() == :bull
  expect typed(:target, "s7").target() == :single(7)
  expect typed(:target, "16d").target() == :double(16)
}

test "a bed that isn't on the board is refused" {
  expect typed(:target, each("", "0", "21", "t", "t25", "d50", "60", "200", "é")).target() is none
}

test "a count is a number or a bust" {
  expect typed(:count, "110").count() == :remains(110)
  expect typed(:count, each("b", "bust", "12b")).count() == :bust
  expect typed(:count, "b0").count() == :remains(0)
  expect typed(:count, "t").count() is none
}

test "erasing takes off the digits, and then the letter" {
  var entry = typed(:target, "t20")
  for expected in ["T2", "T", "", ""] {
    entry.erase()
    expect entry.label(:target) == expected
  }
}
