import ./helpers { middle_of }

fn picture(landing: Point?) -> Frame {
  var frame = Frame.new((46, 23))
  draw(edit frame, landing)
  frame
}

fn is_lit(frame: Frame) -> Bool {
  frame.runs().any(row => row.any(run => run.style.color == Paint.highlight.color))
}

test "all twenty numbers surround the board" {
  text = picture(none).text()
  for number in 1..=20 { expect text.words().has("{number}") }
  expect text.lines()[0].contains("20") and not is_lit(picture(none))
}

test "every bed is large enough to light up" {
  for bed in board.targets {
    frame = picture(middle_of(bed))
    expect frame.text().count("X") == 1 and is_lit(frame)
  }
}

test "a dart that's far off the board is marked at its edge" {
  frame = picture(Point { x: each(-900.0, 0.0, 900.0), y: each(-900.0, 900.0) })
  expect frame.text().count("X") == 1 and not is_lit(frame)
}
