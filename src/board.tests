// She counts from the name on the screen, so that has to say what the bed scores.
test "each bed scores what its name says" {
  var expected = Map.of_pairs<Text, Int>([("25", 25), ("Bull", 50), ("Miss", 0)])
  for number in 1..=20 {
    expected["{number}"] = number
    expected["D{number}"] = number + number
    expected["T{number}"] = number + number + number
  }

  expect Map.of(all_beds, bed => (bed.label(), Int(bed.points()))) == expected
}
