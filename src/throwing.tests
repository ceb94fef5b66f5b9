test "thrown darts land in each bed as often as the odds say" {
  target = each(Bed.treble(20), :double(16), :single(3), :outer_bull, :bull)
  accuracy: Accuracy = each(1, 5, 10)
  var rng = random.new(7)
  hits = List.filled_by(20_000, _ => geometry.bed_at(throw(target, accuracy, edit rng)))
  chances = odds(target, accuracy)
  expect (chances.sum(chance => chance.probability) - 1.0).abs() < 1e-9
  for chance in chances {
    share = F64(hits.count(hit => hit == chance.hit)) / F64(hits.size)
    expect (share - chance.probability).abs() < 0.012
  }
}

test "the odds of a bull match the formula for a circle" {
  for accuracy in 1..=10 {
    exact = 1.0 - (-0.5 * (6.35 / spread(accuracy)).powi(2)).exp()
    expect (hit_rate(:bull, accuracy) - exact).abs() < 0.001
  }
}

test "each step of accuracy hits more often" {
  target = each(Bed.treble(19), :double(20), :single(6))
  for accuracy in 1..10 {
    expect hit_rate(target, accuracy) < hit_rate(target, accuracy + 1)
  }
}

test "a dart that leaves the 20 lands in the 1 or the 5" {
  for chance in odds(:treble(20), 8) {
    expect chance.hit is :single(20 | 1 | 5) | :treble(20 | 1 | 5)
  }
}
