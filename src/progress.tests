import ./drills { Drill }
import ./rules { Position }

// No preference in these has its default.
const sample = `{"preferences":{"accuracy":4,"favorite":"bull","scores":"top","hesitation_seconds":9,"match_from":301,"opponent_accuracy":2},"drills":{"queue":[{"position":{"turn_start":501,"score":501,"darts":3,"is_under_pressure":false},"repeats_left":1},{"position":{"turn_start":44,"score":19,"darts":2,"is_under_pressure":true},"repeats_left":2}]}}`
const old_sample = `{"preferences":{"accuracy":4,"favorite":"bull","scores":"top","hesitation_seconds":9},"drills":{"queue":[{"position":{"turn_start":44,"score":44,"darts":3},"repeats_left":1},{"position":{"turn_start":44,"score":19,"darts":2},"repeats_left":2}]}}`

test "a file from before there were matches gives back every preference and drill" {
  saved = json.decode_saved<Progress>(old_sample)
  expect saved.preferences == Preferences {
    accuracy: 4,
    favorite: :bull,
    scores: :top,
    hesitation_seconds: 9,
    match_from: 501,
    opponent_accuracy: 7,
  }

  expect saved.drills.queue == [
    Drill { position: rules.new_turn(44), repeats_left: 1 },
    Drill { position: Position { turn_start: 44, score: 19, darts: 2 }, repeats_left: 2 },
  ]
}

test "a saved file gives back every preference and drill, and is saved the same again" {
  saved = json.decode_saved<Progress>(sample)
  expect saved.preferences == Preferences {
    accuracy: 4,
    favorite: :bull,
    scores: :top,
    hesitation_seconds: 9,
    match_from: 301,
    opponent_accuracy: 2,
  }

  expect saved.drills.queue == [
    Drill { position: rules.new_turn(501), repeats_left: 1 },
    Drill {
      position: Position { turn_start: 44, score: 19, darts: 2, is_under_pressure: true },
      repeats_left: 2,
    },
  ]

  expect json.encode(saved) == sample
}
