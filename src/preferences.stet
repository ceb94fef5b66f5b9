// What the trainee can set.
import ./advice { Double }
import ./board
import ./rules { Score }
import ./throwing { Accuracy }

pub table ScoreRange | lowest: Score | highest: Score {
  low                | 2             | 40
  middle             | 41            | 80
  high               | 81            | 120
  top                | 121           | 170
  whole              | 2             | 170
}

pub type Seconds = Int where 1 <= it <= 30

const match_starts = [101, 301, 501]
pub type MatchStart = Score where it is 101 | 301 | 501

pub data Preferences {
  accuracy: Accuracy = 7,
  favorite: Double = :double(16),
  scores: ScoreRange = :middle,
  // Taking longer than this over a target or a count is a hesitation.
  hesitation_seconds: Seconds = 5,
  match_from: MatchStart = 501,
  opponent_accuracy: Accuracy = 7,
}

pub table Field | title: Str {
  accuracy      | "Accuracy"
  favorite      | "Favorite double"
  scores        | "Starting scores"
  hesitation    | "Hesitating after"
  match_from    | "Match from"
  opponent      | "Opponent"
}

pub table Direction | step: Int {
  down              | -1
  up                | 1
}

// A field that's at the end of its range stays there.
pub fn Preferences.adjust(edit self, field: Field, direction: Direction) {
  match field {
    :accuracy => @accuracy = Accuracy.of(@accuracy + direction.step) else return
    :favorite => {
      doubles = board.targets.filter(bed => bed.is_double())
      @favorite = neighbor(doubles, @favorite, direction) else return
    }
    :scores => @scores = neighbor(ScoreRange.all, @scores, direction) else return
    :hesitation =>
      @hesitation_seconds = Seconds.of(@hesitation_seconds + direction.step) else return
    :match_from => @match_from = neighbor(match_starts, Int(@match_from), direction) else return
    :opponent => @opponent_accuracy = Accuracy.of(@opponent_accuracy + direction.step) else return
  }
}

fn neighbor<T: Equal + Copy>(choices: [T], current: T, direction: Direction) -> T? {
  at = choices.find(current) else panic("the current value is one of the choices")
  choices.get(at + direction.step)
}

pub fn Preferences.time_limit(self) -> Duration { 1s * @hesitation_seconds }

test "each field steps through its range, and stops at the ends" {
  var preferences = Preferences {}
  for field in Field.all { preferences.adjust(field, :up) }
  expect preferences == Preferences {
    accuracy: 8,
    favorite: :double(17),
    scores: :high,
    hesitation_seconds: 6,
    match_from: 501,
    opponent_accuracy: 8,
  }

  for field in Field.all {
    for _ in 0..40 { preferences.adjust(field, :up) }
  }

  expect preferences == Preferences {
    accuracy: 10,
    favorite: :bull,
    scores: :whole,
    hesitation_seconds: 30,
    match_from: 501,
    opponent_accuracy: 10,
  }

  for field in Field.all {
    for _ in 0..40 { preferences.adjust(field, :down) }
  }

  expect preferences == Preferences {
    accuracy: 1,
    favorite: :double(1),
    scores: :low,
    hesitation_seconds: 1,
    match_from: 101,
    opponent_accuracy: 1,
  }
}
