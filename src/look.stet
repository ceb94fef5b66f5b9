// The styles and wording that the screens share.
import extra/tui { Style }
import ./advice
import ./board { Bed }
import ./entry { Count }
import ./round { Dart }
import ./rules { Position }
import ./scoring { Tally, Turn }

pub const strong = Style { bold: true }
pub const muted = Style { dim: true }
pub const accent = Style { color: :cyan, bold: true }
pub const good = Style { color: :green }
pub const warning = Style { color: :yellow }
pub const bad = Style { color: :red, bold: true }

pub fn percent(probability: F64) -> Text {
  if 0.0 < probability < 0.005 { "<1%" } else { "{(100.0 * probability).to_fixed(0)}%" }
}

pub fn position_text(position: Position) -> Text {
  text = "{position.score} with {position.darts.with_noun("dart", "darts")}"
  if position.is_pressure_dart() { "{text}, under pressure" } else { text }
}

// For a list or a table, which has no room for the words. `marked_title` explains the mark.
pub fn marked_score(position: Position) -> Text {
  if position.is_pressure_dart() { "{position.score}*" } else { "{position.score}" }
}

pub fn marked_title(title: Str, listed: [Position]) -> Text {
  if listed.any(position => position.is_pressure_dart()) {
    "{title} (* means under pressure)"
  } else {
    title
  }
}

pub fn targets_text(route: [Bed]) -> Text { route.map(bed => bed.label()).join(" ") }

// Such as "T20 D8", or "T19 10, leaving 32".
pub fn route_text(position: Position, route: [Bed]) -> Text {
  targets = targets_text(route)
  left = advice.score_after(position, route) else return targets
  is_bust = left != position.score - route.sum(bed => Int(bed.points()))
  if is_bust { "{targets}, a bust" } else { "{targets}, leaving {left}" }
}

// Such as "T20 20: 80", or "20 T20: bust".
pub fn turn_text(turn: Turn) -> Text {
  beds = targets_text(turn.hits)
  if turn.total() is some(total) { "{beds}: {total}" } else { "{beds}: bust" }
}

pub fn average_text(tally: Tally) -> Text {
  tenths = tally.average_tenths() else return "-"
  "{tenths / 10}.{tenths % 10}"
}

pub fn count_text(count: Count) -> Text {
  match count {
    :remains(left) => "{left}"
    :bust => "bust"
  }
}

// The sum that she had to do, and what the rules make of it.
pub fn working(dart: Dart) -> Text {
  (score, points) = (dart.aim.position.score, dart.hit.points())
  sum = "{score} - {points} = {score - points}"
  match rules.outcome(score, dart.hit) {
    :leaves(_) => "{sum}."
    :checked_out => "{sum}, on a double."
    :bust(reason) => "{sum}, {bust_text(reason)}. Bust: back to {dart.aim.position.turn_start}."
  }
}

table bust_text(reason: rules.Bust) -> Str {
  :below_zero => "below zero"
  :left_one   => "which no double finishes"
  :no_double  => "but not on a double"
}

expect route_text(rules.new_turn(76), [:treble(20), :double(8)]) == "T20 D8"
expect route_text(rules.new_turn(76), [:treble(20), :single(8)]) == "T20 8, leaving 8"
expect route_text(rules.new_turn(40), [:treble(20)]) == "T20, a bust"
expect average_text(Tally {}) == "-" and average_text(Tally { darts: 2 }) == "0.0"
expect average_text(Tally { points: 99, darts: 4 }) == "74.3"
expect average_text(Tally { points: 1, darts: 60 }) == "0.1"
expect average_text(Tally { points: 1, darts: 61 }) == "0.0"
expect percent(0.0) == "0%" and percent(0.001) == "<1%" and percent(0.256) == "26%"
