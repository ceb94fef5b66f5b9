// The screen after a round: a row for each dart and each score that stumped her, and a closer look
// at the one that's selected.
import extra/term_ui as ui
import extra/tui { Style }
import ./advice { Verdict }
import ./app { Review }
import ./board
import ./look { percent }
import ./review { Choice, Row, Stray }
import ./round { Answer }
import ./rules { Position }
import ./throwing

table Column | title: Str    | width: Size {
  score      | "Score"       | 5
  darts      | "Darts"       | 5
  aimed      | "Aimed"       | 5
  aim_time   | "Took"        | 6
  advised    | "Advised"     | 14
  verdict    | "Your choice" | 11
  hit        | "Hit"         | 4
  count      | "Count"       | 6
  count_time | "Took"        | 6
}

pub fn show(edit shown: Review) {
  rows = shown.rows
  var selected = shown.selected
  heading: Text = if shown.match_result is some(ending) {
    "Review: {ending.title}"
  } else {
    "Review"
  }

  title = look.marked_title(heading, rows.map(row => row.position()))
  ui.panel(title, height: :fill, padding: (1, 0), () => {
    ui.label(summary(rows), style: look.accent)
    if shown.tallies is some(tallies) {
      (hers, opponents) = (look.average_text(tallies.hers), look.average_text(tallies.opponents))
      ui.label("Three-dart averages: you {hers}, opponent {opponents}")
    }

    columns =
      Column.all.map(column => ui.TableColumn { title: column.title, width: :fixed(column.width) })
    selected = ui.table_list("darts", columns, rows.size, selected, (row, column) => {
      (text, style) = cell(rows[row], Column.all[column])
      ui.label(text, style: style)
    })
  })

  details(rows[selected])
  shown.selected = selected
}

fn summary(rows: [Row]) -> Text {
  findings = rows.filter_map(row => row.finding())
  checkouts = findings.count(finding => finding.is_checkout()).with_noun("checkout", "checkouts")
  choices = "{findings.count(finding => finding.is_well_chosen())}/{findings.size}"
  answered = findings.count(finding => finding.dart.answer is not none)
  counts = "{findings.count(finding => finding.is_well_counted())}/{answered}"
  hesitations = rows.count(row => row.has_hesitated()).with_noun("hesitation", "hesitations")
  "{checkouts}, {choices} good targets, {counts} right counts, {hesitations}"
}

fn cell(row: Row, column: Column) -> (Text, Style) {
  aim = row.attempt.aim()
  match (column, row.attempt) {
    (:score, _) => (look.marked_score(aim.position), look.strong)
    (:darts, _) => ("▲".repeat(aim.position.darts), Style {})
    (:advised, _) => (look.targets_text(row.advised.route), Style {})
    (:aim_time, _) if aim.used_hint => ("hint", look.warning)
    (:aim_time, :thrown(finding)) => time_cell(aim.time, finding.is_slow_aim)
    (:aim_time, :no_throw(_)) => time_cell(aim.time, is_slow: true)
    (:verdict, :thrown(finding)) => verdict_cell(finding.verdict)
    (:verdict, :no_throw(_)) => ("no throw", look.warning)
    (:aimed, :thrown(finding)) => (finding.dart.target.label(), Style {})
    (:hit, :thrown(finding)) =>
      (finding.dart.hit.label(), if finding.is_checkout() { look.accent } else { Style {} })
    (:count, :thrown(finding)) => count_cell(finding.dart.answer)
    (:count_time, :thrown(finding)) => time_cell(finding.dart.count_time, finding.is_slow_count)
    (:aimed | :hit | :count | :count_time, :no_throw(_)) => ("", Style {})
  }
}

fn verdict_cell(verdict: Verdict) -> (Text, Style) {
  match verdict {
    :advised => ("as advised", look.good)
    :as_good => ("as good", look.good)
    :costly(extra_turns) => ("+{extra_turns.to_fixed(2)} turns", look.warning)
    :less_likely(chance, advised_chance) => (chances_text(chance, advised_chance), look.warning)
    :would_bust => ("would bust", look.bad)
  }
}

fn chances_text(chance: F64, advised_chance: F64) -> Text {
  (hers, advised) = (percent(chance), percent(advised_chance))
  if hers == advised { "less likely" } else { "{hers} vs {advised}" }
}

expect chances_text(0.026, 0.034) == "less likely" and chances_text(0.024, 0.026) == "2% vs 3%"
expect chances_text(0.001, 0.004) == "less likely" and chances_text(0.0, 0.004) == "0% vs <1%"

fn count_cell(given: Answer?) -> (Text, Style) {
  answer = given else return ("", Style {})
  text = look.count_text(answer.count)
  if answer.is_right { (text, Style {}) } else { ("{text} ✗", look.bad) }
}

fn time_cell(time: Duration, is_slow: Bool) -> (Text, Style) {
  text: Text = if time > 1m { ">60s" } else { "{time.float_seconds().to_fixed(1)}s" }
  if is_slow { ("{text}!", look.warning) } else { (text, Style {}) }
}

fn details(row: Row) {
  position = row.position()
  ui.panel(look.position_text(position), height: :fixed(7), padding: (1, 0), () => {
    if row.attempt is :thrown(finding) {
      ui.label("Yours    {choice_text(position, finding.chosen)}")
    }

    ui.label("Advised  {choice_text(position, row.advised)}", style: look.strong)
    for stray in row.strays { ui.label("         {stray_text(position, stray)}") }
    if row.attempt is :thrown(finding) { ui.label("Count    {look.working(finding.dart)}") }
  })
}

fn choice_text(position: Position, choice: Choice) -> Text {
  route = look.route_text(position, choice.route).pad_end(26)
  chance = percent(choice.finish_chance).pad_start(3)
  var text = "{route} {chance} this turn"
  if choice.turns is some(turns) { text += ", {turns.to_fixed(2)} turns on average" }
  text
}

fn stray_text(position: Position, stray: Stray) -> Text {
  hit = stray.chance.hit
  event = if hit is :miss { "misses the board" } else { "hits {hit.label()}" }
  result_text: Text = match rules.outcome(position.score, hit) {
    :checked_out => "a lucky checkout"
    :bust(_) => "bust, back to {position.turn_start}"
    :leaves(score) => "{score} left"
  }

  var text = "If it {event} ({percent(stray.chance.probability)}): {result_text}"
  if stray.replan is some(route) { text += ", so {look.targets_text(route)}" }
  text
}

test "a stray is described by what it leaves" {
  chance = throwing.Chance { hit: :single(5), probability: 0.1 }
  expect stray_text(rules.new_turn(37), Stray { chance, replan: [board.Bed.double(16)] })
    == "If it hits 5 (10%): 32 left, so D16"

  expect stray_text(Position { turn_start: 16, score: 4, darts: 1 }, Stray { chance, replan: none })
    == "If it hits 5 (10%): bust, back to 16"
}
