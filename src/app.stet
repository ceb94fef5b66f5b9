// The state of the interface, and what the trainee can do to it.
import random { Rng }
import ./drills { Drills }
import ./kept_coach { KeptCoach }
import ./opponent { Opponent }
import ./play { Play }
import ./practice
import ./preferences { Field, Preferences }
import ./progress { Progress }
import ./review { Row }
import ./round { MatchResult, Round }
import ./scoring { Tallies }

pub data Review { rows: List<Row>, selected: Size, match_result: MatchResult?, tallies: Tallies? }
  where selected < rows.size

pub type Screen = menu | play(Play) | review(Review)

pub type App {
  pub preferences: Preferences,
  pub readonly drills: Drills,
  pub field: Field = :accuracy,
  pub screen: Screen = :menu,
  rng: Rng,
  kept_coach: KeptCoach = KeptCoach.new(),
  throws_first_next: Bool = true,
}

pub fn App.new(start: Progress, seed: Int) -> App {
  App { preferences: start.preferences, drills: start.drills, rng: random.new(seed) }
}

pub fn App.progress(self) -> Progress { Progress { preferences: @preferences, drills: @drills } }

pub fn App.start_practice(edit self) {
  claim @screen is :play(play)
    and play.round.kind is :practice
    and practice.is_fair_deal(play.round.starts, old @preferences.scores)

  @start(:practice, practice.deal(@preferences.scores, edit @rng))
}

// The order is shuffled, or the darts of one turn would come back in a row and prompt each other.
pub fn App.start_drill(edit self) {
  var starts = @drills.next_round()
  @rng.shuffle(edit starts)
  if not starts.is_empty() { @start(:drill, starts) }
}

pub fn App.start_match(edit self) {
  score = @preferences.match_from
  coach = @kept_coach.for_round(@preferences, score)
  opponent = Opponent.new(@preferences.opponent_accuracy, score)
  now = Clock.monotonic()
  var played = Round.new_match(score, opponent, now)
  if @throws_first_next { played.begin_her_turn(now) } else { played.let_opponent_throw(edit @rng) }
  @throws_first_next = not @throws_first_next
  @screen = :play(Play { round: played, coach })
}

fn App.start(edit self, take kind: round.Kind, take starts: round.Starts) {
  highest = starts.map(start => start.turn_start).max() else panic("a round has a score")
  coach = @kept_coach.for_round(@preferences, highest)

  // The clock is read last, so that she isn't timed while the coach plans.
  @screen = :play(Play { round: Round.new(kind, starts, Clock.monotonic()), coach })
}

pub fn App.confirm(edit self) {
  if edit @screen is :play(play) { play.confirm(edit @rng, Clock.monotonic()) }
  @follow_round()
}

pub fn App.press_space(edit self) {
  if edit @screen is :play(play) { play.press_space(edit @rng, Clock.monotonic()) }
  @follow_round()
}

pub fn App.skip_score(edit self) {
  now = Clock.monotonic()
  @record_if_stumped(now)
  if edit @screen is :play(play) { play.skip_score(now) }
  @follow_round()
}

pub fn App.stop_round(edit self) {
  now = Clock.monotonic()
  @record_if_stumped(now)
  if edit @screen is :play(play) { play.round.stop(now) }
  @follow_round()
}

// Giving up on a target leaves no dart to examine, so that hesitation is recorded here.
fn App.record_if_stumped(edit self, now: MonotonicTime) {
  // The score follows the earlier rows, with the route that a hint gives. Any other gets no row.
  claim if old @screen is :play(before) {
    @screen is :play(after) and match before.round.stumped_at(now, @preferences.time_limit()) {
      some(open) =>
        identical(after.rows, before.rows + [review.advise(:no_throw(open), before.coach)])
      none => identical(after.rows, before.rows)
    }
  }

  :play(play) = edit @screen else return
  aim = play.round.stumped_at(now, @preferences.time_limit()) else return
  @drills.restart(aim.position)
  play.rows.push(review.advise(:no_throw(aim), play.coach))
}

// Examines the darts that the round has added, and opens the review if it's over.
fn App.follow_round(edit self) {
  :play(play) = edit @screen else return
  examined = play.rows.count(row => row.attempt is :thrown(_))
  for dart in play.round.darts[examined..] {
    finding = review.examine(dart, play.coach, @preferences.time_limit())
    @drills.record(finding)
    play.rows.push(review.advise(:thrown(finding), play.coach))
  }

  if play.round.phase is :round_over {
    @screen = review_screen(play.rows, play.round.match_result(), play.round.tallies())
  }
}

// The review opens at the first row that has something to teach.
fn review_screen(take rows: List<Row>, match_result: MatchResult?, tallies: Tallies?) -> Screen {
  // No row is left out, and only a round with none goes to the menu.
  claim if result is :review(shown) { identical(shown.rows, rows) } else { rows.is_empty() }

  if rows.is_empty() { return :menu }
  first_lesson = rows.find_where(row => not row.is_fluent())
  :review(Review { rows, selected: first_lesson else 0, match_result, tallies })
}
