// Keeps her coach from one round to the next, since making one takes a moment.
import ./advice { Coach }
import ./preferences { Preferences }
import ./rules

pub type KeptCoach { coach: Coach? = none }

pub fn KeptCoach.new() -> KeptCoach { KeptCoach {} }

// A coach for a round whose turns begin on `turn_start` or less.
pub fn KeptCoach.for_round(edit self, chosen: Preferences, turn_start: rules.Score) -> Coach {
  // A coach that was kept never brings an earlier round's preferences with it.
  claim result.accuracy() == chosen.accuracy and result.favorite == chosen.favorite

  var coach = match @coach {
    some(kept) if kept.accuracy() == chosen.accuracy and kept.covers(turn_start) => kept

    // One coach serves every round of practice, whichever scores are dealt.
    else => Coach.new(chosen.accuracy, chosen.favorite, max(turn_start, rules.highest_finish))
  }

  coach.set_favorite(chosen.favorite)
  @coach = coach
  coach
}
