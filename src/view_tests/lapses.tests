// Plays a dart with any of the things that she can do wrong, for the tests of random rounds.
import random
import ../board
import ../helpers { wait }
import ./driver { Trainer }

pub type Lapse =
  | slow_aim
  | hint
  | costly_target
  | busting_target
  | slow_count
  | miscount
  | skipped_aim
  | skipped_count
  | slow_skipped_aim
  | slow_skipped_count
  | hinted_skipped_aim

// The keys for a target that makes this lapse, or none if no target does at her score.
fn target_for(trainer: Trainer, lapse: Lapse?) -> Text? {
  target = try match lapse {
    some(:costly_target) => board.targets.first_where(
      bed => trainer.play().coach.judge(trainer.position(), bed) is :costly(_)
    )
    some(:busting_target) =>
      board.targets.first_where(bed => bed.points() > trainer.position().score)
    else => return trainer.advised_target()
  }

  "{target.label()}\r"
}

// Returns a lapse about one time in three.
pub fn draw_lapse(trainer: Trainer, edit rng: random.Rng) -> Lapse? {
  lapse: Lapse? = if rng.below(3) == 0 { rng.choice(Lapse.all) } else { none }

  // On a low score, such as 3, every poor target may be a bust, and on a high one, none is.
  if target_for(trainer, lapse) is none { none } else { lapse }
}

// Plays one dart against a time limit of three seconds. Apart from the lapse, it's just in time.
// Drawing can add a millisecond to the simulated clock, so src/review.tests tries the exact limit.
pub fn play_dart(edit trainer: Trainer, lapse: Lapse?, skip_key: Str = "\t") {
  target = target_for(trainer, lapse) else panic("no target makes that lapse")
  if lapse is some(:hint | :hinted_skipped_aim) { _ = trainer.press("?") }
  _ = wait(if lapse is some(:slow_aim | :slow_skipped_aim) { 3010ms } else { 2990ms })
  if lapse is some(:skipped_aim | :slow_skipped_aim | :hinted_skipped_aim) {
    _ = trainer.press(skip_key)
    return
  }

  _ = trainer.press(target)
  _ = wait(if lapse is some(:slow_count | :slow_skipped_count) { 3010ms } else { 2990ms })
  keys: Text = match lapse {
    some(:miscount) => "999\r"
    some(:skipped_count | :slow_skipped_count) => skip_key
    else => trainer.right_count()
  }

  _ = trainer.press(keys)
}
