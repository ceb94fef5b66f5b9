// A round in play, and how her keys become its answers.
import random { Rng }
import unicode
import ./advice { Coach }
import ./entry { Entry }
import ./opponent
import ./review { Row }
import ./round { Round }
import ./rules
import ./throwing

// A round, and the coach for the preferences that it began with.
pub data Play {
  round: Round,
  coach: Coach,
  entry: Entry = Entry.new(),
  is_entry_refused: Bool = false,
  // Whether she has typed a letter or a digit during a pause, which may be the start of a target.
  has_begun_too_early: Bool = false,
  // For the review, in the order of play.
  rows: List<Row> = [],
}

pub fn Play.type_key(edit self, key: Char) {
  if @round.question() is not none {
    @entry.type_key(key)
    @is_entry_refused = false
  } else if unicode.is_letter(key) or unicode.is_digit(key) {
    @has_begun_too_early = true
  }
}

pub fn Play.erase_key(edit self) {
  if @round.question() is some(question) { @entry.erase(question) }
}

// Space confirms as Enter does, but never refuses or drops what she has begun, or the keys after it
// would be read as the whole answer.
pub fn Play.press_space(edit self, edit rng: Rng, now: MonotonicTime) {
  if @round.question() is some(question) and @entry.is_unfinished(question) {
    @entry.type_space(question)
  } else if not @has_begun_too_early {
    @confirm(edit rng, now)
  }
}

pub fn Play.skip_score(edit self, now: MonotonicTime) {
  @round.next_leg(now)
  @clear_typing()
}

fn Play.clear_typing(edit self) {
  (@entry, @is_entry_refused, @has_begun_too_early) = (Entry.new(), false, false)
}

// Answers the question with what has been typed, or moves on from a finished score or the
// opponent's turn.
pub fn Play.confirm(edit self, edit rng: Rng, now: MonotonicTime) {
  // The opponent takes one whole turn when she has counted the last dart of hers, and at no other
  // time. Her score is what her own dart left.
  claim if old @round.kind is :match_play(before) {
    @round.kind is :match_play(after)
      and if old @round.phase is :counting(dart) and @round.phase is :waiting(score) {
        opponent.has_taken_one_turn(before, after)
          and dart.aim.position.after(dart.hit) == rules.new_turn(score)
          and @round.darts.size == old @round.darts.size + 1
      } else {
        identical(after, before)
      }
  }

  // Then she has a whole turn from that score, unless the opponent has checked out.
  claim if old @round.phase is :waiting(score) and old @round.kind is :match_play(rival) {
    if rival.score is not none {
      @round.phase == :aiming(rules.new_turn(score, rival.is_threatening()))
    } else {
      @round.phase is :round_over
    }
  }

  // The opponent's darts add no row to her review, and don't change her advice.
  claim identical(@rows, old @rows) and identical(@coach, old @coach)

  typed = @entry
  @clear_typing()
  question = @round.question() else return @round.move_on(now)
  match question {
    :target => match typed.target() {
      some(target) => @round.throw(target, throwing.throw(target, @coach.accuracy(), edit rng), now)
      none => @is_entry_refused = not typed.is_empty()
    }
    :count => match typed.count() {
      some(count) => {
        @round.answer(count, now)
        if @round.phase is :waiting(_) { @round.let_opponent_throw(edit rng) }
      }
      none => @is_entry_refused = not typed.is_empty()
    }
  }
}
