// A round in play, and how her keys become its answers.
import random { Rng }
import unicode
import ./advice { Coach }
import ./entry { Entry }
import ./opponent
import ./review { Row }
import ./round { Round }
import ./rules
import ./throwing

// A round, and the coach for the preferences that it began with.
pub data Play {
  round: Round,
  coach: Coach,
  entry: Entry = Entry.new(),
  is_entry_refused: Bool = false,
  // For the review, in the order of play.
  rows: List<Row> = [],
}

// Where nothing is asked, a letter or a digit may begin a target that's too early. It's kept,
// unseen, until she moves on, so that Space can tell.
pub fn Play.type_key(edit self, key: Char) {
  @is_entry_refused = false
  if @round.question() is not none or unicode.is_letter(key) or unicode.is_digit(key) {
    @entry.type_key(key)
  }
}

pub fn Play.erase_key(edit self) {
  if @round.question() is some(question) { @entry.erase(question) }
}

pub fn Play.clear_entry(edit self) { (@entry, @is_entry_refused) = (Entry.new(), false) }

pub fn Play.confirm(edit self, edit rng: Rng, now: MonotonicTime) {
  // The opponent takes one whole turn when she has counted the last dart of hers, and at no other
  // time. Her score is what her own dart left.
  claim if old @round.kind is :match_play(before) {
    @round.kind is :match_play(after)
      and if old @round.phase is :counting(dart) and @round.phase is :waiting(score) {
        opponent.has_taken_one_turn(before, after)
          and dart.position.after(dart.hit) == rules.new_turn(score)
          and @round.darts.size == old @round.darts.size + 1
      } else {
        identical(after, before)
      }
  }

  // Then she has a whole turn from that score, unless the opponent has checked out.
  claim if old @round.phase is :waiting(score) and old @round.kind is :match_play(rival) {
    if rival.score is not none {
      @round.phase == :aiming(rules.new_turn(score, rival.is_threatening()))
    } else {
      @round.phase is :round_over
    }
  }

  // The opponent's darts add no row to her review, and don't change her advice.
  claim identical(@rows, old @rows) and identical(@coach, old @coach)

  typed = @entry
  @clear_entry()
  question = @round.question() else return @round.move_on(now)
  match question {
    :target => match typed.target() {
      some(target) => @round.throw(target, throwing.throw(target, @coach.accuracy(), edit rng), now)
      none => @is_entry_refused = not typed.is_empty()
    }
    :count => match typed.count() {
      some(count) => {
        @round.answer(count, now)
        if @round.phase is :waiting(_) { @round.let_opponent_throw(edit rng) }
      }
      none => @is_entry_refused = not typed.is_empty()
    }
  }
}
