// What the trainee types at a prompt: a target such as T20, or a count such as 61.
import ./board { Bed, Number }

pub type Count = remains(Int) | bust

// The word may be cut short, down to its B.
pub table Question | word: Str | refusal: Str {
  target           | "Bull"    | "There's no such bed."
  count            | "Bust"    | "That isn't a count."
}

// No score is longer.
const max_digits = 3

const ring_letters = ["S", "D", "T"]

// Every key is kept, in upper case, since leaving one out could turn the rest into another answer.
pub type Entry { keys: Text = "" }

pub fn Entry.new() -> Entry { Entry {} }

pub fn Entry.is_empty(self) -> Bool { @keys.is_empty() }

pub fn Entry.type_key(edit self, key: Char) { @keys.push_char(key.upper_ascii()) }

// Whether she has typed something that doesn't spell an answer, or not yet.
pub fn Entry.is_unfinished(self, question: Question) -> Bool {
  not @is_empty() and match question {
    :target => @target() is none
    :count => @count() is none
  }
}

// A space after a ring's letter is the one key that isn't kept, so that "d 16" is D16.
pub fn Entry.type_space(edit self, question: Question) {
  if not (question is :target and ring_letters.has(@keys)) { @type_key(' ') }
}

fn Entry.is_word(self, question: Question) -> Bool {
  not @is_empty() and question.word.upper_ascii().starts_with(@keys)
}

// The word is shown whole, so it's erased whole.
pub fn Entry.erase(edit self, question: Question) {
  if @is_word(question) { @keys.clear() } else { _ = @keys.pop() }
}

pub fn Entry.label(self, question: Question) -> Text {
  if @is_word(question) { question.word } else { @keys }
}

// Returns none if the board has no such bed.
pub fn Entry.target(self) -> Bed? {
  if @is_word(:target) or @keys == "DB" { return :bull }
  if @keys == "SB" { return :outer_bull }
  (ring, digits) = split_ring(@keys)
  match (ring, try parse_number(digits)) {
    ("S", 25) => :outer_bull
    ("S", 50) | ("D", 25) => :bull
    ("D", number) => :double(try Number.of(number))
    ("T", number) => :treble(try Number.of(number))
    (_, number) => :single(try Number.of(number))
  }
}

// The ring's letter may come before or after the digits, and a single needs none.
fn split_ring(keys: Str) -> (Str, Str) {
  for ring in ring_letters {
    if (keys.strip_prefix(ring) else keys.strip_suffix(ring)) is some(digits) {
      return (ring, digits)
    }
  }

  ("S", keys)
}

// Returns none if the keys are neither a number nor a bust.
pub fn Entry.count(self) -> Count? {
  if @is_word(:count) { return :bust }
  if @keys.strip_prefix("-") is some(digits) { return :remains(-(try parse_number(digits))) }
  :remains(try parse_number(@keys))
}

fn parse_number(digits: Str) -> Int? {
  if digits.size <= max_digits { digits.parse_digits(10) } else { none }
}
