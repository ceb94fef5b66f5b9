// What the trainee types at a prompt: a target such as T20, or a count such as 61.
import ./board { Bed, Number }

pub type Count = remains(Int) | bust

pub table Question | letters: Str | meaning_of_b: Str {
  target           | "SDTB"       | "Bull"
  count            | "B"          | "Bust"
}

// No score is longer.
const max_digits = 3

// A letter, some digits, or both. B stands alone, for the bull or a bust.
pub type Entry { letter: Char? = none, digits: Text = "" }

pub fn Entry.new() -> Entry { Entry {} }

pub fn Entry.is_empty(self) -> Bool { @letter is none and @digits.is_empty() }

// The letter may come before or after the digits. Other keys are ignored, so typing all of "bull"
// or "bust" works too.
pub fn Entry.type_key(edit self, question: Question, key: Char) {
  letter = key.upper_ascii()
  if question.letters.char_list().has(letter) {
    @letter = letter
    if letter == 'B' { @digits.clear() }
  } else if key.is_digit() and @digits.size < max_digits {
    if @letter == 'B' { @letter = none }
    @digits.push_char(key)
  }
}

pub fn Entry.erase(edit self) {
  if @digits.pop() is none { @letter = none }
}

pub fn Entry.label(self, question: Question) -> Text {
  match @letter {
    some('B') => question.meaning_of_b
    some(letter) => "{letter}{@digits}"
    none => @digits
  }
}

// Returns none if the board has no such bed.
pub fn Entry.target(self) -> Bed? {
  letter = @letter else 'S'
  if letter == 'B' { return :bull }
  match (letter, try @digits.to_int()) {
    ('S', 25) => :outer_bull
    ('S', 50) | ('D', 25) => :bull
    ('D', number) => :double(try Number.of(number))
    ('T', number) => :treble(try Number.of(number))
    (_, number) => :single(try Number.of(number))
  }
}

// Returns none if nothing has been typed.
pub fn Entry.count(self) -> Count? {
  if @letter == 'B' { :bust } else { :remains(try @digits.to_int()) }
}
