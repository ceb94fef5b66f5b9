// The beds of a dartboard, and what each one scores.

pub type Number = Int where 1 <= it <= 20
pub type Points = Int where 0 <= it <= 60

// Where a dart can land. `miss` is anywhere outside the double ring.
pub type Bed = single(Number) | double(Number) | treble(Number) | outer_bull | bull | miss

// Every bed that scores.
pub const targets: List<Bed> = list_targets()

fn list_targets() -> List<Bed> {
  var beds = List<Bed>()
  for number in 1..=20 {
    beds.extend([Bed.single(number), :double(number), :treble(number)])
  }

  beds + [Bed.outer_bull, :bull]
}

pub const all_beds: List<Bed> = targets + [Bed.miss]

// The bed's position in `all_beds`.
pub fn Bed.index(self) -> Size {
  match self {
    :single(number) => 3 * number - 3
    :double(number) => 3 * number - 2
    :treble(number) => 3 * number - 1
    :outer_bull => 60
    :bull => 61
    :miss => 62
  }
}

// What the rules of darts say that a bed is worth. Claims use this, and never `points`, so that a
// slip in the code can't change them too.
pub spec fn worth(bed: Bed) -> Int {
  face: Int = match bed {
    :single(number) | :double(number) | :treble(number) => number
    :outer_bull | :bull => 25
    :miss => 0
  }

  if bed is :treble(_) { 3 * face } else if counts_double(bed) { 2 * face } else { face }
}

pub spec fn counts_double(bed: Bed) -> Bool { bed is :double(_) or bed is :bull }

pub fn Bed.points(self) -> Points {
  claim result == worth(self)

  match self {
    :single(number) => number
    :double(number) => 2 * number
    :treble(number) => 3 * number
    :outer_bull => 25
    :bull => 50
    :miss => 0
  }
}

// The bull counts as the double of 25.
pub fn Bed.is_double(self) -> Bool { self is :double(_) | :bull }

pub fn Bed.label(self) -> Text {
  match self {
    :single(number) => "{number}"
    :double(number) => "D{number}"
    :treble(number) => "T{number}"
    :outer_bull => "25"
    :bull => "Bull"
    :miss => "Miss"
  }
}

expect targets.size == 62 and targets.count(bed => bed.is_double()) == 21
expect targets.sum(bed => Int(bed.points())) == 6 * 210 + 25 + 50
expect Bed.treble(19).label() == "T19" and Bed.treble(19).points() == 57
expect all_beds.all(bed => all_beds[bed.index()] == bed)
