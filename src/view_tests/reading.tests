// Reads what the text of a screen says.
import ../board
import ../rules { Position }

pub fn large_digits(screen: Str) -> List<Char> {
  screen.char_list().filter(char => char is '━'..='╻')
}

// The strokes of each large digit, from the top row down.
const strokes = [
  "┏━┓┃ ┃┗━┛", "╺┓  ┃ ╺┻╸", "╺━┓┏━┛┗━╸", "╺━┓ ━┫╺━┛", "╻ ╻┗━┫  ╹", "┏━╸┗━┓╺━┛", "┏━╸┣━┓┗━┛",
  "╺━┓  ┃  ╹", "┏━┓┣━┫┗━┛", "┏━┓┗━┫╺━┛",
]

pub fn shows_position(screen: Str, position: Position) -> Bool {
  var drawn = List<Char>()
  for row in 0..3 {
    for digit in "{position.score}".bytes {
      drawn.extend(strokes[Int(digit - '0')].char_list()[3 * row..3 * row + 3])
    }
  }

  large_digits(screen) == drawn.filter(char => char != ' ')
    and screen.count("▲") == position.darts
    and screen.contains("The turn began on {position.turn_start}.")
}

// The lines to the right of the board, with one space between their words.
fn side_lines(screen: Str) -> List<Text> {
  screen.lines().map(line => {
    var side = ""
    for at, char in line.char_list() {
      if at >= 48 { side.push_char(char) }
    }

    side.words().list().join(" ")
  })
}

// The line for her turn, which is the only one that has beds and nothing else before a colon.
pub fn turn_line(screen: Str) -> Text? {
  side_lines(screen).first_where(line => {
    (beds, total) = line.cut(':')
    total is not none and beds.words().all(word => board.all_beds.any(bed => bed.label() == word))
  })
}

// The line for her turn, her average and the opponent's, as in "T20: 60 | 180.0 | -".
pub fn figures(screen: Str) -> Text {
  lines = side_lines(screen)
  title = lines.find_where(line => line.ends_with("3-dart average")) else return "no averages"
  (_, hers) = lines[title + 1].cut_text("You ")
  (_, its) = lines[title + 2].cut_text("Opponent ")
  "{turn_line(screen) else "no line"} | {hers else "missing"} | {its else "missing"}"
}

const scroll_bar = "┃"

// The words of each line inside the review's two panels, with one space between them.
pub fn panel_lines(screen: Str) -> List<Text> {
  screen.lines()
    .filter(line => line.starts_with("│"))
    .map(line => line.replace("│", " ").replace(scroll_bar, " ").words().list().join(" "))
    .filter(line => not line.is_empty())
}

// The average turns on the line of the review's details that begins with this word.
pub fn turns_shown(screen: Str, title: Str) -> F64 {
  line = panel_lines(screen).first_where(line => line.starts_with(title)) else panic("no such line")
  (_, turns) = line.trim_suffix(" turns on average").cut_last(' ')
  turns?.to_float() else panic("it gives no turns")
}
