// The styles and wording that the screens share.
import extra/tui { Style }

pub const strong = Style { bold: true }
pub const muted = Style { dim: true }
pub const accent = Style { color: :cyan, bold: true }

pub fn percent(probability: F64) -> Text {
  if 0.0 < probability < 0.005 { "<1%" } else { "{(100.0 * probability).to_fixed(0)}%" }
}

expect percent(0.0) == "0%" and percent(0.001) == "<1%" and percent(0.256) == "26%"
